import test_tabs { css }
import server/scenarios { wait }
import ./main { play }
import ./objects
import ./sample
import ./scenes { add_object, add_tank, conservator, entry, make_steady }

with scenarios

test "a tank that has its days is listed today, as ready only if it is" {
  play(() => {
    aiko = conservator()
    steady = add_object(aiko, add_tank(aiko, "Tank A"), "W-1", days: 1)
    _ = add_object(aiko, add_tank(aiko, "Tank B"), "W-2", days: 1)
    _ = add_tank(aiko, "Tank C")
    make_steady(aiko, [steady])
    wait(7h)  // It's still March 2 in UTC, but not in Japan.

    calendar = aiko.send(Server.calendar.ahead())
    expect calendar.courses.map(course => course.name) == ["Tank A", "Tank B"]
    expect calendar.events.map(event => "{event.day} {event.text}") == [
      "2027-03-03 Tank A: ready for 40%",
      "2027-03-03 Tank B: has its days, but is held up",
      "2027-03-04 Tank A: earliest for 60%",
      "2027-03-04 Tank B: earliest for 60%",
      "2027-03-05 Tank A: last day at 60%",
      "2027-03-05 Tank B: last day at 60%",
    ]
  })
}

test "a tank's later dates don't wait for an object that can't advance with it" {
  play(() => {
    aiko = conservator()
    tank = add_tank(aiko, "Tank A")
    _ = add_object(aiko, tank, "W-1", days: 5)
    _ = aiko.send(Server.objects.register(entry("W-2", 20, [20, 30, 40, 60]), tank, none))

    events = aiko.send(Server.calendar.ahead()).events.filter(event => event.subject is :tank)
    expect events.map(event => "{event.day} {event.text}") == [
      "2027-03-21 Tank A: earliest for 40%",
      "2027-03-26 Tank A: earliest for 60%",
      "2027-03-31 Tank A: last day at 60%",
    ]
  })
}

test "the calendar shows the sample lab's months and timeline" with test_tabs {
  play(() => {
    aiko = conservator()
    aiko.send(Server.sample.load())
    tab = aiko.open_tab("/calendar")
    expect tab.is_visible("March 2027") and tab.is_disabled("Previous month")
    expect tab.texts(css(".day[aria-current] .event")) == ["Tank 1: ready for 60%"]

    // Tank 2's slowest object needs 22 more days at 60%, and then 60 at each strength.
    // The seven weekdays' names come before the days.
    expect tab.texts(css(".day:nth-child({7 + 23}) .event"))
      == ["Tank 2: earliest for 80%", "W-105 has its days"]
    for bar in ["60%: Jan 22, 2027 to Mar 23, 2027", "100%: May 22, 2027 to Jul 21, 2027"] {
      expect tab.count(css(".bar[aria-label='{bar}']")) == 1
    }

    tab.click("Next month")
    tab.click("Next month")
    expect tab.is_visible("May 2027")
    expect tab.texts(css(".day.weekday-6:nth-child({7 + 22}) .event"))
      == ["Tank 2: earliest for 100%"]
  })
}

test "an empty lab has nothing to forecast" with test_tabs {
  play(() => {
    tab = conservator().open_tab("/calendar")
    expect tab.is_visible("Nothing is soaking, so there's nothing to forecast.")
  })
}

test "the timeline puts each bar, and today, in its place" with test_tabs {
  play(() => {
    aiko = conservator()
    _ = add_object(aiko, add_tank(aiko, "Tank A"), "W-1", days: 23)
    tab = aiko.open_tab("/calendar")

    // It shows 30 days back, today and 69 ahead, so each day takes 1% of the width.
    style = (tab.attribute(css(".bar:nth-child(2)"), "style") else "").replace(" ", "")
    expect style.contains("left:53.5%") and style.contains("width:23%")
    expect tab.attribute(css(".today"), "style")?.contains("30.5%") == true
  })
}
