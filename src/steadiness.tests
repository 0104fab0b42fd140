// When two close weights can be trusted. src/model/object.tests has the limits to the microsecond.
import test_tabs { css }
import server/scenarios { TestClient, wait }
import ./main { play }
import ./model/weights { Grams }
import ./objects
import ./calendar
import ./scenes {
  add_object, add_tank, advance_tank, conservator, entry, finish, lift_out, log_at, make_steady,
  move_object, signed_in, summary, tank_summary, wait_until, weigh,
}
import ./weighings

with scenarios

const too_close = "needs another weighing (its last two weighings are too close together)"
const too_old = "needs another weighing (its last weighing is too old)"

test "weighings on either side of midnight hold up a tank until the next" with test_tabs {
  play(() => {
    aiko = conservator()
    tank = add_tank(aiko, "Tank A")
    bowl = add_object(aiko, tank, "W-1", days: 1)
    for (date, clock) in [("2027-03-02", "23:59"), ("2027-03-03", "00:01")] {
      wait_until(date, clock)
      weigh(aiko, bowl, 1000)
    }

    expect advance_tank(aiko, tank) fails e
      and e.message == "This tank can't advance yet: W-1 {too_close}."
    tab = aiko.open_tab("/")
    expect tab.is_visible("W-1 Bowl {too_close}") and tab.is_disabled("Advance to 40%: Tank A")
    for address in ["/objects", "/objects/{bowl}", "/tanks/{tank}", "/weigh"] {
      tab.visit(address)
      expect tab.texts(css(".status")) == ["Weigh again: last two too close together"]
    }

    tab.close()
    wait_until("2027-03-04", "09:00")
    weigh(aiko, bowl, 1001)
    advance_tank(aiko, tank)
    expect tank_summary(aiko, tank).strength == 40
  })
}

type Logging = at_once | later | later_in_reverse

test "twelve hours between weighings are enough, whenever they're logged" {
  logging = each(Logging.all)
  (clock, grams, holdup) = each(
    ("08:00", 1005, ""),
    ("07:59", 1005, too_close),
    ("07:59", 1006, "is still gaining weight (+0.60%)"),
  )

  play(() => {
    aiko = conservator()
    bowl = add_object(aiko, add_tank(aiko, "Tank A"), "W-1", days: 0)
    var readings = [("2027-03-01", "20:00", 1000), ("2027-03-02", clock, grams)]
    if logging is not :at_once { wait(48h) }
    if logging is :later_in_reverse { readings.reverse() }
    for (date, at, weight) in readings {
      if logging is :at_once { wait_until(date, at) }
      log_at(aiko, bowl, Grams(weight), date, at)
    }

    shown = summary(aiko, bowl)
    expect (shown.holdup else "") == holdup
    expect shown.progress is some(progress)
      and (progress.steadiness is :steady) == holdup.is_empty()
  })
}

test "the hours between two weighings count in any tank, but not out of one" {
  is_lifted_out = each(true, false)
  play(() => {
    aiko = conservator()
    (a, b) = (add_tank(aiko, "Tank A"), add_tank(aiko, "Tank B"))
    bowl = add_object(aiko, a, "W-1", days: 0)
    wait_until("2027-03-02", "10:00")
    weigh(aiko, bowl, 1000)
    wait(1h)
    if is_lifted_out { lift_out(aiko, bowl) } else { move_object(aiko, bowl, b) }
    wait_until("2027-03-04", "10:00")
    move_object(aiko, bowl, a)
    wait(1h)
    weigh(aiko, bowl, 1000)
    expect (summary(aiko, bowl).holdup else "") == if is_lifted_out { too_close } else { "" }
  })
}

test "an object doesn't move up or finish on weighings that are too close together" {
  play(() => {
    aiko = conservator()
    (weak, strong) = (add_tank(aiko, "Tank A"), add_tank(aiko, "Tank B", 40))
    bowl = add_object(aiko, weak, "W-1", days: 0)
    paddle = aiko.send(Server.objects.register(entry("W-2", 0, [20]), weak, none))
    for _ in 0..2 {
      for id in [bowl, paddle] { weigh(aiko, id, 1000) }
      wait(7h)
    }

    expect move_object(aiko, bowl, strong) fails e
      and e.message == "W-1 can't go up to 40% yet: it {too_close}."
    expect finish(aiko, paddle) fails e
      and e.message == "W-2 can't be finished yet: it {too_close}."
  })
}

// It needs 20 days, and is last weighed on 2 March, just after 18:00.
fn neglected_bowl(aiko: TestClient, tank: Str) -> Text {
  bowl = add_object(aiko, tank, "W-1", days: 20)
  weigh(aiko, bowl, 1000)
  wait(24h)
  weigh(aiko, bowl, 1004)
  bowl
}

test "the sheet stops hiding an object once its last weighing is too old" with test_tabs {
  play(() => {
    aiko = conservator()
    tank = add_tank(aiko, "Tank A")
    bowl = neglected_bowl(aiko, tank)
    wait_until("2027-03-16", "18:00")
    expect summary(aiko, bowl).progress?.steadiness == :steady
    tab = aiko.open_tab("/weigh")
    tab.click("Hide steady objects")
    expect tab.is_visible("Every object in this tank is steady.")

    wait_until("2027-03-16", "18:01")
    expect tab.is_visible("Log W-1")
    for address in ["/objects", "/objects/{bowl}", "/tanks/{tank}", "/weigh?only_unsteady=true"] {
      tab.visit(address)
      expect tab.texts(css(".status")) == ["Weigh again: last weighing too old"]
    }

    tab.visit("/")
    expect tab.is_visible(
      "W-1 Bowl needs 5 more days and another weighing (its last weighing is too old)"
    )
  })
}

test "an object whose last weighing is too old goes no further until it's weighed" {
  play(() => {
    aiko = conservator()
    (tank, stronger) = (add_tank(aiko, "Tank A"), add_tank(aiko, "Tank B", 40))
    bowl = neglected_bowl(aiko, tank)
    wait_until("2027-03-22", "09:00")
    expect advance_tank(aiko, tank) fails e
      and e.message == "This tank can't advance yet: W-1 {too_old}."
    expect move_object(aiko, bowl, stronger) fails e
      and e.message == "W-1 can't go up to 40% yet: it {too_old}."
    expect aiko.send(Server.calendar.ahead()).events[0].text
      == "Tank A: has its days, but is held up"

    weigh(aiko, bowl, 1006)
    expect summary(aiko, bowl).status == :ready
    aiko.send(Server.weighings.strike_out(bowl, 2, "It was another bowl"))
    expect summary(aiko, bowl).holdup == too_old
    weigh(aiko, bowl, 1030)
    expect summary(aiko, bowl).holdup == "is still gaining weight (+2.59%)"
  })
}

test "an object isn't finished on an old weighing, but one that was finished stays so" {
  play(() => {
    aiko = conservator()
    tank = add_tank(aiko, "Tank A")
    ids = ["W-1", "W-2"].map(
      it => aiko.send(Server.objects.register(entry(it, 1, [20]), tank, none))
    )
    make_steady(aiko, ids)
    finish(aiko, ids[0])
    wait(24h * 15)
    expect finish(aiko, ids[1]) fails e and e.message == "W-2 can't be finished yet: it {too_old}."
    expect ids.map(id => summary(aiko, id).status) == [:finished, :soaking]
  })
}

test "a finished object shows its weighings but no weight status, until it's put back"
    with test_tabs {
  play(() => {
    aiko = conservator()
    tank = add_tank(aiko, "Tank A")
    bowl = aiko.send(Server.objects.register(entry("W-1", 1, [20]), tank, none))
    make_steady(aiko, [bowl])
    finish(aiko, bowl)
    tab = aiko.open_tab("/objects")
    expect tab.is_visible("Finished") and tab.count(css(".status")) == 0
    tab.visit("/objects/{bowl}")
    expect tab.is_visible("Finished") and tab.count(css(".status")) == 0
    expect tab.has_text(css(".stats"), "1,001") and tab.count(css("tbody tr")) == 2

    move_object(aiko, bowl, tank)
    wait(5s)
    expect tab.texts(css(".status")) == ["Steady, +0.10%"]
  })
}

test "a weighing doesn't age while its object is lifted out" {
  goes_up = each(true, false)
  play(() => {
    var aiko = conservator()
    (weak, strong) = (add_tank(aiko, "Tank A"), add_tank(aiko, "Tank B", 40))
    bowl = add_object(aiko, weak, "W-1", days: 1)
    make_steady(aiko, [bowl])
    wait(24h)
    lift_out(aiko, bowl)
    wait(24h * 20)
    aiko = signed_in("Aiko")  // A sign-in lasts 30 days.
    move_object(aiko, bowl, if goes_up { strong } else { weak })
    if goes_up { return }

    wait(24h * 13 - 1s)
    expect summary(aiko, bowl).status == :ready
    wait(1s)
    expect summary(aiko, bowl).holdup == too_old
  })
}
