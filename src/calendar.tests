import server/scenarios { wait }
import ./main { play }
import ./scenes { add_object, add_tank, conservator, make_steady }

with scenarios

test "a tank that has its days is listed today, as ready only if it is" {
  play(() => {
    aiko = conservator()
    steady = add_object(aiko, add_tank(aiko, "Tank A"), "W-1", days: 1)
    _ = add_object(aiko, add_tank(aiko, "Tank B"), "W-2", days: 1)
    _ = add_tank(aiko, "Tank C")
    make_steady(aiko, [steady])
    wait(7h)  // It's still March 2 in UTC, but not in Japan.

    calendar = aiko.send(Server.calendar.ahead())
    expect calendar.courses.map(course => course.name) == ["Tank A", "Tank B"]
    expect calendar.events.map(event => "{event.day} {event.text}") == [
      "2027-03-03 Tank A: ready for 40%",
      "2027-03-03 Tank B: has its days, but is held up",
      "2027-03-04 Tank A: earliest for 60%",
      "2027-03-04 Tank B: earliest for 60%",
      "2027-03-05 Tank A: last day at 60%",
      "2027-03-05 Tank B: last day at 60%",
    ]
  })
}
