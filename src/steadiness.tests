// When two close weights can be trusted. src/model/object.tests has the limits to the microsecond.
import test_tabs { css }
import server/scenarios { wait }
import ./main { play }
import ./model/weights { Grams }
import ./objects
import ./scenes {
  add_object, add_tank, advance_tank, conservator, entry, finish, lift_out, log_at, move_object,
  summary, tank_summary, wait_until, weigh,
}

with scenarios

const too_close = "needs another weighing (its last two weighings are too close together)"

test "weighings on either side of midnight hold up a tank until the next" with test_tabs {
  play(() => {
    aiko = conservator()
    tank = add_tank(aiko, "Tank A")
    bowl = add_object(aiko, tank, "W-1", days: 1)
    for (date, clock) in [("2027-03-02", "23:59"), ("2027-03-03", "00:01")] {
      wait_until(date, clock)
      weigh(aiko, bowl, 1000)
    }

    expect advance_tank(aiko, tank) fails e
      and e.message == "This tank can't advance yet: W-1 {too_close}."
    tab = aiko.open_tab("/")
    expect tab.is_visible("W-1 Bowl {too_close}") and tab.is_disabled("Advance to 40%: Tank A")
    for address in ["/objects", "/objects/{bowl}", "/tanks/{tank}", "/weigh"] {
      tab.visit(address)
      expect tab.texts(css(".status")) == ["Weigh again: last two too close together"]
    }

    tab.close()
    wait_until("2027-03-04", "09:00")
    weigh(aiko, bowl, 1001)
    advance_tank(aiko, tank)
    expect tank_summary(aiko, tank).strength == 40
  })
}

type Logging = at_once | later | later_in_reverse

test "twelve hours between weighings are enough, whenever they're logged" {
  logging = each(Logging.all)
  (clock, grams, holdup) = each(
    ("08:00", 1005, ""),
    ("07:59", 1005, too_close),
    ("07:59", 1006, "is still gaining weight (+0.60%)"),
  )

  play(() => {
    aiko = conservator()
    bowl = add_object(aiko, add_tank(aiko, "Tank A"), "W-1", days: 0)
    var readings = [("2027-03-01", "20:00", 1000), ("2027-03-02", clock, grams)]
    if logging is not :at_once { wait(48h) }
    if logging is :later_in_reverse { readings.reverse() }
    for (date, at, weight) in readings {
      if logging is :at_once { wait_until(date, at) }
      log_at(aiko, bowl, Grams(weight), date, at)
    }

    shown = summary(aiko, bowl)
    expect (shown.holdup else "") == holdup and shown.progress?.is_steady == holdup.is_empty()
  })
}

test "the hours between two weighings count in any tank, but not out of one" {
  is_lifted_out = each(true, false)
  play(() => {
    aiko = conservator()
    (a, b) = (add_tank(aiko, "Tank A"), add_tank(aiko, "Tank B"))
    bowl = add_object(aiko, a, "W-1", days: 0)
    wait_until("2027-03-02", "10:00")
    weigh(aiko, bowl, 1000)
    wait(1h)
    if is_lifted_out { lift_out(aiko, bowl) } else { move_object(aiko, bowl, b) }
    wait_until("2027-03-04", "10:00")
    move_object(aiko, bowl, a)
    wait(1h)
    weigh(aiko, bowl, 1000)
    expect (summary(aiko, bowl).holdup else "") == if is_lifted_out { too_close } else { "" }
  })
}

test "an object doesn't move up or finish on weighings that are too close together" {
  play(() => {
    aiko = conservator()
    (weak, strong) = (add_tank(aiko, "Tank A"), add_tank(aiko, "Tank B", 40))
    bowl = add_object(aiko, weak, "W-1", days: 0)
    paddle = aiko.send(Server.objects.register(entry("W-2", 0, [20]), weak, none))
    for _ in 0..2 {
      for id in [bowl, paddle] { weigh(aiko, id, 1000) }
      wait(7h)
    }

    expect move_object(aiko, bowl, strong) fails e
      and e.message == "W-1 can't go up to 40% yet: it {too_close}."
    expect finish(aiko, paddle) fails e
      and e.message == "W-2 can't be finished yet: it {too_close}."
  })
}
