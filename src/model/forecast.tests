import ./object { Step, bowl, on_day, start, weigh_at }
import ./soaking { Bath }

const tank_a = Tank { name: "A", ladder: [10, 20, 40, 60, 80], strength: 20, since: start }

fn ends(objects: [Object], now: Moment) -> List<(Int, Int)> {
  stages(tank_a, objects, now).map(stage => (stage.strength, (stage.until - start) / 24h))
}

test "each stage lasts as long as its slowest object needs" {
  var other = bowl()
  other.plan.steps = [Step { strength: 20, days: 5 }, Step { strength: 40, days: 30 }]
  expect ends([bowl(), other], on_day(4)) == [(20, 10), (40, 40), (60, 50)]
}

test "a tank that's overdue starts its next stage no sooner than now" {
  expect ends([bowl()], on_day(25)) == [(20, 25), (40, 35), (60, 45)]
}

test "days that were earned at a later strength shorten it" {
  var returned = bowl()
  returned.soaking.move_to(Bath { tank_id: "b", strength: 40 }, on_day(10))
  returned.soaking.move_to(Bath { tank_id: "a", strength: 20 }, on_day(14))
  expect ends([returned], on_day(14)) == [(20, 14), (40, 20), (60, 30)]
}

expect ends([], start).is_empty()

type FewDays = Int where 0 <= it <= 9

// An object's days at each strength. Tank A has no 30%, and doesn't go on to 90%.
data Needs {
  at_20: FewDays,
  at_30: FewDays?,
  at_40: FewDays?,
  at_60: FewDays?,
  at_80: FewDays?,
  at_90: FewDays?,
}

fn bowl_that(needs: Needs) -> Object {
  Needs { at_20, at_30, at_40, at_60, at_80, at_90 } = needs
  var object = bowl()
  object.plan.steps = [Step { strength: 20, days: at_20 }]
  for (strength, days) in [(30, at_30), (40, at_40), (60, at_60), (80, at_80), (90, at_90)] {
    object.plan.steps.push(Step { strength, days: days else continue })
  }

  object
}

// Runs tank A half a day at a time by the rules for advancing, with weights that never change. Only
// a stage's whole days are counted, since one that needs none still waits for its second weighing.
// An object that the rules won't let advance is taken out.
fn ends_when_run(take objects: List<Object>) -> List<(Int, Int)> {
  var found = List<(Int, Int)>(), tank = copy tank_a, now = start, days = 0
  while not objects.is_empty() {
    loop {
      for edit object in objects { weigh_at(edit object, now, 1000) }
      if objects.all(object => object.is_ready(now)) { break }
      now += 12h
    }

    days += (now - tank.since) / 24h
    found.push((tank.strength, days))
    tank = Tank { ..tank, strength: tank.next_strength() else break, since: now }
    objects.retain(object => object.may_go_up_to(tank.strength, now))
    for edit object in objects {
      object.soaking.move_to(Bath { tank_id: "a", strength: tank.strength }, now)
    }
  }

  found
}

test "the forecast is what happens if the tank advances as soon as it can" (plans: List<Needs>) {
  objects = plans.map(bowl_that)
  expect ends(objects, start) == ends_when_run(objects)
}
