import ./object { Step, bowl, on_day, start }
import ./soaking { Bath }

const tank_a = Tank { name: "A", ladder: [10, 20, 40, 60, 80], strength: 20, since: start }

fn ends(objects: [Object], now: Moment) -> List<(Int, Int)> {
  stages(tank_a, objects, now).map(stage => (stage.strength, (stage.until - start) / 24h))
}

test "each stage lasts as long as its slowest object needs" {
  var other = bowl()
  other.plan.steps = [Step { strength: 20, days: 5 }, Step { strength: 40, days: 30 }]
  expect ends([bowl(), other], on_day(4)) == [(20, 10), (40, 40), (60, 50)]
}

test "a tank that's overdue starts its next stage no sooner than now" {
  expect ends([bowl()], on_day(25)) == [(20, 25), (40, 35), (60, 45)]
}

test "days that were earned at a later strength shorten it" {
  var returned = bowl()
  returned.soaking.move_to(Bath { tank_id: "b", strength: 40 }, on_day(10))
  returned.soaking.move_to(Bath { tank_id: "a", strength: 20 }, on_day(14))
  expect ends([returned], on_day(14)) == [(20, 14), (40, 20), (60, 30)]
}

expect ends([], start).is_empty()
