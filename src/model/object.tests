import ./soaking { Bath }
import ./weights { Grams, Strike }

pub const start = Moment.from_seconds(1_800_000_000)

pub fn on_day(day: Int) -> Moment { start + 24h * day }

// An object that goes into tank "a" at 20% at `start`, and needs ten days at 20%, 40% and 60%.
pub fn bowl() -> Object {
  Object {
    label: Label { number: "W-1", name: "Bowl" },
    plan: Plan { steps: [20, 40, 60].map(strength => Step { strength, days: 10 }) },
    soaking: Soaking { bath: Bath { tank_id: "a", strength: 20 }, since: start },
  }
}

pub fn weigh(edit object: Object, day: Int, grams: Grams) {
  weigh_at(edit object, on_day(day), grams)
}

pub fn weigh_at(edit object: Object, at: Moment, grams: Grams) {
  strength = object.soaking.strength() else never
  object.weighings.push(Weighing { grams, at, strength, author_id: "me" })
}

pub fn steady_bowl() -> Object {
  var object = bowl()
  weigh(edit object, 8, 1000)
  weigh(edit object, 9, 1005)
  object
}

test "an object is ready at the very moment that its days are complete" {
  expect not steady_bowl().is_ready(on_day(10) - 1ms)
  expect steady_bowl().is_ready(on_day(10))
}

test "it takes two weights to be steady, and only the last two count" {
  var object = bowl()
  weigh(edit object, 1, 1000)
  expect not object.is_ready(on_day(10))
  weigh(edit object, 2, 1001)
  expect object.is_ready(on_day(10))
  weigh(edit object, 3, 1010)
  expect not object.is_ready(on_day(10))
}

test "exactly 12 hours between the last two are enough, and an older one doesn't stand in" {
  (gap, verdict) = each((12h, Steadiness.steady), (12h - 1us, Steadiness.too_close))
  var object = steady_bowl()
  weigh_at(edit object, on_day(9) + gap, 1005)
  expect object.steadiness(on_day(10)) == verdict
}

test "a weighing is good for exactly 14 days, and the next is compared with it however old it is" {
  var object = steady_bowl()
  expect object.is_ready(on_day(23)) and not object.is_ready(on_day(23) + 1us)
  expect object.steadiness(on_day(each(24, 120, 1_000_000))) == :too_old
  weigh(edit object, 120, 1006)
  expect object.is_ready(on_day(120))
}

test "a weighing ages in any tank, but not out of one" {
  var object = steady_bowl()
  object.soaking.move_to(none, on_day(10))
  expect object.may_go_up_to(40, on_day(30))
  object.soaking.move_to(Bath { tank_id: "b", strength: 20 }, on_day(30))
  expect object.is_steady(on_day(43)) and not object.is_steady(on_day(43) + 1us)
}

test "a clock that's set back doesn't take away soaking that's on record" {
  var object = steady_bowl()
  object.soaking.move_to(Bath { tank_id: "b", strength: 20 }, on_day(24))
  expect object.steadiness(on_day(20)) == :too_old
}

test "a changing weight is named before an old one, and an old one before a close one" {
  (grams, reason) = each((1020, Steadiness.changing), (1005, Steadiness.too_old))
  var object = steady_bowl()
  weigh_at(edit object, on_day(9) + 1h, Grams(grams))
  expect object.steadiness(on_day(30)) == reason
}

test "a weighing that's logged late takes its place by date" {
  var object = steady_bowl()
  weigh(edit object, 1, 900)
  expect object.is_steady(on_day(10))
}

test "a weighing that has been struck out doesn't count" {
  var object = steady_bowl()
  weigh(edit object, 10, 10_050)
  object.weighings[2].strike = Strike { reason: "A slip", author_id: "me" }
  expect object.is_steady(on_day(10))
  object.weighings[1].strike = Strike { reason: "A slip", author_id: "me" }
  expect not object.is_steady(on_day(10))
}

test "weights follow an object to a tank of the same strength, but not to another strength" {
  var object = steady_bowl()
  object.soaking.move_to(Bath { tank_id: "b", strength: 20 }, on_day(10))
  expect object.is_steady(on_day(10))
  object.soaking.move_to(Bath { tank_id: "c", strength: 40 }, on_day(11))
  weigh(edit object, 12, 1005)
  expect not object.is_steady(on_day(12))
  object.soaking.move_to(Bath { tank_id: "a", strength: 20 }, on_day(30))
  expect object.time_left(on_day(30)) == 0s and not object.is_steady(on_day(30))
}

test "each time that an object comes back to a strength, it has to be weighed afresh" {
  var object = bowl()
  for day in [10, 20] {
    object.soaking.move_to(Bath { tank_id: "c", strength: 40 }, on_day(day))
    object.soaking.move_to(Bath { tank_id: "a", strength: 20 }, on_day(day + 1))
    weigh(edit object, day + 2, 1000)
    expect not object.is_steady(on_day(day + 2))
    weigh(edit object, day + 3, 1000)
    expect object.is_steady(on_day(day + 3))
  }
}

test "an object only goes up to the next strength in its plan" {
  expect steady_bowl().may_go_up_to(40, on_day(10))
  expect not steady_bowl().may_go_up_to(each(30, 60), on_day(10))
  expect not bowl().may_go_up_to(40, on_day(10))

  unplaced = Object { ..bowl(), soaking: Soaking { since: start } }
  expect unplaced.may_go_up_to(20, start) and not unplaced.may_go_up_to(40, start)
}

test "an object can finish only when it's ready at its last strength" {
  var object = steady_bowl()
  expect not object.may_finish(on_day(10))
  object.plan.steps.truncate(1)
  expect object.may_finish(on_day(10)) and not object.may_finish(on_day(9))
  weigh(edit object, 10, 1100)
  expect not object.may_finish(on_day(10))
}
