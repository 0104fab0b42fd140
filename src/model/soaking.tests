const start = Moment.from_seconds(1_800_000_000)

fn bath(tank_id: Str, strength: Strength) -> Bath { Bath { tank_id, strength } }

test "half days in two tanks add up to a whole one" {
  var soaking = Soaking { bath: bath("a", 20), since: start }
  soaking.move_to(bath("b", 20), start + 12h)
  expect soaking.credit(20, start + 24h) == 24h
  expect soaking.credit(40, start + 24h) == 0s
}

test "time out of the bath isn't credited" {
  var soaking = Soaking { bath: bath("a", 20), since: start }
  soaking.move_to(none, start + 10h)
  expect soaking.credit(20, start + 50h) == 10h and soaking.strength() == 20
  soaking.move_to(bath("a", 20), start + 50h)
  expect soaking.credit(20, start + 51h) == 11h and soaking.arrival() is none
}

test "an object that comes back to a strength carries on from its days there" {
  var soaking = Soaking { bath: bath("a", 20), since: start }
  soaking.move_to(bath("b", 40), start + 10h)
  soaking.move_to(bath("a", 20), start + 13h)
  expect soaking.credit(20, start + 14h) == 11h and soaking.credit(40, start + 14h) == 3h
  expect soaking.strongest() == 40 and soaking.arrival() == start + 13h
}

test "no hour is credited twice if the clock is set back" {
  var soaking = Soaking { bath: bath("a", 20), since: start }
  soaking.move_to(bath("b", 20), start + 10h)
  soaking.move_to(bath("a", 20), start + 4h)
  expect soaking.credit(20, start + 4h) == 10h
  expect soaking.credit(20, start + 12h) == 12h
}

data Leg { step: u8?, minutes: u16 }

test "the credit matches a stopwatch for each strength" (legs: List<Leg>) {
  var soaking = Soaking { since: start }, now = start, stopwatches = Map<Int, Duration>()
  for leg in legs {
    strength = leg.step.map(step => 20 * (Int(step) % 3 + 1))
    soaking.move_to(strength.map(it => bath("a", it)), now)
    now += 1m * Int(leg.minutes)
    if strength is some(it) { stopwatches.get_or_insert(it, 0s) += 1m * Int(leg.minutes) }
  }

  for strength in [20, 40, 60] {
    expect soaking.credit(strength, now) == (stopwatches.get(strength) else 0s)
  }
}

type Hour = Int where 0 <= it <= 30

test "the time between two moments is that of the hours spent in a bath" (
  steps: List<u8?>,
  from: Hour,
  to: Hour,
) {
  var soaking = Soaking { since: start }, hours_in = 0
  for hour in 0..30 {
    if steps.get(hour / 3) is some(step) and hour % 3 == 0 {
      soaking.move_to(step.map(it => bath("{it}", 20)), start + 1h * hour)
    }

    if soaking.bath is not none and from <= hour < to { hours_in += 1 }
  }

  expect soaking.time_between(start + 1h * from, start + 1h * to) == 1h * hours_in
}
