// What an object is waiting for, in words that the screens and the refusals share.
import ./object { Object }
import ./weights { Hundredths }

pub type Holdup =
  | time(left: Duration)
  | weighings(missing: Int)
  | unsteady(percent: Hundredths)
  | too_old
  | too_close
  | other_plan(planned: Int?, offered: Int)

// What keeps it from being ready at its present strength.
pub fn until_ready(object: Object, now: Moment) -> List<Holdup> {
  claim if object.time_left(now) is not none { result.is_empty() == object.is_ready(now) }

  var found = List<Holdup>()
  if object.time_left(now) is some(left) and left > 0s { found.push(:time(left)) }
  counted = object.counted_weighings()
  match (weights.last_two(counted), object.steadiness(now)) {
    (none, _) | (_, :too_few) => found.push(:weighings(2 - counted.size))
    (some((earlier, later)), :changing) =>
      found.push(:unsteady(weights.percent_change(earlier.grams, later.grams)))
    (_, :too_old) => found.push(:too_old)
    (_, :too_close) => found.push(:too_close)
    (_, :steady) => {}
  }

  found
}

// What keeps it from going into a stronger bath.
pub fn until_stronger(object: Object, strength: Int, now: Moment) -> List<Holdup> {
  claim if object.time_left(now) is not none {
    result.is_empty() == object.may_go_up_to(strength, now)
  }

  var found = if object.soaking.strength() is none { [] } else { until_ready(object, now) }
  planned = object.next_strength()
  if planned != strength { found.push(:other_plan(planned, strength)) }
  found
}

pub fn Holdup.text(self) -> Text {
  match self {
    :time(left) if left < 23h => "needs {more(left.micros().ceil_div(1h.micros()), "hour")}"
    :time(left) => "needs {more(left.micros().ceil_div(24h.micros()), "day")}"
    :weighings(missing) => "needs {more(missing, "weighing")}"
    :unsteady(percent) if percent < 0 => "is still losing weight ({percent}%)"
    :unsteady(percent) => "is still gaining weight (+{percent}%)"
    :too_old => "needs another weighing (its last weighing is too old)"
    :too_close => "needs another weighing (its last two weighings are too close together)"
    :other_plan(some(planned), offered) => "is planned for {planned}% next, not {offered}%"
    :other_plan(none, offered) => "has no days planned at {offered}%"
  }
}

fn more(count: Int, unit: Str) -> Text {
  if count == 1 { "1 more {unit}" } else { "{count} more {unit}s" }
}

// Words that can follow an object's name, such as "needs 3 more days and 1 more weighing".
pub fn describe(holdups: [Holdup]) -> Text {
  holdups.map(holdup => holdup.text()).join(" and ").replace(" and needs ", " and ")
}

expect Holdup.time(1ms).text() == "needs 1 more hour"
expect Holdup.time(24h).text() == "needs 1 more day"
expect Holdup.time(24h + 1ms).text() == "needs 2 more days"
expect Holdup.unsteady(-0.6).text() == "is still losing weight (-0.60%)"
expect describe([:time(72h), :weighings(1)]) == "needs 3 more days and 1 more weighing"
