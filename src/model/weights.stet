// An object's weighings, and what makes its weight steady. Wood gets heavier as wax takes the place
// of its water, so a steady weight means that it has taken up all that it can at this strength.
import ./ladder { Strength }

pub type Hundredths = Decimal(2)

pub type Grams = Hundredths
  where 0.01 <= it <= 100_000_000, "Enter a weight in grams, such as 1250.5."

// How far apart two weights may be, as a percentage of the earlier one.
pub type Tolerance = Hundredths where 0 <= it <= 100, "Enter a percentage, such as 0.5."

pub type Reason = Text
  where not it.is_blank() and it.char_count() <= 200, "Say why, in up to 200 characters."

pub data Strike { reason: Reason, author_id: Text }

pub data Weighing {
  grams: Grams,
  at: Moment,
  strength: Strength,  // of the bath that the object was in
  author_id: Text,
  strike: Strike? = none,
}

// Wax goes in slowly, so weights with less soaking than this between them would agree anyway.
pub const least_time_between = 12h

// After more soaking than this, a weighing no longer says what the object's weight is doing.
pub const most_time_unweighed = 24h * 14

// Whether an object's weight is steady, or else why not.
pub type Steadiness = steady | too_few | changing | too_old | too_close

// This compares whole numbers, so a change that's just over the limit isn't rounded down to it.
pub fn are_close(earlier: Grams, later: Grams, tolerance: Tolerance) -> Bool {
  // A loss counts as much as a gain.
  claim result
    == (earlier.units * (10_000 - tolerance.units)
      <= later.units * 10_000
      <= earlier.units * (10_000 + tolerance.units))

  (later.units - earlier.units).abs() * 10_000 <= earlier.units * tolerance.units
}

// Returns the two latest, with the earlier one first. A weighing may be logged days after it was
// taken, so the list's own order doesn't say which they are.
pub fn last_two(weighings: [Weighing]) -> (Weighing, Weighing)? {
  claim (result is none) == (weighings.size < 2)
  claim if result is some((earlier, later)) {
    weighings.has(earlier)
      and weighings.has(later)
      and earlier.at <= later.at
      and weighings.count(other => other.at > later.at) == 0
      and weighings.count(other => other.at > earlier.at) <= 1
      and weighings.count(other => other.at >= earlier.at) >= 2
      and weighings.count(other => other == earlier or other == later) >= 2
  }

  if weighings.size < 2 { return none }
  in_order = weighings.sorted_by(weighing => weighing.at)
  (in_order[in_order.size - 2], in_order[in_order.size - 1])
}

// The change as a percentage, for people to read. It's rounded away from zero, so that a change
// which is over the tolerance never looks as if it were within it.
pub fn percent_change(earlier: Grams, later: Grams) -> Hundredths {
  change = later.units - earlier.units
  size = (change.abs() * 10_000).ceil_div(earlier.units)
  Hundredths.units(if change < 0 { -size } else { size })
}

expect are_close(1000, each(995, 1000, 1005), 0.5)
expect not are_close(1000, each(994.99, 1005.01), 0.5)
expect percent_change(1000, 1005) == 0.5 and percent_change(1000, 1005.01) == 0.51
expect percent_change(1000, 994.99) == -0.51

test "the change that's shown agrees with the verdict" (earlier: Grams, step: i16, limit: u8) {
  later = Grams.of(Hundredths.units(earlier.units + step)) else return
  tolerance = Hundredths.units(limit)
  expect are_close(earlier, later, tolerance) == (percent_change(earlier, later).abs() <= tolerance)
}
