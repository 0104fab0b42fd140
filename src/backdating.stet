// The day on which a tank or an object is said to have begun, if that was before it was added.
import calls
import time
import ../share/lab_time

// An earlier year is taken for a slip, which could give an object centuries of credit.
const earliest_year = 2000

// Refuses the day at the form's `since` field, or else returns the moment that it counts from.
pub fn start_of(day: time.Date, now: Moment) -> Moment {
  claim succeeds == (day.year >= 2000 and lab_time.start_of(day) <= now)

  if day.year < earliest_year {
    fail calls.invalid(
      "Check the year: the earliest date is {earliest_year}-01-01.",
      field: "since",
    )
  }

  start = lab_time.start_of(day)
  if start > now {
    fail calls.invalid("That day hasn't come yet.", field: "since")
  }

  start
}
