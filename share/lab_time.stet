// The lab is in Japan, so its dates are Japan's, wherever the server or the reader is.
import time

// Japan has no daylight saving time.
const utc_offset = 9h

pub fn date(moment: Moment) -> time.Date {
  // The rule of one weighing a day shares this with the code that it checks.
  claim result == time.date(moment + 9h)

  time.date(moment + utc_offset)
}

pub fn time_of_day(moment: Moment) -> time.TimeOfDay { time.time_of_day(moment + utc_offset) }

pub fn moment(day: time.Date, of_day: time.TimeOfDay) -> Moment { day.at(of_day) - utc_offset }

pub fn start_of(day: time.Date) -> Moment { day.start_of_day() - utc_offset }

test "the lab's day begins at 15:00 UTC" {
  midnight = time.parse("2027-03-01T15:00:00Z") else never
  expect "{date(midnight - 1ms)}" == "2027-03-01" and "{date(midnight)}" == "2027-03-02"
  expect start_of(date(midnight)) == midnight
  expect moment(date(midnight + 5h), time_of_day(midnight + 5h)) == midnight + 5h
}
