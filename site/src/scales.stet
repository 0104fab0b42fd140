// Where a day falls along a chart, as a percentage of its width.
import time

// Both days are included.
pub data DayScale { first: time.Date, last: time.Date }

fn DayScale.day_width(self) -> F64 { 100.0 / F64(max(0, time.days_between(@first, @last)) + 1) }

pub fn DayScale.middle_of(self, day: time.Date) -> F64 {
  (F64(time.days_between(@first, day)) + 0.5) * @day_width()
}
