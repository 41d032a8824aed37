// How the tests write a date or a time. A test begins on 2027-03-01, just after 03:00 at the
// center, which is in Chicago. A time of day is always the center's, and any other time gives its
// offset.
import time { Date }

pub fn moment(text: Str) -> Moment { time.parse(text) else panic("it's a time") }

// A time of day in March 2027, such as "15:30". It's in standard time, which ends early on the
// 14th.
pub fn at(clock: Str, day: Int = 2) -> Moment {
  moment("2027-03-{day.zero_pad(2)}T{clock}:00-06:00")
}

// Day 0 is the one on which a test begins.
pub fn days_from_march(days: Int) -> Date {
  Date.of(2027, 3, 1)?.plus_days(days) else panic("it's a date")
}
