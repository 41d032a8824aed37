// The days that a report is asked for, and the moments that they come to.
import error
import time { Date }
import zone { Zone }
import server/http
import ./calendar

const max_days = 31

// It includes its start and not its end.
pub data Span { start: Moment, end: Moment }

pub fn Span.is_empty(self) -> Bool { @end <= @start }

// The part that's before a moment, and the rest. Either may be empty.
pub fn Span.split_at(self, at: Moment) -> (Span, Span) {
  (Span { start: @start, end: min(@end, at) }, Span { start: max(@start, at), end: @end })
}

// One of a list, oldest first, in which each value holds until the next does.
pub data Since<T> { at: Moment, value: T }

// Days by the center's calendar, both included.
pub data Days is http.Query { from: Date, to: Date }

// As much of these days as has passed.
pub fn Days.period(self, here: Zone, now: Moment) -> Span {
  error.check(
    0 <= @to.day_number() - @from.day_number() < max_days,
    "A period has 1 to {max_days} days.",
    code: "bad_period",
  )

  start = here.start_of_day(@from)
  error.check(start <= now, "That period is in the future.", code: "future")
  Span { start, end: min(calendar.end_of(@to, here), now) }
}

// What `calendar.day_of` gives throughout a period. In a few zones, a change of the clocks changes
// the date, so it's looked up at each of those as well as at each midnight.
pub fn dates_during(period: Span) -> List<Since<Date>> {
  here = calendar.center_zone()
  var dates = List<Since<Date>>(), at = period.start
  while at < period.end {
    dates.push(Since { at, value: calendar.day_of(at) })
    midnight = next_midnight(at, here)
    at = min(midnight, here.next_change(at) else midnight)
  }

  dates
}

// When the clocks will next show 00:00, unless they're changed first. `calendar.end_of` won't do
// here. Where they go back across midnight, a date comes round again after its end.
fn next_midnight(at: Moment, here: Zone) -> Moment {
  // Adding the offset gives the moment at which UTC shows the same time, and UTC's days all have 24
  // hours.
  offset = 1s * here.offset_at(at).seconds
  (at + offset).round_down(24h) + 24h - offset
}
