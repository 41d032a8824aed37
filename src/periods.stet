// The days that a report is asked for, and the moments that they come to.
import error
import time { Date }
import zone { Zone }
import server/http

const max_days = 31

// It includes its start and not its end.
pub data Span { start: Moment, end: Moment }

pub fn Span.is_empty(self) -> Bool { @end <= @start }

// The part that's before a moment, and the rest. Either may be empty.
pub fn Span.split_at(self, at: Moment) -> (Span, Span) {
  (Span { start: @start, end: min(@end, at) }, Span { start: max(@start, at), end: @end })
}

// One of a list, oldest first, in which each value holds until the next does.
pub data Since<T> { at: Moment, value: T }

// Days by the center's calendar, both included.
pub data Days is http.Query { from: Date, to: Date }

// As much of these days as has passed.
pub fn Days.period(self, center_zone: Zone, now: Moment) -> Span {
  error.check(
    0 <= @to.day_number() - @from.day_number() < max_days,
    "A period has 1 to {max_days} days.",
    code: "bad_period",
  )

  start = center_zone.start_of_day(@from)
  error.check(start <= now, "That period is in the future.", code: "future")
  day_after = @to.plus_days(1) else panic("the calendar doesn't end within a month of the present")
  Span { start, end: min(center_zone.start_of_day(day_after), now) }
}
