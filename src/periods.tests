import settings
import tzdata
import ./times { moment }

fn span(start: Str, end: Str) -> Span { Span { start: moment(start), end: moment(end) } }

fn in_chicago(first: Str, last: Str, now: Str = "2028-01-01T00:00:00Z") -> Span {
  (some(from), some(to)) = (Date.parse(first), Date.parse(last)) else panic("they're dates")
  chicago = tzdata.load("America/Chicago") else panic("it's a zone")
  Days { from, to }.period(chicago, moment(now))
}

test "a day runs from midnight to midnight, even if that's 23 or 25 hours" {
  (day, start, end) = each(
    ("2027-03-02", "2027-03-02T06:00:00Z", "2027-03-03T06:00:00Z"),
    ("2027-03-14", "2027-03-14T06:00:00Z", "2027-03-15T05:00:00Z"),
    ("2027-11-07", "2027-11-07T05:00:00Z", "2027-11-08T06:00:00Z"),
  )
  expect in_chicago(day, day) == span(start, end)
}

test "a period has 1 to 31 days, however many hours those are" {
  expect in_chicago("2027-10-15", "2027-11-14")
    == span("2027-10-15T05:00:00Z", "2027-11-15T06:00:00Z")
  (from, to) = each(
    ("2027-03-01", "2027-04-01"),
    ("2027-03-02", "2027-03-01"),
    ("0000-01-01", "9999-12-31"),
    ("9999-12-31", "9999-12-30"),
  )
  expect in_chicago(from, to) fails error.Error { status: 400, code: "bad_period", .. }
}

test "a period stops at the present, and can't begin after today" {
  midnight = "2027-03-03T06:00:00Z"
  now = each(midnight, "2027-03-04T12:00:00Z")
  expect in_chicago("2027-03-03", "2027-03-31", now) == span(midnight, now)
  for day in ["2027-03-03", "9999-12-31"] {
    expect in_chicago(day, day, "2027-03-03T05:59:59.999999Z") fails error.Error {
      status: 400,
      code: "future",
      ..,
    }
  }
}

test "a date comes round again where the clocks go back across midnight" {
  // At 00:01 on October 29, they went back to 23:01.
  with settings.Given = settings.give(tzdata.load("America/St_Johns") else panic("it's a zone")) {
    dates = dates_during(span("2006-10-29T02:00:00Z", "2006-10-29T04:00:00Z"))
    expect dates.map(since => (since.at, since.value.day)) == [
      (moment("2006-10-29T02:00:00Z"), 28),
      (moment("2006-10-29T02:30:00Z"), 29),
      (moment("2006-10-29T02:31:00Z"), 28),
      (moment("2006-10-29T03:30:00Z"), 29),
    ]
  }
}
