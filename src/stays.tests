import ./steps { Step }

fn hours(start: Int, end: Int) -> Span {
  Span { start: Moment.epoch() + 1h * start, end: Moment.epoch() + 1h * end }
}

// Each step has the hour at which it was taken.
fn stays_of(born_on: Date?, taken: [(Int, Step)], period: Span) -> List<(CountsAs, Int, Span)> {
  run = taken.map(((hour, step)) => Timed { at: Moment.epoch() + 1h * hour, step })
  of_person(1, born_on, run, period).map(stay => (stay.counts_as, stay.room_id, stay.span))
}

test "an adult's stays leave out a break, and are split 14 hours after the arrival" {
  expect stays_of(none, [(0, :arrival(1)), (4, :break_start), (5, :break_end(2))], hours(2, 24))
    == [
      (:adult, 1, hours(2, 4)),
      (:adult, 2, hours(5, 14)),
      (:overdue(Moment.epoch()), 2, hours(14, 24)),
    ]
}

test "an adult who departs after exactly 14 hours is never overdue, and counts on arriving again" {
  expect stays_of(none, [(0, :arrival(1)), (14, :departure), (20, :arrival(1))], hours(0, 24))
    == [(:adult, 1, hours(0, 14)), (:adult, 1, hours(20, 24))]
}

test "a child is never overdue, and has no stay in a room that they left as the period began" {
  born_on = Date { year: 1969, month: 1, day: 1 }
  expect stays_of(born_on, [(0, :arrival(1)), (24, :move(2))], hours(24, 48))
    == [(:child(born_on), 2, hours(24, 48))]
  expect stays_of(born_on, [(0, :arrival(1)), (24, :pickup(1))], hours(24, 48)).is_empty()
}
