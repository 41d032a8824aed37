import ./ratios { Band }
import ./stays { CountsAs }

// Time is in microseconds here, so that things often happen together, or as nearly so as they can.
type Tick = Int where 0 <= it <= 12
type Few = Int where 1 <= it <= 3

fn tick(n: Int) -> Moment { Moment.epoch() + 1us * n }
fn ticks(start: Int, end: Int) -> Span { Span { start: tick(start), end: tick(end) } }
fn march(year: time.Year, day: Few) -> Date { Date { year, month: 3, day } }

fn one_to(limit: Few) -> Ratios {
  Ratios.of([Band { from_months: 0, children_per_adult: limit }]) else panic("it's in order")
}

test "a new table or day begins a stretch only if it changes the ratio" {
  child = Stay { id: 1, counts_as: :child(march(2026, 3)), room_id: 1, span: ticks(1, 9) }
  past = Past(
    ticks(0, 12),
    [child, Stay { ..child, id: 2, counts_as: :child(march(2025, 2)) }],
    [(0, 1), (2, 2), (7, 3)].map(((at, day)) => Since { at: tick(at), value: march(2027, day) }),
    [(0, 1), (3, 1), (4, 2), (10, 3)].map(((at, n)) => Since { at: tick(at), value: one_to(n) }),
  )
  expect of_room(past, 1).map(stretch => stretch.start) == [0, 1, 4, 7, 9].map(tick)
}

data Drawn { born: Few?, is_overdue: Bool, is_elsewhere: Bool, start: Tick, end: Tick }

fn Drawn.stay(self, id: Int) -> Stay {
  counts_as: CountsAs = match @born {
    some(day) => :child(march(2026, day))
    none => if @is_overdue { :overdue(tick(0)) } else { :adult }
  }

  Stay { id, counts_as, room_id: if @is_elsewhere { 2 } else { 1 }, span: ticks(@start, @end) }
}

test "the stretches are what looking at every moment gives" (
  drawn: List<Drawn>,
  midnight: Tick,
  set_at: Tick,
  limit: Few,
  end: Tick,
) {
  all = List.filled_by(drawn.size, id => drawn[id].stay(id))
  past = Past(
    ticks(0, end),
    all,
    [
      Since { at: tick(0), value: march(2027, 1) },
      Since { at: tick(midnight), value: march(2027, 2) },
    ],
    [Since { at: tick(0), value: one_to(2) }, Since { at: tick(set_at), value: one_to(limit) }],
  )

  moments = List.filled_by(end, n => {
    present = all.filter(stay => stay.room_id == 1 and stay.span.start <= tick(n) < stay.span.end)
    day = march(2027, if n < midnight { 1 } else { 2 })
    state = state_of(1, present, day, one_to(if n < set_at { 2 } else { limit }))
    Stretch { start: tick(n), end: tick(n + 1), state: Flat(state) }
  })

  expect of_room(past, 1) == moments
    .chunks_by(one => one.state)
    .map(run => Stretch { ..run[0], end: run[run.size - 1].end })
}
