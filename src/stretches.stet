// One room through a period, as the stretches in which nothing about it changed.
import format { Flat }
import json { Json }
import time { Date }
import ./calendar
import ./cover { Cover, Party, Who }
import ./periods { Since, Span }
import ./ratios { Ratios }
import ./stays { Stay }

// All that the rooms' history goes by in a period. The first date and table hold from its start.
pub type Past {
  pub readonly period: Span,
  stays: List<Stay>,
  dates: List<Since<Date>>,
  tables: List<Since<Ratios>>,
}

pub fn Past.new(
  period: Span,
  stays: [Stay],
  take dates: List<Since<Date>>,
  take tables: List<Since<Ratios>>,
) -> Past {
  Past { period, stays: stays.sorted_by(stay => stay.span.start), dates, tables }
}

pub data State is Json { children: List<Int>, adults: List<Int>, overdue: List<Int>, ratio: Cover }
pub data Stretch is Json { start: Moment, end: Moment, state: Flat<State> }

pub fn of_room(past: Past, room_id: Int) -> List<Stretch> {
  own = past.stays.filter(stay => stay.room_id == room_id)
  var stretches = List<Stretch>(), present = List<Stay>(), begun = 0, start = past.period.start
  while start < past.period.end {
    while begun < own.size and own[begun].span.start <= start {
      present.push(own[begun])
      begun += 1
    }

    present.retain(stay => start < stay.span.end)

    // Nothing can change until the date or the table does, or a stay begins or ends.
    var end = past.period.end
    if past.dates.first_where(date => start < date.at) is some(date) { end = min(end, date.at) }
    if past.tables.first_where(set => start < set.at) is some(set) { end = min(end, set.at) }
    if begun < own.size { end = min(end, own[begun].span.start) }
    for stay in present { end = min(end, stay.span.end) }

    state = state_of(room_id, present, value_at(past.dates, start), value_at(past.tables, start))
    append(edit stretches, Stretch { start, end, state: Flat(state) })
    start = end
  }

  stretches
}

fn value_at<T: Copy>(values: [Since<T>], at: Moment) -> T {
  latest =
    values.last_where(since => since.at <= at) else panic("one holds from the period's start")
  latest.value
}

fn state_of(room_id: Int, present: [Stay], day: Date, ratios: Ratios) -> State {
  parties = present.map(stay => {
    who: Who = match stay.counts_as {
      :child(born_on) => :child(calendar.age_in_months(born_on, day))
      :adult => :adult
      :overdue(arrived_at) => :overdue(arrived_at)
    }

    Party { id: stay.id, who, place: :room(room_id) }
  })

  State {
    children: ids_of(parties, who => who is :child(_)),
    adults: ids_of(parties, who => who is :adult),
    overdue: ids_of(parties, who => who is :overdue(_)),
    ratio: cover.of_room(ratios, parties, room_id),
  }
}

fn ids_of(parties: [Party], is_wanted: fn(Who) -> Bool) -> List<Int> {
  parties.filter(party => is_wanted(party.who)).map(party => party.id).sorted()
}

// The last stretch goes on if nothing has changed, as at most midnights.
fn append(edit stretches: List<Stretch>, take next: Stretch) {
  if edit stretches.last() is some(last) and last.state == next.state {
    last.end = next.end
  } else {
    stretches.push(next)
  }
}
