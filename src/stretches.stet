// One room through a period, as the stretches in which nothing about it changed.
import format { Flat }
import json { Json }
import time { Date }
import ./calendar
import ./cover { Cover, Party, Who }
import ./periods { Since, Span }
import ./ratios { Ratios }
import ./stays { Stay }

// All that the rooms' history goes by in a period. The first date and table hold from its start.
pub type Past {
  pub readonly period: Span,
  stays: List<Stay>,
  dates: List<Since<Date>>,
  tables: List<Since<Ratios>>,
}
  claim is_by_start(@stays)

spec fn is_by_start(stays: [Stay]) -> Bool {
  every i in 0..stays.size {
    every j in 0..i { stays[j].span.start <= stays[i].span.start }
  }
}

pub fn Past.new(
  period: Span,
  stays: [Stay],
  take dates: List<Since<Date>>,
  take tables: List<Since<Ratios>>,
) -> Past {
  Past { period, stays: stays.sorted_by(stay => stay.span.start), dates, tables }
}

pub data State is Json { children: List<Int>, adults: List<Int>, overdue: List<Int>, ratio: Cover }
pub data Stretch is Json { start: Moment, end: Moment, state: Flat<State> }

// None is empty, and each begins where the one before it ended, with something changed.
pub spec fn is_in_order(log: [Stretch]) -> Bool {
  every i in 0..log.size {
    log[i].start < log[i].end
      and (i == 0 or (log[i - 1].end == log[i].start and log[i - 1].state != log[i].state))
  }
}

spec fn reaches(log: [Stretch], start: Moment, end: Moment) -> Bool {
  if log.is_empty() { end <= start } else { log[0].start == start and log[log.size - 1].end == end }
}

// What the room was like at one moment, worked out afresh as the history does.
spec fn state_at(past: Past, room_id: Int, at: Moment) -> State {
  present = present_at(past.stays.filter(stay => stay.room_id == room_id), at)
  state_of(room_id, present, value_at(past.dates, at), value_at(past.tables, at))
}

spec fn holds_throughout(stretch: Stretch, past: Past, room_id: Int) -> Bool {
  every at: Moment {
    if stretch.start <= at < stretch.end { stretch.state.value == state_at(past, room_id, at) }
  }
}

pub fn of_room(past: Past, room_id: Int) -> List<Stretch> {
  claim is_in_order(result) and reaches(result, past.period.start, past.period.end)

  // No change is missed, however brief.
  claim every stretch in result { holds_throughout(stretch, past, room_id) }

  var stretches = List<Stretch>(), start = past.period.start
  var roll = Roll { stays: past.stays.filter(stay => stay.room_id == room_id), at: start }
  while start < past.period.end {
    invariant is_in_order(stretches) and reaches(stretches, past.period.start, start)
    invariant if stretches.is_empty() {
      start == past.period.start
    } else {
      start <= past.period.end
    }

    invariant every stretch in stretches { holds_throughout(stretch, past, room_id) }
    invariant roll.at <= start
      and identical(roll.stays, past.stays.filter(stay => stay.room_id == room_id))

    roll.advance_to(start)
    state =
      state_of(room_id, roll.present, value_at(past.dates, start), value_at(past.tables, start))

    // Nothing can change until the date or the table does, or a stay begins or ends.
    var end = roll.unchanged_until(past.period.end)
    end = unchanged_until(past.dates, start, end)
    end = unchanged_until(past.tables, start, end)
    next = Stretch { start, end, state: Flat(state) }
    prove holds_throughout(next, past, room_id)
    append(edit stretches, next)
    start = end
  }

  stretches
}

fn unchanged_until<T>(values: [Since<T>], start: Moment, limit: Moment) -> Moment {
  require start < limit
  claim start < result <= limit
  claim every since in values { since.at <= start or result <= since.at }

  var end = limit
  for since in values {
    if start < since.at { end = min(end, since.at) }
  }

  end
}

fn value_at<T: Copy>(values: [Since<T>], at: Moment) -> T {
  latest =
    values.last_where(since => since.at <= at) else panic("one holds from the period's start")
  latest.value
}

fn state_of(room_id: Int, present: [Stay], day: Date, ratios: Ratios) -> State {
  parties = present.map(stay => {
    who: Who = match stay.counts_as {
      :child(born_on) => :child(calendar.age_in_months(born_on, day))
      :adult => :adult
      :overdue(arrived_at) => :overdue(arrived_at)
    }

    Party { id: stay.id, who, place: :room(room_id) }
  })

  State {
    children: ids_of(parties, who => who is :child(_)),
    adults: ids_of(parties, who => who is :adult),
    overdue: ids_of(parties, who => who is :overdue(_)),
    ratio: cover.of_room(ratios, parties, room_id),
  }
}

fn ids_of(parties: [Party], is_wanted: fn(Who) -> Bool) -> List<Int> {
  parties.filter(party => is_wanted(party.who)).map(party => party.id).sorted()
}

// The last stretch goes on if nothing has changed, as at most midnights.
fn append(edit stretches: List<Stretch>, take next: Stretch) {
  proved require is_in_order(stretches) and next.start < next.end
  proved require if stretches.last() is some(last) { last.end == next.start }
  claim is_in_order(stretches)

  if edit stretches.last() is some(last) and last.state == next.state {
    last.end = next.end
  } else {
    stretches.push(next)
  }
}

// ## Who is present

// Keeps track of who is in a room as time goes forward, so that no moment has to read every stay.
type Roll { stays: List<Stay>, at: Moment, begun: Size = 0, present: List<Stay> = [] }
  claim is_by_start(@stays) and @begun <= @stays.size
  claim every stay in @stays[..@begun] { stay.span.start <= @at }
  claim identical(@present, @stays[..@begun].filter(stay => @at < stay.span.end))

spec fn present_at(stays: [Stay], at: Moment) -> [Stay] {
  stays.filter(stay => stay.span.start <= at < stay.span.end)
}

spec fn Roll.is_current(self) -> Bool {
  every i in @begun..@stays.size { @at < @stays[i].span.start }
}

fn Roll.advance_to(edit self, at: Moment) {
  require @at <= at
  claim @at == at and @is_current() and identical(@stays, old @stays)

  begun = @stays.partition_point(stay => stay.span.start <= at)
  (earlier, newcomers) = (@stays[..@begun], @stays[@begun..begun])
  proof no_stay_resumes(earlier, @at, at)
  proof filter_join(@present, newcomers, stay => at < stay.span.end)
  proof filter_join(earlier, newcomers, stay => at < stay.span.end)
  prove identical(@stays[..begun], earlier + newcomers)

  @present.extend(newcomers)
  @present.retain(stay => at < stay.span.end)
  @begun = begun
  @at = at
}

// So a stay that has ended can be forgotten.
proof fn no_stay_resumes(stays: [Stay], at: Moment, later: Moment) {
  require at <= later
  claim identical(
    stays.filter(stay => at < stay.span.end).filter(stay => later < stay.span.end),
    stays.filter(stay => later < stay.span.end),
  )
}

fn Roll.unchanged_until(self, limit: Moment) -> Moment {
  proved require @is_current() and @at < limit
  claim @at < result <= limit
  claim every at: Moment {
    if @at <= at < result { identical(present_at(@stays, at), @present) }
  }

  var end = limit
  if @begun < @stays.size { end = min(end, @stays[@begun].span.start) }
  for i, stay in @present {
    invariant every earlier in @present[..i] { end <= earlier.span.end }

    end = min(end, stay.span.end)
  }

  spec begun = @stays[..@begun]
  spec waiting = @stays[@begun..]
  prove identical(@stays, begun + waiting)
  prove every stay in begun { stay.span.end <= @at or @present.has(stay) }
  prove every at: Moment {
    if @at <= at < end { identical(present_at(@stays, at), @present) }
  } by {
    filter_join(begun, waiting, stay => stay.span.start <= at < stay.span.end)
    filter_none(waiting, stay => stay.span.start <= at < stay.span.end)
    filter_same(begun, stay => stay.span.start <= at < stay.span.end, stay => @at < stay.span.end)
  }

  end
}
