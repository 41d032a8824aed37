// Works out from the entries where everyone was throughout a period, as src/floor.stet does for one
// moment. All three of an inspector's reports are made from this.
import sql { Row }
import time { Date }
import server/db { Tx }
import ./access
import ./entries { TimedRow }
import ./periods { Span }
import ./shifts
import ./steps { Kind }
import ./timeline { Timed }

pub type CountsAs = child(born_on: Date) | adult | overdue(arrived_at: Moment)

// A time for which one person was in one room, and counted in one way.
pub data Stay { id: Int, counts_as: CountsAs, room_id: Int, span: Span }

// `run` has a person's entries in the period, oldest first, after their latest one from before it.
// An adult's also has their latest arrival. Only a child has a birth date.
fn of_person(id: Int, born_on: Date?, run: [Timed], period: Span) -> List<Stay> {
  var stays = List<Stay>(), arrived_at: Moment? = none
  for i, timed in run {
    if timed.step is :arrival(_) { arrived_at = timed.at }
    room_id = timed.step.place().room_id() else continue
    start = max(timed.at, period.start)
    end = run.get(i + 1)?.at else period.end
    if born_on is some(day) {
      stays.push(Stay { id, counts_as: :child(day), room_id, span: Span { start, end } })
    } else {
      since = arrived_at else panic("a person's record begins with an arrival")
      (on_shift, late) = Span { start, end }.split_at(shifts.overdue_from(since))
      stays.push(Stay { id, counts_as: :adult, room_id, span: on_shift })
      stays.push(Stay { id, counts_as: :overdue(since), room_id, span: late })
    }
  }

  stays.filter(stay => not stay.span.is_empty())
}

// ## Reading them

pub data Listed is Row { id: Int, name: Text, born_on: Date? }

pub fn everyone(kind: Kind) -> sql.Rows<Listed> {
  match kind {
    :child => "select id, name, born_on from {access.children()}"
    :adult => "select id, name, null::date as born_on from {access.staff()}"
  }
}

// In a statement that calls one of `everyone` `person`, this picks out their entries.
pub fn is_theirs(kind: Kind) -> sql.Fragment<Listed> {
  match kind {
    :child => "entry.child_id = person.id"
    :adult => "entry.staff_id = person.id"
  }
}

// An entry, with the person whose it is.
data OwnEntry is Row { id: Int, born_on: Date?, entry: TimedRow }

// The children's stays or the adults', by person and then oldest first.
pub fn during(edit tx: Tx, kind: Kind, period: Span) -> List<Stay> {
  found = tx.all<OwnEntry>("""
    select person.id, person.born_on, run.at, run.action, run.room_id, run.guardian_id
    from {everyone(kind)} person cross join lateral (
      (select at, action, room_id, guardian_id from {access.entries()}
        where {is_theirs(kind)} and person.born_on is null and action = 'arrival' and at < {period.start}
        order by at desc limit 1)
      union
      (select at, action, room_id, guardian_id from {access.entries()}
        where {is_theirs(kind)} and at < {period.start} order by at desc limit 1)
      union
      select at, action, room_id, guardian_id from {access.entries()}
      where {is_theirs(kind)} and at >= {period.start} and at < {period.end}
    ) run
    order by person.id, run.at
    """)

  found
    .chunks_by(one => one.id)
    .flat_map(
      own => of_person(own[0].id, own[0].born_on, own.map(one => one.entry.timed()), period)
    )
}
