// Works out from the entries where everyone was at a moment.
import sql { Row }
import time { Date }
import server/db { Tx }
import ./access
import ./calendar
import ./cover { Party, Plan, Who }
import ./entries { Action }
import ./refusals
import ./shifts
import ./steps { Person, Place }

pub data Occupant { name: Text, party: Party }

// A person with their latest entry, if they have one. Only a child has a birth date, and only an
// adult the time of their latest arrival.
data LastSeen is Row {
  id: Int,
  name: Text,
  born_on: Date?,
  arrived_at: Moment?,
  action: Action?,
  room_id: Int?,
}

fn LastSeen.place(self) -> Place {
  if @room_id is some(room_id) { return :room(room_id) }
  if @action == :break_start { :on_break } else { :away }
}

// Returns everyone who was in a room at that moment, and the people in `also` wherever they were.
pub fn occupants(edit tx: Tx, at: Moment, also: [Person] = []) -> List<Occupant> {
  child_ids = also.filter_map(person => person.id_as(:child))
  staff_ids = also.filter_map(person => person.id_as(:adult))
  found = tx.all<LastSeen>("""
    select child.id, child.name, child.born_on, latest.action, latest.room_id,
      null::timestamptz as arrived_at
    from {access.children()} left join lateral (
      select entry.action, entry.room_id from {access.entries()}
      where entry.child_id = child.id and entry.at <= {at} order by entry.at desc limit 1
    ) latest on true
    where latest.room_id is not null or child.id = any({child_ids})
    union all
    select staff.id, staff.name, null::date, latest.action, latest.room_id, (
      select entry.at from {access.entries()}
      where entry.staff_id = staff.id and entry.action = 'arrival' and entry.at <= {at}
      order by entry.at desc limit 1)
    from {access.staff()} left join lateral (
      select entry.action, entry.room_id from {access.entries()}
      where entry.staff_id = staff.id and entry.at <= {at} order by entry.at desc limit 1
    ) latest on true
    where latest.room_id is not null or staff.id = any({staff_ids})
    order by id
    """)

  day = calendar.day_of(at)
  found.map(one => {
    who: Who = if one.born_on is some(born_on) {
      :child(calendar.age_in_months(born_on, day))
    } else {
      shifts.adult_at(at, one.place(), one.arrived_at)
    }

    Occupant { name: one.name, party: Party { id: one.id, who, place: one.place() } }
  })
}

// The plan has each of these people as they were found, and nobody else.
pub spec fn is_whole(plan: Plan, found: [Occupant]) -> Bool {
  plan.parties.size == found.size and every i in 0..found.size {
    plan.parties[i].id == found[i].party.id
      and plan.parties[i].who == found[i].party.who
      and plan.parties[i].place == found[i].party.place
  }
}

// Fails with 404 if there's no such child or member of staff.
pub fn must_know(edit tx: Tx, person: Person) {
  found = match person.kind {
    :child => tx.one<Int>("select id from {access.children()} where id = {person.id}")
    :adult => tx.one<Int>("select id from {access.staff()} where id = {person.id}")
  }

  if found is none { fail refusals.unknown(person) }
}
