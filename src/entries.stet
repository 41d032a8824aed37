// The timed records. Each says that one person took one step, and where someone was at any moment
// is wherever their latest entry until then left them.
import error
import json { Json }
import sql { Row }
import server/db { Tx }
import server/row
import ./access { DirectorTurn, Entries, Turn }
import ./calendar
import ./cover { Plan }
import ./guardians
import ./steps { Person, Place, Step }
import ./timeline { Timed }

pub type Action = arrival | move | break_start | break_end | departure | pickup | unauthorized_exit
pub Action is Json, Row

// A Step as it's stored and sent.
pub data StepFields is Json, Row { action: Action, room_id: Int? = none, guardian_id: Int? = none }

fn StepFields.of(step: Step) -> StepFields {
  claim result.step() == some(step)

  match step {
    :arrival(room_id) => StepFields { action: :arrival, room_id }
    :move(room_id) => StepFields { action: :move, room_id }
    :break_start => StepFields { action: :break_start }
    :break_end(room_id) => StepFields { action: :break_end, room_id }
    :departure => StepFields { action: :departure }
    :pickup(guardian_id) => StepFields { action: :pickup, guardian_id }
    :unauthorized_exit => StepFields { action: :unauthorized_exit }
  }
}

// Returns none unless the action has the id that it needs, and no other.
pub fn StepFields.step(self) -> Step? {
  match (@action, @room_id, @guardian_id) {
    (:arrival, some(room_id), none) => Step.arrival(room_id)
    (:move, some(room_id), none) => Step.move(room_id)
    (:break_start, none, none) => Step.break_start
    (:break_end, some(room_id), none) => Step.break_end(room_id)
    (:departure, none, none) => Step.departure
    (:pickup, none, some(guardian_id)) => Step.pickup(guardian_id)
    (:unauthorized_exit, none, none) => Step.unauthorized_exit
    else => none
  }
}

pub data Entry is Json, Row {
  id: Int,
  child_id: Int?,
  staff_id: Int?,
  action: Action,
  room_id: Int?,
  guardian_id: Int?,
  at: Moment,
  recorded_by: Int,
  added_in: Int?,  // The correction that added it, if one did.
  voided_in: Int?,
}

pub fn is_about(person: Person) -> sql.Fragment<Entries> {
  match person.kind {
    :child => "child_id = {person.id}"
    :adult => "staff_id = {person.id}"
  }
}

// Saves the steps of an approved plan, all at the turn's moment.
pub fn record(edit tx: Tx, turn: Turn, plan: Plan) -> List<Entry> {
  claim before insert(_, _, person, step, at, added_in) {
    at == turn.now
      and added_in is none
      and any party in plan.parties { party.person() == person and party.step == step }
  }

  claim if succeeds {
    every party in plan.parties {
      if party.step is some(step) { insert(person: party.person(), step: step) returned _ }
    }
  }

  var saved = List<Entry>()
  for party in plan.parties {
    if party.step is some(step) {
      saved.push(insert(edit tx, turn, party.person(), step, turn.now))
    }
  }

  saved
}

fn insert(
  edit tx: Tx,
  turn: Turn,
  person: Person,
  step: Step,
  at: Moment,
  added_in: Int? = none,
) -> Entry {
  if step is :pickup(guardian_id)
      and not guardians.was_authorized(edit tx, guardian_id, person.id, at) {
    fail error.conflict(
      "Guardian {guardian_id} isn't authorized for child {person.id} at the time of the pickup.",
      code: "not_authorized",
    )
  }

  fields = StepFields.of(step)
  (child_id, staff_id) = (person.id_as(:child), person.id_as(:adult))
  local_day = if added_in is none { some(calendar.day_of(at)) } else { none }
  row.required(tx.execute_one<Entry>("""
    insert into {turn.entries()}
      (child_id, staff_id, action, room_id, guardian_id, at, recorded_by, added_in, local_day)
    values (
      {child_id}, {staff_id}, {fields.action}, {fields.room_id}, {fields.guardian_id}, {at},
      {turn.staff_id}, {added_in}, {local_day})
    returning *
    """))
}

// ## For corrections

// Returns the times of the entries that it voids.
pub fn void(
  edit tx: Tx,
  office: DirectorTurn,
  correction_id: Int,
  person: Person,
  ids: [Int],
) -> List<Moment> {
  times = tx.execute_all<Moment>("""
    update {office.turn.entries()} set voided_in = {correction_id}
    where id = any({ids}) and {is_about(person)} and voided_in is null returning at
    """)
  if times.size != Set.of(ids).size {
    fail error.conflict(
      "An entry to void isn't this person's, or is void already.",
      code: "no_such_entry",
    )
  }

  times
}

pub fn add_past(
  edit tx: Tx,
  office: DirectorTurn,
  correction_id: Int,
  person: Person,
  added: [Timed],
) -> List<Entry> {
  added.map(timed => insert(edit tx, office.turn, person, timed.step, timed.at, correction_id))
}

// The time of the person's first entry that counts, if they have one.
pub fn first_at(edit tx: Tx, person: Person) -> Moment? {
  tx.one<Moment>("select at from {access.entries()} where {is_about(person)} order by at limit 1")
}

pub data TimedRow is Row { at: Moment, fields: StepFields }

pub fn TimedRow.timed(self) -> Timed {
  Timed { at: @at, step: @fields.step() else panic("the table's checks give each action its id") }
}

// Returns all that a change from `first` to `last` can disturb: where the person was before it,
// their entries during it, and the next one.
pub fn around(edit tx: Tx, person: Person, first: Moment, last: Moment) -> (Place, List<Timed>) {
  previous = tx.one<TimedRow>("""
    select * from {access.entries()} where {is_about(person)} and at < {first}
    order by at desc limit 1
    """)
  run = tx.all<TimedRow>("""
    (select * from {access.entries()} where {is_about(person)} and at between {first} and {last})
    union all
    (select * from {access.entries()} where {is_about(person)} and at > {last} order by at limit 1)
    """)
  (previous.map(found => found.timed().step.place()) else :away, run.map(found => found.timed()))
}
