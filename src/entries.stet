// The timed records. Each says that one person took one step, and where someone was at any moment
// is wherever their latest entry until then left them.
import error
import json { Json }
import sql { Row }
import server/db { Tx }
import server/row
import ./access { Turn }
import ./cover { Plan }
import ./guardians
import ./steps { Person, Step }

pub type Action = arrival | move | break_start | break_end | departure | pickup
pub Action is Json, Row

// A Step as it's stored and sent.
pub data StepFields is Json, Row { action: Action, room_id: Int? = none, guardian_id: Int? = none }

fn StepFields.of(step: Step) -> StepFields {
  claim result.step() == some(step)

  match step {
    :arrival(room_id) => StepFields { action: :arrival, room_id }
    :move(room_id) => StepFields { action: :move, room_id }
    :break_start => StepFields { action: :break_start }
    :break_end(room_id) => StepFields { action: :break_end, room_id }
    :departure => StepFields { action: :departure }
    :pickup(guardian_id) => StepFields { action: :pickup, guardian_id }
  }
}

// Returns none unless the action has the id that it needs, and no other.
pub fn StepFields.step(self) -> Step? {
  match (@action, @room_id, @guardian_id) {
    (:arrival, some(room_id), none) => Step.arrival(room_id)
    (:move, some(room_id), none) => Step.move(room_id)
    (:break_start, none, none) => Step.break_start
    (:break_end, some(room_id), none) => Step.break_end(room_id)
    (:departure, none, none) => Step.departure
    (:pickup, none, some(guardian_id)) => Step.pickup(guardian_id)
    else => none
  }
}

pub data Entry is Json, Row {
  id: Int,
  child_id: Int?,
  staff_id: Int?,
  action: Action,
  room_id: Int?,
  guardian_id: Int?,
  at: Moment,
  recorded_by: Int,
}

// Saves the steps of an approved plan, all at the turn's moment.
pub fn record(edit tx: Tx, turn: Turn, plan: Plan) -> List<Entry> {
  var saved = List<Entry>()
  for party in plan.parties {
    if party.step is some(step) {
      saved.push(insert(edit tx, turn, party.person(), step, turn.now))
    }
  }

  saved
}

fn insert(edit tx: Tx, turn: Turn, person: Person, step: Step, at: Moment) -> Entry {
  if step is :pickup(guardian_id)
      and not guardians.was_authorized(edit tx, guardian_id, person.id, at) {
    fail error.conflict(
      "Guardian {guardian_id} isn't authorized for child {person.id} at the time of the pickup.",
      code: "not_authorized",
    )
  }

  fields = StepFields.of(step)
  (child_id, staff_id) = (person.id_as(:child), person.id_as(:adult))
  row.required(tx.execute_one<Entry>("""
    insert into {turn.entries()} (child_id, staff_id, action, room_id, guardian_id, at, recorded_by)
    values (
      {child_id}, {staff_id}, {fields.action}, {fields.room_id}, {fields.guardian_id}, {at},
      {turn.staff_id})
    returning *
    """))
}
