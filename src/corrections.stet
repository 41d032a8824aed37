// The director corrects one person's record by voiding entries and adding others, with a reason.
// Nothing is erased. The ratio rule doesn't apply, since a correction says what really happened.
import error
import json { Json }
import sql { Row }
import server/db { Page, Tx }
import server/http { Created }
import server/row
import server/verbs { Verbs }
import ./access { Director, DirectorTurn }
import ./cover { Cover }
import ./entries { Action, Entry, StepFields }
import ./floor
import ./forms { Paging, Reason }
import ./refusals
import ./reports
import ./rooms
import ./steps { Person }
import ./timeline { Timed }

pub fn add_routes(edit router: access.Router) {
  router.read("GET /corrections", list_corrections)
  router.change("POST /children/:id/corrections", correct_child)
  router.change("POST /staff/:id/corrections", correct_adult)
}

data Correction is Json, Row {
  id: Int,
  child_id: Int?,
  staff_id: Int?,
  reason: Text,
  made_at: Moment,
  made_by: Int,
}

fn list_corrections(_: Director, paging: Paging) -> Page<Correction> {
  db.page<Correction>(access.corrections(), "id", paging.page())
}

data NewEntry is Json { at: Moment, action: Action, room_id: Int? = none, guardian_id: Int? = none }
data NewCorrection is Json { reason: Reason, void: List<Int> = [], add: List<NewEntry> = [] }

// `shortages` has the rooms that lack adults now.
data Corrected is Json { id: Int, added: List<Entry>, shortages: List<Cover> }

fn correct_child(
  director: Director,
  edit tx: Tx,
  id: Int,
  new: NewCorrection,
) -> Created<Corrected> {
  Created(correct(edit tx, director, Person.child(id), new))
}

fn correct_adult(
  director: Director,
  edit tx: Tx,
  id: Int,
  new: NewCorrection,
) -> Created<Corrected> {
  Created(correct(edit tx, director, Person.adult(id), new))
}

fn NewEntry.timed(self, now: Moment) -> Timed {
  error.check(@at < now, "A correction can't add an entry in the future.", code: "future")
  step = StepFields { action: @action, room_id: @room_id, guardian_id: @guardian_id }.step()
    else fail error.bad_request(
      "The action {@action} lacks its id, or has one that it doesn't take."
    )
  Timed { at: @at, step }
}

fn correct(edit tx: Tx, director: Director, person: Person, new: NewCorrection) -> Corrected {
  office = access.take_director_turn(edit tx, director)
  floor.must_know(edit tx, person)
  added = new.add.map(entry => entry.timed(office.turn.now))
  rooms.must_exist(edit tx, added.map(timed => timed.step))

  id = note(edit tx, office, person, new.reason)
  changed_at = entries.void(edit tx, office, id, person, new.void) + added.map(timed => timed.at)
  (some(first), some(last)) = (changed_at.min(), changed_at.max())
    else fail error.bad_request("The correction neither voids nor adds an entry.")

  (start, kept) = entries.around(edit tx, person, first, last)
  if timeline.first_fault(person.kind, start, (kept + added).sorted_by(timed => timed.at))
      is some(fault) {
    fail refusals.explain_fault(fault)
  }

  saved = entries.add_past(edit tx, office, id, person, added)
  Corrected { id, added: saved, shortages: reports.shortages(edit tx, office.turn.now).shortages }
}

fn note(edit tx: Tx, office: DirectorTurn, person: Person, reason: Str) -> Int {
  row.required(tx.execute_one<Int>("""
    insert into {office.corrections()} (child_id, staff_id, reason, made_at, made_by)
    values (
      {person.id_as(:child)}, {person.id_as(:adult)}, {reason}, {office.turn.now},
      {office.turn.staff_id})
    returning id
    """))
}
