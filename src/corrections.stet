// The director corrects one person's record by voiding entries and adding others, with a reason.
// Nothing is erased. The ratio rule doesn't apply, since a correction says what really happened.
import error
import json { Json }
import sql { Row }
import time { Date }
import server/db { Page, Tx }
import server/http { Created }
import server/row
import server/verbs { Verbs }
import ./access { Director, DirectorTurn }
import ./birth_dates
import ./children
import ./cover { Cover }
import ./entries { Action, Entry, StepFields }
import ./floor
import ./forms { Paging, Reason }
import ./refusals
import ./rooms
import ./steps { Person }
import ./timeline { Timed }
import ./whereabouts

pub fn add_routes(edit router: access.Router) {
  router.read("GET /corrections", list_corrections)
  router.change("POST /children/:id/corrections", correct_child)
  router.change("POST /staff/:id/corrections", correct_adult)
  router.change("POST /children/:id/birth_date", correct_birth_date)
}

data Correction is Json, Row {
  id: Int,
  child_id: Int?,
  staff_id: Int?,
  reason: Text,
  made_at: Moment,
  made_by: Int,
  old_born_on: Date?,
  new_born_on: Date?,
}

fn list_corrections(_: Director, paging: Paging) -> Page<Correction> {
  db.page<Correction>(access.corrections(), "id", paging.page())
}

data NewEntry is Json { at: Moment, action: Action, room_id: Int? = none, guardian_id: Int? = none }
data NewCorrection is Json { reason: Reason, void: List<Int> = [], add: List<NewEntry> = [] }

// `shortages` has the rooms that lack adults now.
data Corrected is Json { id: Int, added: List<Entry>, shortages: List<Cover> }

fn correct_child(
  director: Director,
  edit tx: Tx,
  id: Int,
  new: NewCorrection,
) -> Created<Corrected> {
  Created(correct(edit tx, director, Person.child(id), new))
}

fn correct_adult(
  director: Director,
  edit tx: Tx,
  id: Int,
  new: NewCorrection,
) -> Created<Corrected> {
  Created(correct(edit tx, director, Person.adult(id), new))
}

fn NewEntry.timed(self, now: Moment) -> Timed {
  error.check(@at < now, "A correction can't add an entry in the future.", code: "future")
  step = StepFields { action: @action, room_id: @room_id, guardian_id: @guardian_id }.step()
    else fail error.bad_request(
      "The action {@action} lacks its id, or has one that it doesn't take."
    )
  Timed { at: @at, step }
}

fn correct(edit tx: Tx, director: Director, person: Person, new: NewCorrection) -> Corrected {
  office = access.take_director_turn(edit tx, director)
  floor.must_know(edit tx, person)
  added = new.add.map(entry => entry.timed(office.turn.now))
  rooms.must_exist(edit tx, added.map(timed => timed.step))
  if person.kind == :child and added.map(timed => timed.at).min() is some(earliest) {
    birth_dates.must_be_born(children.find(edit tx, person.id).born_on, earliest)
  }

  id = note(edit tx, office, person, new.reason)
  changed_at = entries.void(edit tx, office, id, person, new.void) + added.map(timed => timed.at)
  (some(first), some(last)) = (changed_at.min(), changed_at.max())
    else fail error.bad_request("The correction neither voids nor adds an entry.")

  (start, kept) = entries.around(edit tx, person, first, last)
  if timeline.first_fault(person.kind, start, (kept + added).sorted_by(timed => timed.at))
      is some(fault) {
    fail refusals.explain_fault(fault)
  }

  saved = entries.add_past(edit tx, office, id, person, added)
  shortages = whereabouts.shortages(edit tx, office.turn.now).shortages
  Corrected { id, added: saved, shortages }
}

data NewBirthDate is Json { reason: Reason, born_on: Date }

// The child's age is worked out from the new date at every moment, including past ones.
fn correct_birth_date(
  director: Director,
  edit tx: Tx,
  id: Int,
  new: NewBirthDate,
) -> Created<Corrected> {
  office = access.take_director_turn(edit tx, director)
  child = children.find(edit tx, id)
  birth_dates.check_new(new.born_on, office.turn.now)
  if entries.first_at(edit tx, Person.child(id)) is some(earliest) {
    birth_dates.must_be_born(new.born_on, earliest)
  }

  correction_id = note(edit tx, office, Person.child(id), new.reason, child.born_on, new.born_on)
  tx.must_change("update {office.children()} set born_on = {new.born_on} where id = {id}")
  shortages = whereabouts.shortages(edit tx, office.turn.now).shortages
  Created(Corrected { id: correction_id, added: [], shortages })
}

fn note(
  edit tx: Tx,
  office: DirectorTurn,
  person: Person,
  reason: Str,
  old_born_on: Date? = none,
  new_born_on: Date? = none,
) -> Int {
  row.required(tx.execute_one<Int>("""
    insert into {office.corrections()}
      (child_id, staff_id, reason, made_at, made_by, old_born_on, new_born_on)
    values (
      {person.id_as(:child)}, {person.id_as(:adult)}, {reason}, {office.turn.now},
      {office.turn.staff_id}, {old_born_on}, {new_born_on})
    returning id
    """))
}
