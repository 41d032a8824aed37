// Guardians, and which children each may pick up. An authorization is kept after it ends or is
// revoked, so that a past pickup can be checked against it.
import error
import json { Json }
import sql { Row }
import time { Date }
import server/db { Page, Tx }
import server/http { Created }
import server/row
import server/verbs { Verbs }
import ./access { AnyStaff, Director, DirectorTurn }
import ./calendar
import ./children
import ./forms { Added, Named, Paging }
import ./writes

pub fn add_routes(edit router: access.Router) {
  router.read("GET /guardians", list_guardians)
  router.change("POST /guardians", create_guardian)
  router.change("PATCH /guardians/:id", rename_guardian)
  router.query("GET /children/:child_id/guardians", list_authorized)
  router.change("PUT /children/:child_id/guardians/:guardian_id", authorize)
  router.change("DELETE /children/:child_id/guardians/:guardian_id", revoke)
}

pub data Guardian is Json, Row { id: Int, name: Text }

// The authorizations that let someone pick this child up at a moment. No guardian has more than
// one.
fn in_force(child_id: Int, at: Moment) -> sql.Rows<access.Authorizations> {
  access.authorizations().where("""
    child_id = {child_id} and granted_at <= {at}
      and (revoked_at is null or {at} < revoked_at) and (ends_at is null or {at} < ends_at)
    """)
}

fn find_authorization(edit tx: Tx, guardian_id: Int, child_id: Int, at: Moment) -> Int? {
  tx.one<Int>("select id from {in_force(child_id, at)} where guardian_id = {guardian_id}")
}

pub fn was_authorized(edit tx: Tx, guardian_id: Int, child_id: Int, at: Moment) -> Bool {
  find_authorization(edit tx, guardian_id, child_id, at) is not none
}

fn list_guardians(_: AnyStaff, paging: Paging) -> Page<Guardian> {
  db.page<Guardian>(access.guardians(), "id", paging.page())
}

fn create_guardian(director: Director, edit tx: Tx, new: Named) -> Created<Added> {
  office = access.take_director_turn(edit tx, director)
  Created(
    row.required(
      tx.execute_one<Added>(
        "insert into {office.guardians()} (name) values ({new.name}) returning id"
      )
    )
  )
}

fn rename_guardian(director: Director, edit tx: Tx, id: Int, new: Named) {
  office = access.take_director_turn(edit tx, director)
  tx.must_change("update {office.guardians()} set name = {new.name} where id = {id}")
}

data Authorized is Row { id: Int, name: Text, last_day: Date? }
Authorized is Json { writes_null = true }

fn list_authorized(_: AnyStaff, edit tx: Tx, child_id: Int, paging: Paging) -> Page<Authorized> {
  _ = children.find(edit tx, child_id)
  current = in_force(child_id, access.now(edit tx))
  authorized: sql.Rows<Authorized> = """
    select guardian.id, guardian.name, permit.last_day
    from {access.guardians()} join {current} on permit.guardian_id = guardian.id
    """
  tx.page<Authorized>(authorized, "id", paging.page())
}

type LastDay = Date where it.year > 0, "can't be in the year 0"  // Postgres has no such year.
data Terms is Json { last_day: LastDay? = none }

// The body may be left out, but the library refuses an empty one as JSON. So `body` only shows
// whether there is one, and `terms` reads it, with the same refusals as on any other route.
fn authorize(
  director: Director,
  edit tx: Tx,
  child_id: Int,
  guardian_id: Int,
  body: http.Body,
  terms: http.Later<Terms>,
) {
  last_day = if body.bytes.is_empty() { none } else { terms.read().last_day }
  office = access.take_director_turn(edit tx, director)
  child = children.find(edit tx, child_id)
  guardian = error.found(tx.find<Guardian>(access.guardians(), guardian_id))
  match find_authorization(edit tx, guardian.id, child.id, office.turn.now) {
    some(authorization_id) => replace_last_day(edit tx, office, authorization_id, last_day)
    none => begin_authorization(edit tx, office, guardian.id, child.id, last_day)
  }
}

fn end_after(last_day: Date?) -> Moment? { calendar.end_of(try last_day, calendar.center_zone()) }

fn begin_authorization(
  edit tx: Tx,
  office: DirectorTurn,
  guardian_id: Int,
  child_id: Int,
  last_day: Date?,
) {
  ends_at = end_after(last_day)
  if ends_at is some(end) {
    error.check(office.turn.now < end, "That last day is already over.", code: "past")
  }

  tx.execute("""
    insert into {office.authorizations()}
      (child_id, guardian_id, granted_at, granted_by, last_day, ends_at)
    values ({child_id}, {guardian_id}, {office.turn.now}, {office.turn.staff_id}, {last_day}, {ends_at})
    """)
}

// Unlike a new authorization's, this last day may be over already.
fn replace_last_day(edit tx: Tx, office: DirectorTurn, authorization_id: Int, last_day: Date?) {
  ends_at = end_after(last_day)
  if ends_at is some(end) { must_follow_pickups(edit tx, authorization_id, end) }
  tx.must_change("""
    update {office.authorizations()} set last_day = {last_day}, ends_at = {ends_at}
    where id = {authorization_id}
    """)
}

// A pickup that an authorization allowed would otherwise stay on record with no authority behind
// it.
fn must_follow_pickups(edit tx: Tx, authorization_id: Int, end: Moment) {
  latest = tx.one<Moment>("""
    select entry.at from {access.entries()} join {access.authorizations()} using (child_id, guardian_id)
    where permit.id = {authorization_id} and entry.at >= permit.granted_at and entry.at >= {end}
    order by entry.at desc limit 1
    """)
    else return
  fail error.conflict(
    "The guardian picked the child up at {latest}, after that day, and is still authorized. Revoke them, give a later day, or correct that pickup first.",
    code: "later_pickup",
  )
}

// It's a 404 if the guardian isn't authorized, so that a mistyped id can't pass for a revocation.
fn revoke(director: Director, edit tx: Tx, child_id: Int, guardian_id: Int, body: http.Body) {
  writes.must_be_empty(body)
  office = access.take_director_turn(edit tx, director)
  authorization_id =
    error.found(find_authorization(edit tx, guardian_id, child_id, office.turn.now))
  tx.must_change("""
    update {office.authorizations()}
    set revoked_at = {office.turn.now}, revoked_by = {office.turn.staff_id}
    where id = {authorization_id}
    """)
}
