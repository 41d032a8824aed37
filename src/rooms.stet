// The routes for rooms.
import error
import json { Json }
import sql { Row }
import server/db { Page, Tx }
import server/http { Created }
import server/row
import server/verbs { Verbs }
import ./access { AnyStaff, Director }
import ./forms { Added, Named, Paging }
import ./steps { Step }

pub fn add_routes(edit router: access.Router) {
  router.read("GET /rooms", list_rooms)
  router.change("POST /rooms", create_room)
  router.change("PATCH /rooms/:id", rename_room)
}

pub data Room is Json, Row { id: Int, name: Text }

pub fn find(edit tx: Tx, id: Int) -> Room {
  tx.find<Room>(access.rooms(), id) else fail error.not_found("There's no room {id}.")
}

pub fn all(edit tx: Tx) -> List<Room> { tx.all<Room>("select * from {access.rooms()}") }

// Fails with 404 if a step leads to a room that doesn't exist.
pub fn must_exist(edit tx: Tx, taken: [Step]) {
  ids = Set.of(taken.filter_map(step => step.place().room_id()))
  for id in ids { _ = find(edit tx, id) }
}

fn list_rooms(_: AnyStaff, paging: Paging) -> Page<Room> {
  db.page<Room>(access.rooms(), "id", paging.page())
}

// A name that's taken gets 409, from the unique key.
fn create_room(director: Director, edit tx: Tx, new: Named) -> Created<Added> {
  office = access.take_director_turn(edit tx, director)
  Created(
    row.required(
      tx.execute_one<Added>("insert into {office.rooms()} (name) values ({new.name}) returning id")
    )
  )
}

fn rename_room(director: Director, edit tx: Tx, id: Int, new: Named) {
  office = access.take_director_turn(edit tx, director)
  tx.must_change("update {office.rooms()} set name = {new.name} where id = {id}")
}
