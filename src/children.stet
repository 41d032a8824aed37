// The routes that enroll and list children.
import error
import json { Json }
import sql { Row }
import time { Date }
import server/db { Page, Tx }
import server/http { Created }
import server/row
import server/verbs { Verbs }
import ./access { AnyStaff, Director }
import ./birth_dates
import ./forms { Added, Name, Named, Paging }

pub fn add_routes(edit router: access.Router) {
  router.read("GET /children", list_children)
  router.change("POST /children", enroll)
  router.change("PATCH /children/:id", rename_child)
}

pub data Child is Json, Row { id: Int, name: Text, born_on: Date }

pub fn find(edit tx: Tx, id: Int) -> Child {
  tx.find<Child>(access.children(), id) else fail error.not_found("There's no child {id}.")
}

fn list_children(_: AnyStaff, paging: Paging) -> Page<Child> {
  db.page<Child>(access.children(), "id", paging.page())
}

data NewChild is Json { name: Name, born_on: Date }

fn enroll(director: Director, edit tx: Tx, new: NewChild) -> Created<Added> {
  office = access.take_director_turn(edit tx, director)
  birth_dates.check_new(new.born_on, office.turn.now)
  Created(
    row.required(
      tx.execute_one<Added>(
        "insert into {office.children()} (name, born_on) values ({new.name}, {new.born_on}) returning id"
      )
    )
  )
}

fn rename_child(director: Director, edit tx: Tx, id: Int, new: Named) {
  office = access.take_director_turn(edit tx, director)
  tx.must_change("update {office.children()} set name = {new.name} where id = {id}")
}
