// The routes for teachers and directors, and their tokens.
import error
import json { Json }
import sql { Row }
import server/auth
import server/db { Page, Tx }
import server/http { Created }
import server/row
import server/verbs { Verbs }
import ./access { AnyStaff, Director, Role }
import ./forms { Added, Name, Named, Paging }
import ./writes

pub fn add_routes(edit router: access.Router) {
  router.read("GET /me", show_me)
  router.read("GET /staff", list_staff)
  router.change("POST /staff", add_member)
  router.change("PATCH /staff/:id", rename_member)

  // A token is never stored, so a retry can't be sent the same one. It gets a new one.
  router.change("POST /staff/:id/token", replace_token, key: :ignored)
  router.change("DELETE /staff/:id/token", revoke_token)
}

data Member is Json, Row { id: Int, name: Text, role: Role }

fn show_me(caller: AnyStaff) -> Member {
  error.found(db.find<Member>(access.staff(), caller.id.staff_id))
}

fn list_staff(_: AnyStaff, paging: Paging) -> Page<Member> {
  db.page<Member>(access.staff(), "id", paging.page())
}

data NewMember is Json { name: Name, role: Role }

fn add_member(director: Director, edit tx: Tx, new: NewMember) -> Created<Added> {
  office = access.take_director_turn(edit tx, director)
  Created(
    row.required(
      tx.execute_one<Added>(
        "insert into {office.staff()} (name, role) values ({new.name}, {new.role}) returning id"
      )
    )
  )
}

fn rename_member(director: Director, edit tx: Tx, id: Int, new: Named) {
  office = access.take_director_turn(edit tx, director)
  tx.must_change("update {office.staff()} set name = {new.name} where id = {id}")
}

fn replace_token(director: Director, edit tx: Tx, id: Int, body: http.Body) -> http.Response {
  writes.must_be_empty(body)
  token = auth.new_token()
  set_token(edit tx, director, id, token.hash)
  http.json_with_token(201, "token", token)
}

fn revoke_token(director: Director, edit tx: Tx, id: Int, body: http.Body) {
  writes.must_be_empty(body)
  set_token(edit tx, director, id, none)
}

fn set_token(edit tx: Tx, director: Director, id: Int, hash: [u8; 32]?) {
  office = access.take_director_turn(edit tx, director)
  if id == access.first_director_id {
    fail error.conflict("This director's token is a setting of the server.", code: "fixed_token")
  }

  tx.must_change("""
    update {office.staff()} set token_hash = {hash}, token_version = token_version + 1
    where id = {id}
    """)
}
