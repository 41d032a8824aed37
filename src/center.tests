// Helpers for the tests that run the real server beside an empty database, on a simulated network
// and clock. src/times.tests says when that clock starts.
import json
import keys { FakeKeys }
import sql
import server/db
import server/scenarios { Reply, TestClient, as_user, move_clock }
import server/test_db
import ./database
import ./main
import ./times

const director_token: Str = "the director's token for tests"

// The test database accepts any client, so its password is empty.
pub fn fake_keys() -> FakeKeys {
  FakeKeys.with_keys([("DATABASE_URL", "".bytes), ("DIRECTOR_TOKEN", director_token.bytes)])
}

pub fn with_server(scene: fn()) {
  test_db.run(main.main, database.Migrations.steps, settings: ["TIME_ZONE=America/Chicago"], scene)
}

pub fn with_token(name: Str, token: Str) -> TestClient {
  as_user(name).with_header("authorization", "Bearer {token}")
}

pub fn director() -> TestClient { with_token("director", director_token) }

pub fn under(key: Str, client: TestClient = director()) -> TestClient {
  client.with_header("idempotency-key", key)
}

pub data Teacher { id: Int, client: TestClient }

pub fn Teacher.under(self, key: Str) -> Teacher { Teacher { id: @id, client: under(key, @client) } }

// Replaces someone's token, and signs in with the new one.
pub fn with_new_token(name: Str, staff_id: Int) -> TestClient {
  with_token(name, director().post("/staff/{staff_id}/token", "").text_at("token"))
}

pub fn add_teacher(name: Str) -> Teacher {
  body = json.object().put("name", name).put("role", "teacher").finish()
  id = director().post("/staff", body).int_at("id")
  Teacher { id, client: with_new_token(name, id) }
}

// Each pair is an age in months, and the most children for one adult.
pub fn set_ratios(bands: [(Int, Int)]) -> Reply {
  rows =
    bands.map(((months, limit)) => "\{\"from_months\":{months},\"children_per_adult\":{limit}}")
  director().put("/ratios", "\{\"bands\":[{rows.join(",")}]}")
}

pub fn add_room(name: Str) -> Int {
  director().post("/rooms", json.object().put("name", name).finish()).int_at("id")
}

pub fn enroll(name: Str, born_on: Str) -> Reply {
  director().post("/children", json.object().put("name", name).put("born_on", born_on).finish())
}

pub fn add_child(name: Str, born_on: Str) -> Int { enroll(name, born_on).int_at("id") }

pub fn set_birth_date(child_id: Int, born_on: Str, by: TestClient = director()) -> Reply {
  body = json.object().put("reason", "Typo").put("born_on", born_on).finish()
  by.post("/children/{child_id}/birth_date", body)
}

pub fn add_guardian(name: Str, child_id: Int) -> Int {
  id = director().post("/guardians", json.object().put("name", name).finish()).int_at("id")
  expect director().put("/children/{child_id}/guardians/{id}", "").status() == 204
  id
}

// Birth dates of children who are 6, 12 and 24 months old when a test begins.
pub const baby: Str = "2026-09-01"
pub const yearling: Str = "2026-03-01"
pub const toddler: Str = "2025-03-01"

pub data OpenCenter { ducks: Int, bears: Int, ann: Teacher, bo: Teacher }

fn empty_center(bands: [(Int, Int)]) -> OpenCenter {
  expect set_ratios(bands).status() == 200
  (ducks, bears) = (add_room("Ducks"), add_room("Bears"))
  OpenCenter { ducks, bears, ann: add_teacher("Ann"), bo: add_teacher("Bo") }
}

// Ann is in the Ducks' room and Bo is in the Bears'. By default, one adult may have 2 children if
// one of them is under a year old, and otherwise 3.
pub fn open_center(bands: [(Int, Int)] = [(0, 2), (12, 3)]) -> OpenCenter {
  open = empty_center(bands)
  expect open.ann.step("arrival", open.ducks).status() == 201
  expect open.bo.step("arrival", open.bears).status() == 201
  open
}

pub fn with_open_center(scene: fn(OpenCenter)) { with_server(() => scene(open_center())) }

// Nobody has arrived yet, and one adult may have 4 children of any age.
pub fn with_empty_center(scene: fn(OpenCenter)) { with_server(() => scene(empty_center([(0, 4)]))) }

// It's 08:00 on that day of March, and one adult may have 4 children of any age. Ada, who is child
// 1, is in Ducks with Ann, and Bo is alone in Bears. Mae is guardian 1 and is authorized for Ada,
// and Ned is guardian 2 and isn't.
pub fn with_ada(day: Int = 2, scene: fn(OpenCenter)) {
  with_server(() => {
    it_is(times.at("08:00", day))
    open = open_center([(0, 4)])
    _ = add_guardian("Mae", open.admit("2026-06-01", open.ducks, "Ada"))
    _ = director().post("/guardians", `{"name":"Ned"}`)
    scene(open)
  })
}

pub const ned_for_ada: Str = "/children/1/guardians/2"

// Enrolls a child, and has Ann sign them in.
pub fn OpenCenter.admit(self, born_on: Str, room_id: Int, name: Str = "Kid") -> Int {
  id = add_child(name, born_on)
  expect @ann.client.post("/children/{id}/arrival", to_room(room_id)).status() == 201
  id
}

pub fn Teacher.release(self, child_id: Int, guardian_id: Int) -> Reply {
  @client.post(
    "/children/{child_id}/pickup",
    json.object().put("guardian_id", guardian_id).finish(),
  )
}

pub fn to_room(room_id: Int) -> Text { json.object().put("room_id", room_id).finish() }

pub fn Teacher.step(self, action: Str, room_id: Int? = none) -> Reply {
  @client.post("/staff/{@id}/{action}", room_id.map(id => to_room(id)) else "")
}

// Has the director record an arrival or a move.
pub fn send(path: Str, room_id: Int) -> Reply { director().post(path, to_room(room_id)) }

// Signs each adult who is overdue in the room out, and in again.
pub fn begin_new_shifts(room_id: Int) {
  for id in ids_in(director().get("/rooms/{room_id}"), "overdue") {
    expect director().post("/staff/{id}/departure", "").status() == 201
    expect send("/staff/{id}/arrival", room_id).status() == 201
  }
}

// The code of a refusal that has this status, or else the reply's status.
pub fn outcome(reply: Reply, refusal: Int = 409) -> Text {
  if reply.status() == refusal { reply.text_at("code") } else { "{reply.status()}" }
}

pub fn moment_of(reply: Reply, field: Str = "at") -> Moment { times.moment(reply.text_at(field)) }

pub fn history(room_id: Int, at: Moment) -> Reply {
  director().get("/rooms/{room_id}/history?at={at}")
}

pub fn ids_in(reply: Reply, list: Str) -> List<Int> {
  List.filled_by(reply.int_at("{list}.size"), i => reply.int_at("{list}.{i}.id"))
}

pub fn it_is(now: Moment) { move_clock(now - Clock.now()) }

pub fn behind_the_routes(statement: sql.Statement) {
  with db.Pool = db.new_pool(), db.Db = test_db.of_scene() { _ = db.execute(statement) }
}

// A request takes a little time, so this leaves the clock just behind a turn that it makes up.
pub fn next_turn_is_at(when: Moment) {
  it_is(when - 10s)
  last = when - 1us
  behind_the_routes("update desk set last_turn_at = {last} where last_turn_at <> {last}")
}
