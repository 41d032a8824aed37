// What people do, and how a test tells the service of it: at the desk, or afterward by a
// correction.
import json
import server/scenarios { Reply, TestClient }
import ./center

pub type Deed =
  | arrival(room_id: Int)
  | move(room_id: Int)
  | break_start
  | break_end(room_id: Int)
  | departure
  | pickup(guardian_id: Int)
  | unauthorized_exit

pub fn Deed.room_id(self) -> Int? {
  if self is :arrival(id) | :move(id) | :break_end(id) { id } else { none }
}

pub fn Deed.action(self) -> Str {
  match self {
    :arrival(_) => "arrival"
    :move(_) => "move"
    :break_start => "break_start"
    :break_end(_) => "break_end"
    :departure => "departure"
    :pickup(_) => "pickup"
    :unauthorized_exit => "unauthorized_exit"
  }
}

// What's sent to take this step at the desk.
pub fn Deed.body(self) -> Text {
  if self is :pickup(guardian_id) {
    return json.object().put("guardian_id", guardian_id).finish()
  }

  @room_id().map(id => center.to_room(id)) else ""
}

// An entry for a correction to add.
pub data Sent is json.Json { at: Moment, action: Text, room_id: Int?, guardian_id: Int? }

pub fn entry(at: Moment, deed: Deed) -> Sent {
  guardian_id = if deed is :pickup(id) { some(id) } else { none }
  Sent { at, action: deed.action(), room_id: deed.room_id(), guardian_id }
}

// `whose` is a person's path, such as /children/1. `void` has ids of entries, which are numbered
// from 1 in the order in which they're made.
pub fn send_correction(
  whose: Str,
  void: [Int] = [],
  add: [Sent] = [],
  by: TestClient = center.director(),
) -> Reply {
  body = json.object().put("reason", "A slip").put("void", void).put("add", add).finish()
  by.post("{whose}/corrections", body)
}

pub fn must_correct(whose: Str, void: [Int] = [], add: [Sent] = []) {
  expect center.outcome(send_correction(whose, void, add)) == "201"
}
