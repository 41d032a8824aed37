// One person's whole record, judged from its first line to its last. The tests compare the service
// with this, so it calls none of the service's rules.
import json
import server/scenarios { Reply }
import ./center

pub type Deed =
  | arrival(room_id: Int)
  | move(room_id: Int)
  | break_start
  | break_end(room_id: Int)
  | departure
  | pickup(guardian_id: Int)
  | unauthorized_exit

pub data Line { at: Moment, deed: Deed, id: Int = 0 }

pub fn Deed.room_id(self) -> Int? {
  if self is :arrival(id) | :move(id) | :break_end(id) { id } else { none }
}

pub fn Deed.action(self) -> Str {
  match self {
    :arrival(_) => "arrival"
    :move(_) => "move"
    :break_start => "break_start"
    :break_end(_) => "break_end"
    :departure => "departure"
    :pickup(_) => "pickup"
    :unauthorized_exit => "unauthorized_exit"
  }
}

// What's sent to take this step at the desk.
pub fn Deed.body(self) -> Text {
  if self is :pickup(guardian_id) {
    return json.object().put("guardian_id", guardian_id).finish()
  }

  @room_id().map(id => center.to_room(id)) else ""
}

// Someone who has never come is taken to have departed.
pub fn may_follow(is_child: Bool, last: Deed, next: Deed) -> Bool {
  if last is :departure | :pickup(_) | :unauthorized_exit { return next is :arrival(_) }
  if last is :break_start { return next is :break_end(_) | :departure }
  if next is :move(room_id) { return last.room_id() != room_id }
  if is_child { next is :pickup(_) | :unauthorized_exit } else { next is :break_start | :departure }
}

// The code of the first thing that's wrong with the record, if anything is.
pub fn fault(is_child: Bool, lines: [Line]) -> Text? {
  var last = Line { at: Moment.epoch(), deed: :departure }
  for line in lines.sorted_by(each => each.at) {
    if line.at == last.at { return "same_moment" }
    if not may_follow(is_child, last.deed, line.deed) { return "out_of_place" }
    last = line
  }

  none
}

data Sent is json.Json { at: Moment, action: Text, room_id: Int?, guardian_id: Int? }

fn Line.sent(self) -> Sent {
  guardian_id = if @deed is :pickup(id) { some(id) } else { none }
  Sent { at: @at, action: @deed.action(), room_id: @deed.room_id(), guardian_id }
}

// Sends a correction, and if it's taken, makes the same change to `lines`.
pub fn correct(whose: Str, edit lines: List<Line>, void: [Line], add: [Line]) -> Reply {
  ids = void.map(line => line.id)
  body = json.object()
    .put("reason", "A slip")
    .put("void", ids)
    .put("add", add.map(line => line.sent()))
    .finish()
  reply = center.director().post("{whose}/corrections", body)
  if reply.status() == 201 {
    lines.retain(line => not ids.has(line.id))
    for i, line in add {
      lines.push(Line { ..line, id: reply.int_at("added.{i}.id") })
    }

    lines.sort_by(line => line.at)
  }

  reply
}
