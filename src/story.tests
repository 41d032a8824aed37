// One person's whole record, judged from its first line to its last. The tests compare the service
// with this, so it calls none of the service's rules.
import server/scenarios { Reply }
import ./deeds { Deed }

pub data Line { at: Moment, deed: Deed, id: Int = 0 }

// Someone who has never come is taken to have departed.
pub fn may_follow(is_child: Bool, last: Deed, next: Deed) -> Bool {
  if last is :departure | :pickup(_) | :unauthorized_exit { return next is :arrival(_) }
  if last is :break_start { return next is :break_end(_) | :departure }
  if next is :move(room_id) { return last.room_id() != room_id }
  if is_child { next is :pickup(_) | :unauthorized_exit } else { next is :break_start | :departure }
}

// The code of the first thing that's wrong with the record, if anything is.
pub fn fault(is_child: Bool, lines: [Line]) -> Text? {
  var last = Line { at: Moment.epoch(), deed: :departure }
  for line in lines.sorted_by(each => each.at) {
    if line.at == last.at { return "same_moment" }
    if not may_follow(is_child, last.deed, line.deed) { return "out_of_place" }
    last = line
  }

  none
}

// For a test that follows a record through several corrections. This sends one, and if it's taken,
// makes the same change to `lines`.
pub fn correct(whose: Str, edit lines: List<Line>, void: [Line], add: [Line]) -> Reply {
  ids = void.map(line => line.id)
  reply = deeds.send_correction(whose, ids, add.map(line => deeds.entry(line.at, line.deed)))
  if reply.status() == 201 {
    lines.retain(line => not ids.has(line.id))
    for i, line in add {
      lines.push(Line { ..line, id: reply.int_at("added.{i}.id") })
    }

    lines.sort_by(line => line.at)
  }

  reply
}
