// Adults who went home without signing out.
import keys
import server/scenarios { move_clock }
import ./center {
  OpenCenter, add_child, director, history, ids_in, outcome, send, with_empty_center,
}
import ./deeds { entry, must_correct }
import ./times { at, moment }

with scenarios
with Keys, keys.KeyChecks = center.fake_keys()

test "a forgotten sign-out covers no room the next day" {
  with_empty_center(open => {
    (ann, ada) = (open.ann, "/children/{add_child("Ada", center.yearling)}")
    arrived_at = ann.step("arrival", open.ducks).json_at("at")
    move_clock(23h)
    expect outcome(send("{ada}/arrival", open.ducks)) == "short_of_adults"

    ducks = director().get("/rooms/{open.ducks}")
    expect ducks.json_at("adults") == "[]" and ducks.int_at("ratio.adult_count") == 0
    expect ducks.json_at("overdue") == "[\{\"id\":2,\"name\":\"Ann\",\"arrived_at\":{arrived_at}}]"
    expect outcome(ann.step("arrival", open.ducks)) == "shift_over"
    expect outcome(ann.step("move", open.bears)) == "shift_over"
    expect outcome(ann.step("break_start")) == "shift_over"
    expect ann.step("break_start").text_at("error")
      == "Adult 2 arrived 14 or more hours ago, and has to sign out and in again."
    expect director().get("/staff/{ann.id}/entries").int_at("items.size") == 1

    expect outcome(ann.step("departure")) == "201"
    expect outcome(ann.step("arrival", open.ducks)) == "201"
    expect outcome(send("{ada}/arrival", open.ducks)) == "201"
    expect director().get("/rooms/{open.ducks}").json_at("overdue") == "[]"
  })
}

// Ann and Ada came to the Ducks' room yesterday, and neither was signed out.
fn leave_overnight(open: OpenCenter) {
  ada = add_child("Ada", center.yearling)
  move_clock(27h)
  must_correct("/staff/{open.ann.id}", add: [
    entry(at("07:00", day: 1), :arrival(open.ducks)),
    entry(at("12:00", day: 1), :break_start),
    entry(at("12:30", day: 1), :break_end(open.ducks)),
  ])
  must_correct("/children/{ada}", add: [entry(at("08:00", day: 1), :arrival(open.ducks))])
}

test "an adult stops counting exactly 14 hours after arriving, and may leave the room that's short" {
  with_empty_center(open => {
    leave_overnight(open)
    before = history(open.ducks, at("21:00", day: 1) - 1s)
    expect ids_in(before, "adults") == [open.ann.id] and before.json_at("overdue") == "[]"
    expect before.text_at("ratio.status") == "covered"

    after = history(open.ducks, at("21:00", day: 1))
    expect after.json_at("adults") == "[]" and ids_in(after, "overdue") == [open.ann.id]
    expect after.text_at("ratio.status") == "short" and ids_in(after, "children") == [1]

    expect director().get("/shortages").int_at("shortages.0.room_id") == open.ducks
    expect outcome(open.ann.step("departure")) == "201"
  })
}

test "a correction that adds a departure and an arrival starts the 14 hours again" {
  with_empty_center(open => {
    leave_overnight(open)
    must_correct("/staff/{open.ann.id}", add: [
      entry(at("19:00", day: 1), :departure),
      entry(at("19:01", day: 1), :arrival(open.ducks)),
    ])
    then = history(open.ducks, at("21:00", day: 1))
    expect ids_in(then, "adults") == [open.ann.id] and then.text_at("ratio.status") == "covered"
  })
}

test "an overdue adult makes up no colleague's numbers, and can't join a group move" {
  with_empty_center(open => {
    _ = open.ann.step("arrival", open.ducks)
    move_clock(14h)
    expect outcome(open.bo.step("arrival", open.ducks)) == "201"
    for _ in 0..4 { _ = open.admit(center.yearling, open.ducks) }
    fifth = add_child("Kid", center.yearling)
    expect outcome(send("/children/{fifth}/arrival", open.ducks)) == "short_of_adults"
    expect outcome(open.bo.step("break_start")) == "short_of_adults"

    expect outcome(center.add_teacher("Cy").step("arrival", open.bears)) == "201"
    moves = `{"children":[{"id":1,"room_id":2}],"staff":[{"id":2,"room_id":2}]}`
    expect outcome(director().post("/moves", moves)) == "shift_over"
    ducks = director().get("/rooms/{open.ducks}")
    expect ids_in(ducks, "children") == [1, 2, 3, 4] and ids_in(ducks, "overdue") == [open.ann.id]
  })
}

test "an adult who becomes overdue on a break can only depart" {
  with_empty_center(open => {
    _ = open.ann.step("arrival", open.ducks)
    move_clock(13h)
    expect outcome(open.ann.step("break_start")) == "201"
    move_clock(2h)
    expect outcome(open.ann.step("break_end", open.ducks)) == "shift_over"
    for room_id in [open.ducks, open.bears] {
      room = director().get("/rooms/{room_id}")
      expect room.json_at("adults") == "[]" and room.json_at("overdue") == "[]"
    }

    expect outcome(open.ann.step("departure")) == "201"
  })
}

test "the 14 hours are elapsed time, on the nights when the clocks change too" {
  (evening, morning) = each(
    ("2026-03-07T20:00:00-06:00", "2026-03-08T11:00:00-05:00"),
    ("2026-10-31T20:00:00-05:00", "2026-11-01T09:00:00-06:00"),
  )
  (arrived_at, ends_at) = (moment(evening), moment(morning))
  with_empty_center(open => {
    must_correct("/staff/{open.ann.id}", add: [entry(arrived_at, :arrival(open.ducks))])
    expect ids_in(history(open.ducks, ends_at - 1us), "adults") == [open.ann.id]
    expect ids_in(history(open.ducks, ends_at), "overdue") == [open.ann.id]
  })
}

test "setting the clock back doesn't make an adult count again once a later write is saved" {
  with_empty_center(open => {
    _ = open.ann.step("arrival", open.ducks)
    move_clock(15h)
    ada = add_child("Ada", center.yearling)
    move_clock(0s - 2h)
    expect outcome(send("/children/{ada}/arrival", open.ducks)) == "short_of_adults"
    expect ids_in(director().get("/rooms/{open.ducks}"), "overdue") == [open.ann.id]
  })
}
