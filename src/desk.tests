import keys
import tasks
import server/scenarios { move_clock, wait }
import server/test_db
import ./center { add_child, add_guardian, director, outcome, send, with_open_center }

with scenarios
with Keys, keys.KeyChecks = center.fake_keys()

test "a break that would leave the room short is refused with the reason" {
  with_open_center(open => {
    (ann, bo) = (open.ann, open.bo)
    _ = open.admit(center.baby, open.ducks)
    expect ann.step("break_start").text_at("error")
      == "Room 1 would be short of adults, with 0 of the 1 needed (children: 1, youngest in months: 6, ratio: 1 to 2)."
    expect outcome(ann.step("departure")) == "short_of_adults"
    expect outcome(ann.step("move", open.bears)) == "short_of_adults"

    expect outcome(bo.step("move", open.ducks)) == "201"
    expect outcome(ann.step("break_start")) == "201"
    expect outcome(bo.step("break_start")) == "short_of_adults"
    expect outcome(ann.step("break_end", open.ducks)) == "201"
    expect outcome(bo.step("departure")) == "201"
  })
}

test "a child can't arrive at a full room, and a baby can't move where it would tighten the ratio" {
  with_open_center(open => {
    for _ in 0..3 { _ = open.admit(center.toddler, open.ducks) }
    baby = open.admit(center.baby, open.bears)
    expect outcome(send("/children/{baby}/move", open.ducks)) == "short_of_adults"

    late = add_child("Late", center.toddler)
    expect outcome(send("/children/{late}/arrival", open.ducks)) == "short_of_adults"
    expect outcome(send("/children/{late}/arrival", open.bears)) == "201"
  })
}

test "a child who is younger than every band can't arrive" {
  with_open_center(open => {
    _ = center.set_ratios([(7, 4)])
    baby = add_child("Ada", center.baby)
    expect outcome(send("/children/{baby}/arrival", open.ducks)) == "no_ratio"
  })
}

test "a child grows older at the center's midnight, and not at UTC's" {
  with_open_center(open => {
    for _ in 0..2 { _ = open.admit(center.toddler, open.ducks) }
    turning_one = add_child("Ada", "2026-03-02")
    wait(20h)
    center.begin_new_shifts(open.ducks)
    expect outcome(send("/children/{turning_one}/arrival", open.ducks)) == "short_of_adults"
    wait(1h)
    expect outcome(send("/children/{turning_one}/arrival", open.ducks)) == "201"
  })
}

test "a teacher records no other adult's steps, and unknown ids get 404" {
  with_open_center(open => {
    expect outcome(open.ann.client.post("/staff/{open.bo.id}/break_start", "")) == "403"
    expect director().post("/staff/{open.bo.id}/break_start", "").int_at("recorded_by") == 1
    expect outcome(send("/children/99/arrival", open.ducks)) == "404"
    expect outcome(send("/staff/99/arrival", open.ducks)) == "404"
    expect outcome(open.ann.step("move", 99)) == "404"
  })
}

test "of two breaks that would each be fine alone, only one is taken" {
  with_open_center(open => {
    _ = open.bo.step("move", open.ducks)
    _ = open.admit(center.baby, open.ducks)
    teachers = [open.ann, open.bo]
    outcomes = tasks.map_index(2, i => outcome(teachers[i].step("break_start")))
    expect outcomes.sorted() == ["201", "short_of_adults"]
  })
}

test "of an arrival and the only adult's break, only one is taken" {
  with_open_center(open => {
    ada = add_child("Ada", center.baby)
    outcomes = tasks.map_index(
      2,
      i => outcome(
        if i == 0 {
          send("/children/{ada}/arrival", open.ducks)
        } else {
          open.ann.step("break_start")
        }
      ),
    )
    expect outcomes.sorted() == ["201", "short_of_adults"]
  })
}

test "a child who is signed in to two rooms at once ends up in one" {
  with_open_center(open => {
    (ada, both) = (add_child("Ada", center.baby), [open.ducks, open.bears])
    outcomes = tasks.map_index(2, i => outcome(send("/children/{ada}/arrival", both[i])))
    expect outcomes.sorted() == ["201", "out_of_place"]
  })
}

test "a child is released only to a guardian who is authorized for that child now" {
  with_open_center(open => {
    (ada, cy) = (open.admit(center.baby, open.ducks), open.admit(center.baby, open.ducks))
    (mae, former, neighbor) =
      (add_guardian("Mae", ada), add_guardian("Lee", ada), add_guardian("Sam", cy))
    expect director().delete("/children/{ada}/guardians/{former}").status() == 204
    for stranger in [former, neighbor, 99] {
      expect outcome(open.ann.release(ada, stranger)) == "not_authorized"
    }

    expect open.ann.release(ada, mae).int_at("guardian_id") == mae
    expect outcome(open.ann.release(ada, mae)) == "out_of_place"
    expect outcome(open.ann.release(cy, neighbor)) == "201"
    expect outcome(open.ann.step("departure")) == "201"
  })
}

test "a pickup that races its revocation is either refused or comes first" {
  pickup_is_sent = each(0, 1)
  with_open_center(open => {
    ada = open.admit(center.baby, open.ducks)
    mae = add_guardian("Mae", ada)
    outcomes = tasks.map_index(2, i => {
      if i == pickup_is_sent { return outcome(open.ann.release(ada, mae)) }
      outcome(director().delete("/children/{ada}/guardians/{mae}"))
    })

    in_time =
      test_db.rows("select 1 from entry join permit using (guardian_id) where at < revoked_at")
    expect outcomes.sorted()
      == if in_time.is_empty() { ["204", "not_authorized"] } else { ["201", "204"] }
  })
}

// This runs many times, with a different crash, lost reply or outage each time.
test "whatever fails, a pickup that's sent again is saved once" {
  set_time_limit(5m)
  with_open_center(open => {
    ada = open.admit(center.baby, open.ducks)
    mae = add_guardian("Mae", ada)
    ann = open.ann.under("k")
    _ = simulate(() => ann.release(ada, mae))
    expect outcome(ann.release(ada, mae)) == "201"
    expect test_db.rows("select 1 from entry where action = 'pickup'").size == 1
  })
}

test "a teacher moves with her class, and either all of them go or none does" {
  with_open_center(open => {
    for room_id in [open.ducks, open.ducks, open.bears] { _ = open.admit(center.baby, room_id) }
    ann = open.ann.client
    expect outcome(
      ann.post("/moves", `{"children":[{"id":1,"room_id":2}],"staff":[{"id":2,"room_id":2}]}`)
    ) == "short_of_adults"
    expect test_db.rows("select 1 from entry where action = 'move'").is_empty()

    everyone =
      `{"children":[{"id":1,"room_id":2},{"id":2,"room_id":2}],"staff":[{"id":2,"room_id":2}]}`
    expect ann.post("/moves", everyone).int_at("entries.size") == 3
  })
}

test "the director swaps two teachers, neither of whom could leave first" {
  with_open_center(open => {
    for room_id in [open.ducks, open.bears] { _ = open.admit(center.baby, room_id) }
    trade = `{"staff":[{"id":2,"room_id":2},{"id":3,"room_id":1}]}`
    expect outcome(open.ann.client.post("/moves", trade)) == "403"
    expect outcome(director().post("/moves", trade)) == "201"
  })
}

test "one request can't send a person to two rooms" {
  with_open_center(_ => {
    twice = `{"staff":[{"id":2,"room_id":1},{"id":2,"room_id":2}]}`
    expect director().post("/moves", twice).text_at("error") == "Someone is named twice."
    expect outcome(director().post("/moves", `{}`)) == "400"
  })
}

test "steps keep their order when the clock is set back" {
  with_open_center(open => {
    ada = open.admit(center.baby, open.ducks)
    move_clock(0s - 2h)
    expect outcome(open.ann.step("break_start")) == "short_of_adults"
    expect outcome(send("/children/{ada}/move", open.bears)) == "201"
    expect director().get("/rooms/{open.bears}").int_at("children.size") == 1
    expect outcome(open.ann.step("break_start")) == "201"
  })
}

test "a refusal names the room that would be short, with the numbers that it would have" {
  with_open_center(open => {
    _ = center.set_ratios([(0, 2), (12, 7)])
    hall = center.add_room("Hall")
    _ = send("/staff/1/arrival", hall)
    _ = open.bo.step("move", hall)
    for _ in 0..8 { _ = open.admit(center.toddler, hall) }
    baby = open.admit(center.baby, open.ducks)

    // The first of these moves is fine, and so is the room that the baby leaves.
    moves = [Move { id: 1, room_id: open.ducks }, Move { id: baby, room_id: hall }]
    refusal = director().post("/moves", json.encode(Moves { children: moves }))
    expect refusal.text_at("error")
      == "Room 3 would be short of adults, with 2 of the 4 needed (children: 8, youngest in months: 6, ratio: 1 to 2)."

    _ = center.set_ratios([(7, 7)])
    expect send("/children/1/move", open.ducks).text_at("error")
      == "The ratio table has no band for the youngest child in room 1 (age in months: 6)."
  })
}

test "a step that can't be taken is refused with where the person is" {
  with_open_center(open => {
    ada = add_child("Ada", center.baby)
    _ = open.ann.step("break_start")
    expect send("/children/{ada}/move", open.ducks).text_at("error")
      == "That can't be done while child 1 is away."
    expect open.ann.step("arrival", open.ducks).text_at("error")
      == "That can't be done while adult 2 is on a break."
    expect open.bo.step("break_end", open.ducks).text_at("error")
      == "That can't be done while adult 3 is in room 2."
  })
}
