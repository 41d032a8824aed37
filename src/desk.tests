import keys
import tasks
import server/scenarios { wait }
import ./center { add_child, director, outcome, send, with_open_center }

with scenarios
with Keys, keys.KeyChecks = center.fake_keys()

test "a break that would leave the room short is refused with the reason" {
  with_open_center(open => {
    (ann, bo) = (open.ann, open.bo)
    _ = open.admit(center.baby, open.ducks)
    expect ann.step("break_start").text_at("error")
      == "Room 1 would be short of adults, with 0 of the 1 needed (children: 1, youngest in months: 6, ratio: 1 to 2)."
    expect outcome(ann.step("departure")) == "short_of_adults"
    expect outcome(ann.step("move", open.bears)) == "short_of_adults"

    expect outcome(bo.step("move", open.ducks)) == "201"
    expect outcome(ann.step("break_start")) == "201"
    expect outcome(bo.step("break_start")) == "short_of_adults"
    expect outcome(ann.step("break_end", open.ducks)) == "201"
    expect outcome(bo.step("departure")) == "201"
  })
}

test "a child can't arrive at a full room, and a baby can't move where it would tighten the ratio" {
  with_open_center(open => {
    for _ in 0..3 { _ = open.admit(center.toddler, open.ducks) }
    baby = open.admit(center.baby, open.bears)
    expect outcome(send("/children/{baby}/move", open.ducks)) == "short_of_adults"

    late = add_child("Late", center.toddler)
    expect outcome(send("/children/{late}/arrival", open.ducks)) == "short_of_adults"
    expect outcome(send("/children/{late}/arrival", open.bears)) == "201"
  })
}

test "a child who is younger than every band can't arrive" {
  with_open_center(open => {
    _ = center.set_ratios([(7, 4)])
    baby = add_child("Ada", center.baby)
    expect outcome(send("/children/{baby}/arrival", open.ducks)) == "no_ratio"
  })
}

test "a child grows older at the center's midnight, and not at UTC's" {
  with_open_center(open => {
    for _ in 0..2 { _ = open.admit(center.toddler, open.ducks) }
    turning_one = add_child("Ada", "2026-03-02")
    wait(20h)
    expect outcome(send("/children/{turning_one}/arrival", open.ducks)) == "short_of_adults"
    wait(1h)
    expect outcome(send("/children/{turning_one}/arrival", open.ducks)) == "201"
  })
}

test "a teacher records no other adult's steps, and unknown ids get 404" {
  with_open_center(open => {
    expect outcome(open.ann.client.post("/staff/{open.bo.id}/break_start", "")) == "403"
    expect director().post("/staff/{open.bo.id}/break_start", "").int_at("recorded_by") == 1
    expect outcome(send("/children/99/arrival", open.ducks)) == "404"
    expect outcome(send("/staff/99/arrival", open.ducks)) == "404"
    expect outcome(open.ann.step("move", 99)) == "404"
  })
}

test "of two breaks that would each be fine alone, only one is taken" {
  with_open_center(open => {
    _ = open.bo.step("move", open.ducks)
    _ = open.admit(center.baby, open.ducks)
    teachers = [open.ann, open.bo]
    outcomes = tasks.map_index(2, i => outcome(teachers[i].step("break_start")))
    expect outcomes.sorted() == ["201", "short_of_adults"]
  })
}

test "of an arrival and the only adult's break, only one is taken" {
  with_open_center(open => {
    ada = add_child("Ada", center.baby)
    outcomes = tasks.map_index(
      2,
      i => outcome(
        if i == 0 {
          send("/children/{ada}/arrival", open.ducks)
        } else {
          open.ann.step("break_start")
        }
      ),
    )
    expect outcomes.sorted() == ["201", "short_of_adults"]
  })
}

test "a child who is signed in to two rooms at once ends up in one" {
  with_open_center(open => {
    (ada, both) = (add_child("Ada", center.baby), [open.ducks, open.bears])
    outcomes = tasks.map_index(2, i => outcome(send("/children/{ada}/arrival", both[i])))
    expect outcomes.sorted() == ["201", "out_of_place"]
  })
}
