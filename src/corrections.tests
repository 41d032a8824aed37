import keys
import time
import server/scenarios { Reply, wait }
import ./center { add_guardian, director, outcome, send, with_open_center }

with scenarios
with Keys, keys.KeyChecks = center.fake_keys()

// In each test, entries 1 and 2 are the teachers' arrivals.
fn amend(whose: Str, void: List<Int>, add: [Text] = []) -> Reply {
  body = "\{\"reason\":\"A slip\",\"void\":{json.encode(void)},\"add\":[{add.join(",")}]}"
  director().post("{whose}/corrections", body)
}

fn entry(clock: Str, action: Action, room_id: Int? = none, guardian_id: Int? = none) -> Text {
  at = time.parse("2027-03-01T{clock}:00Z") else panic("it's a time")
  json.encode(NewEntry { at, action, room_id, guardian_id })
}

fn children_in(room_id: Int, clock: Str) -> Int {
  director().get("/rooms/{room_id}/history?at=2027-03-01T{clock}:00Z").int_at("children.size")
}

test "an arrival in the wrong room is replaced, and the history follows" {
  with_open_center(open => {
    ada = open.admit(center.baby, open.ducks)
    wait(1h)
    expect outcome(amend("/children/{ada}", [3], [entry("09:10", :arrival, open.bears)])) == "201"
    expect children_in(open.ducks, "09:05") == 0 and children_in(open.ducks, "09:30") == 0
    expect children_in(open.bears, "09:05") == 0 and children_in(open.bears, "09:30") == 1
    expect director().get("/corrections").text_at("items.0.reason") == "A slip"

    expect outcome(send("/children/{ada}/move", open.ducks)) == "201"
    expect outcome(amend("/children/{ada}", [3])) == "no_such_entry"
  })
}

test "a correction can't put someone in two rooms, or leave a step with nothing before it" {
  with_open_center(open => {
    ada = "/children/{open.admit(center.baby, open.ducks)}"
    wait(1h)
    _ = send("{ada}/move", open.bears)
    for clock in ["08:00", "09:30"] {
      expect outcome(amend(ada, [], [entry(clock, :arrival, open.bears)])) == "out_of_place"
    }

    at_once = [entry("09:30", :arrival, open.bears), entry("09:30", :move, open.ducks)]
    expect outcome(amend(ada, [3], at_once)) == "same_moment"
    expect outcome(amend(ada, [3])) == "out_of_place"
    expect outcome(amend(ada, [], [entry("09:30", :break_start)])) == "out_of_place"
    expect children_in(open.ducks, "09:30") == 1
    expect director().get("/corrections").int_at("items.size") == 0

    expect outcome(amend(ada, [3, 4])) == "201"
    expect children_in(open.ducks, "09:30") == 0
  })
}

test "a forgotten pickup needs a guardian who was authorized at its time" {
  with_open_center(open => {
    ada = open.admit(center.baby, open.ducks)
    former = add_guardian("Lee", ada)
    wait(1h)
    _ = director().delete("/children/{ada}/guardians/{former}")
    later = add_guardian("Mae", ada)
    wait(1h)
    for (clock, guardian_id) in [("09:30", later), ("10:30", former)] {
      expect outcome(
        amend("/children/{ada}", [], [entry(clock, :pickup, guardian_id: guardian_id)])
      ) == "not_authorized"
    }

    expect outcome(amend("/children/{ada}", [], [entry("09:30", :pickup, guardian_id: former)]))
      == "201"
    expect children_in(open.ducks, "09:29") == 1 and children_in(open.ducks, "09:30") == 0
  })
}

test "a break that was taken without asking is recorded, and shows the room as short" {
  with_open_center(open => {
    _ = open.admit(center.baby, open.ducks)
    wait(1h)
    corrected = amend("/staff/{open.ann.id}", [], [entry("09:30", :break_start)])
    expect corrected.int_at("shortages.0.room_id") == open.ducks
    expect outcome(open.ann.step("break_end", open.ducks)) == "201"
    expect director().get("/rooms/1/history?at=2027-03-01T09:45:00Z").text_at("ratio.status")
      == "short"
  })
}

test "a correction has to be about the past of the person that it names" {
  with_open_center(open => {
    wait(1h)
    expect outcome(amend("/staff/{open.ann.id}", [2])) == "no_such_entry"
    expect outcome(amend("/staff/{open.ann.id}", [])) == "400"
    expect outcome(amend("/staff/{open.ann.id}", [], [entry("11:00", :departure)])) == "400"
    expect outcome(amend("/staff/{open.ann.id}", [], [entry("09:30", :move)])) == "400"
    expect outcome(amend("/staff/{open.ann.id}", [], [entry("09:30", :move, 99)])) == "404"
    expect outcome(amend("/children/99", [], [entry("09:30", :arrival, 1)])) == "404"
  })
}

test "a corrected birth date changes the ratio, and the old one is kept" {
  with_open_center(open => {
    for _ in 0..3 { _ = open.admit(center.toddler, open.ducks) }
    unborn = director().post("/children/1/birth_date", `{"reason":"Typo","born_on":"2027-03-02"}`)
    expect unborn.text_at("code") == "not_born"

    corrected =
      director().post("/children/1/birth_date", `{"reason":"Typo","born_on":"2026-09-01"}`)
    expect corrected.int_at("shortages.0.youngest_months") == 6
    expect director().get("/corrections").text_at("items.0.old_born_on") == center.toddler
  })
}
