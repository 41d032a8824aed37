import keys
import tasks
import server/scenarios { Reply }
import server/test_db
import ./center {
  Teacher, add_child, add_guardian, director, it_is, ned_for_ada, next_turn_is_at, outcome, send,
  with_open_center, with_server,
}
import ./deeds { Deed, entry, must_correct, send_correction }
import ./times { at, moment }

with scenarios
with Keys, keys.KeyChecks = center.fake_keys()

test "a guardian is authorized for one child at a time, until that's revoked" {
  with_server(() => {
    (ada, bo) = (add_child("Ada", "2026-06-01"), add_child("Bo", "2026-06-01"))
    path = "/children/{ada}/guardians/{add_guardian("Mae", ada)}"
    expect director().put(path, "").status() == 204
    expect director().get("/children/{ada}/guardians").json_at("items")
      == `[{"id":1,"name":"Mae","last_day":null}]`
    expect director().get("/children/{bo}/guardians").int_at("items.size") == 0

    expect director().delete(path).status() == 204
    expect director().delete(path).status() == 404
    expect director().get("/children/{ada}/guardians").int_at("items.size") == 0

    expect director().put(path, "").status() == 204
    expect director().patch("/guardians/1", `{"name":"May"}`).status() == 204
    expect director().get("/children/{ada}/guardians").text_at("items.0.name") == "May"
    expect director().get("/guardians").int_at("items.size") == 1
  })
}

test "an unknown child or guardian gets 404" {
  with_server(() => {
    ada = add_child("Ada", "2026-06-01")
    mae = add_guardian("Mae", ada)
    expect director().put("/children/{ada}/guardians/99", "").status() == 404
    expect director().put("/children/99/guardians/{mae}", "").status() == 404
    expect director().get("/children/99/guardians").status() == 404
  })
}

test "revoking a guardian for one child changes nothing for siblings or for other guardians" {
  with_open_center(open => {
    // The middle child and the middle guardian each have a neighbor on both sides.
    siblings = List.filled_by(3, _ => add_child("Kid", center.toddler))
    family = ["Mae", "Lee", "Sam"].map(name => add_guardian(name, siblings[0]))
    for child in siblings[1..] {
      for guardian in family {
        expect director().put("/children/{child}/guardians/{guardian}", "").status() == 204
      }
    }

    revoked = (siblings[1], family[1])
    expect director().delete("/children/{revoked.0}/guardians/{revoked.1}").status() == 204

    for child in siblings {
      allowed = family.filter(guardian => (child, guardian) != revoked)
      expect center.ids_in(director().get("/children/{child}/guardians"), "items") == allowed
      for guardian in family {
        expect outcome(send("/children/{child}/arrival", open.ducks)) == "201"
        if allowed.has(guardian) {
          expect outcome(open.ann.release(child, guardian)) == "201"
        } else {
          expect outcome(open.ann.release(child, guardian)) == "not_authorized"
          expect outcome(open.ann.release(child, allowed[0])) == "201"
        }
      }
    }
  })
}

test "mending a name changes no other guardian's or child's" {
  list = each("/guardians", "/children")
  with_server(() => {
    for name in ["Al", "Bp", "Cy"] { _ = add_guardian(name, add_child(name, center.baby)) }
    expect director().patch("{list}/2", `{"name":"Bo"}`).status() == 204
    listed = director().get(list)
    expect [0, 1, 2].map(i => listed.text_at("items.{i}.name")) == ["Al", "Bo", "Cy"]
  })
}

// ## Last days

table Kid | id: Int {
  ada     | 1
  ben     | 2
}

table Adult | id: Int {
  mae       | 1
  ned       | 2
}

// It's 08:00 on March 2, the day after `with_ada`, and Ben is in her room too.
fn with_ada_and_ben(scene: fn(Teacher)) {
  center.with_ada(day: 1, open => {
    _ = open.admit(center.toddler, open.ducks)
    it_is(at("08:00"))
    scene(open.ann)
  })
}

// Ned is also authorized for Ada, for that day.
fn with_one_day(scene: fn(Teacher)) {
  with_ada_and_ben(ann => {
    expect allow("2027-03-02").status() == 204
    scene(ann)
  })
}

const ned_for_ben: Str = "/children/2/guardians/2"

fn allow(last_day: Str, path: Str = ned_for_ada) -> Reply {
  director().put(path, json.object().put("last_day", last_day).finish())
}

// Each guardian on the child's list, with any last day.
fn listed(kid: Kid = :ada) -> Text {
  items = director().get("/children/{kid.id}/guardians").json_at("items")
  json.decode<List<Authorized>>(items)
    .map(one => if one.last_day is some(day) { "{one.name} to {day}" } else { one.name })
    .join(", ")
}

fn pick_up(when: Moment, kid: Kid = :ada, by: Adult = :ned) -> Text {
  next_turn_is_at(when)
  outcome(director().post("/children/{kid.id}/pickup", Deed.pickup(by.id).body()))
}

// Ned's pickup of Ada, recorded afterward.
fn add_neds_pickup(when: Moment) -> Text {
  outcome(send_correction("/children/1", add: [entry(when, :pickup(Adult.ned.id))]))
}

test "a last day is listed with the child's guardians alone, and lasts to its final moment" {
  with_one_day(ann => {
    expect ann.client.get("/children/1/guardians").json_at("items")
      == `[{"id":1,"name":"Mae","last_day":null},{"id":2,"name":"Ned","last_day":"2027-03-02"}]`
    expect pick_up(at("00:00", day: 3) - each(1s, 1us)) == "201"
    expect ann.client.get("/guardians").json_at("items")
      == `[{"id":1,"name":"Mae"},{"id":2,"name":"Ned"}]`
  })
}

test "an authorization ends by itself at midnight, for just that child and that guardian" {
  with_one_day(_ => {
    expect director().put(ned_for_ben, "").status() == 204
    midnight = moment("2027-03-03T06:00:00Z")
    expect pick_up(midnight) == "not_authorized"
    expect director().delete(ned_for_ada).status() == 404
    expect pick_up(midnight, :ben) == "201"
    expect listed() == "Mae" and listed(:ben) == "Ned"
    expect pick_up(midnight + 1us, by: :mae) == "201"
  })
}

test "a correction can add a pickup from before the end, and none from then on" {
  with_one_day(_ => {
    it_is(at("09:00", day: 3))
    expect listed() == "Mae"  // Nothing has been written since he was authorized.
    expect add_neds_pickup(at("00:00", day: 3)) == "not_authorized"
    expect add_neds_pickup(at("17:00")) == "201"
    attendance = director().get("/attendance?from=2027-03-02&to=2027-03-02")
    expect attendance.json_at("children.0.visits.0.guardian") == `{"id":2,"name":"Ned"}`
  })
}

test "a last day can be put off, even to the day when the clocks go forward" {
  with_one_day(_ => {
    it_is(at("12:00"))
    expect allow("2027-03-14").status() == 204
    expect listed() == "Mae, Ned to 2027-03-14"
    (when, expected) = each(("04:59:59", "201"), ("05:00:00", "not_authorized"))
    expect pick_up(moment("2027-03-15T{when}Z")) == expected
  })
}

test "a request without a last day removes it" {
  with_one_day(_ => {
    it_is(at("12:00"))
    expect director().put(ned_for_ada, each("", `{}`, `{"last_day":null}`)).status() == 204
    expect listed() == "Mae, Ned"
    expect pick_up(moment("2027-04-01T17:00:00-05:00")) == "201"
  })
}

test "revoking doesn't wait for the last day" {
  with_one_day(_ => {
    it_is(at("10:00"))
    expect director().delete(ned_for_ada).status() == 204
    expect pick_up(at("11:00")) == "not_authorized"
  })
}

test "an authorization can be given a last day that's already over" {
  with_ada_and_ben(_ => {
    for path in [ned_for_ada, ned_for_ben] { expect director().put(path, "").status() == 204 }
    it_is(at("12:00", day: 8))
    expect allow("2027-03-05").status() == 204
    expect listed() == "Mae" and listed(:ben) == "Ned"
    expect pick_up(at("12:01", day: 8)) == "not_authorized"
    expect add_neds_pickup(at("09:00", day: 8)) == "not_authorized"
    expect add_neds_pickup(at("17:00", day: 5)) == "201"
  })
}

test "a new authorization can't be over already, and leaves the time since the last unauthorized" {
  with_one_day(_ => {
    next_turn_is_at(at(each("00:00", "08:00"), day: 4))
    refusal = allow("2027-03-03")
    expect refusal.status() == 400 and refusal.text_at("code") == "past"
    expect listed() == "Mae"

    expect allow("2027-03-04").status() == 204
    expect listed() == "Mae, Ned to 2027-03-04"
    expect add_neds_pickup(at("17:00", day: 3)) == "not_authorized"
    expect pick_up(at("17:00", day: 4)) == "201"
    expect director().delete(ned_for_ada).status() == 204
  })
}

test "a malformed or misspelled last day, or a teacher's, is refused and changes nothing" {
  with_one_day(ann => {
    it_is(at("12:00"))
    for value in [`"2027-02-30"`, `5`, `""`, `"2027-03-09T00:00:00Z"`, `"0000-01-01"`] {
      refusal = director().put(ned_for_ada, "\{\"last_day\":{value}}")
      expect refusal.status() == 400 and refusal.contains("last_day")
    }

    for body in [`{"lastday":"2027-03-09"}`, `{"last_day":`, `"2027-03-09"`] {
      expect director().put(ned_for_ada, body).status() == 400
    }

    expect ann.client.put(ned_for_ada, `{"last_day":"2027-03-09"}`).status() == 403
    expect listed() == "Mae, Ned to 2027-03-02"
  })
}

test "a last day may be at either end of the calendar" {
  with_one_day(_ => {
    expect allow("9999-12-31").status() == 204
    expect listed() == "Mae, Ned to 9999-12-31"
    expect allow("0001-01-01").status() == 204
    expect listed() == "Mae"
    expect test_db.rows("select 1 from permit where guardian_id = 2").size == 1
  })
}

test "a last day goes by recorded time, so setting the clock back revives nobody" {
  with_one_day(ann => {
    it_is(at("08:00", day: 5))
    _ = center.add_room("Hall")
    it_is(at("12:00"))
    expect listed() == "Mae"
    expect outcome(ann.release(Kid.ada.id, Adult.ned.id)) == "not_authorized"
    expect allow("2027-03-04").text_at("code") == "past"
    expect allow("2027-03-05").status() == 204
    expect outcome(ann.release(Kid.ada.id, Adult.ned.id)) == "201"
  })
}

test "a last day can't come before a pickup that's on record, until that's corrected" {
  with_ada_and_ben(_ => {
    _ = director().put(ned_for_ada, "")
    when = at(each("00:00", "17:00"), day: 6)
    expect pick_up(when) == "201"
    it_is(at("12:00", day: 8))
    refusal = allow("2027-03-05")
    expect outcome(refusal) == "later_pickup" and refusal.contains("{when}")
    expect listed() == "Mae, Ned"

    id = director().get("/children/1/entries").int_at("items.0.id")
    must_correct("/children/1", void: [id], add: [entry(when, :unauthorized_exit)])
    expect outcome(allow("2027-03-05")) == "204"
    expect listed() == "Mae"
  })
}

test "a pickup on the last day, of another child or by another guardian doesn't hold it back" {
  with_ada_and_ben(_ => {
    for path in [ned_for_ada, ned_for_ben] { _ = director().put(path, "") }
    expect pick_up(at("00:00", day: 6) - 1us) == "201"
    expect pick_up(at("09:00", day: 8), :ben) == "201"
    center.begin_new_shifts(1)
    expect outcome(send("/children/1/arrival", 1)) == "201"
    expect pick_up(at("10:00", day: 8), by: :mae) == "201"
    expect outcome(allow("2027-03-05")) == "204"
  })
}

test "a last day leaves an earlier authorization, its pickups and its revocation as they were" {
  with_ada_and_ben(_ => {
    _ = director().put(ned_for_ada, "")
    expect pick_up(at("17:00", day: 6)) == "201"
    _ = director().delete(ned_for_ada)
    earlier = test_db.rows("select * from permit order by id")

    it_is(at("12:00", day: 8))
    _ = director().put(ned_for_ada, "")
    expect outcome(allow("2027-03-05")) == "204"
    expect listed() == "Mae"
    expect test_db.rows("select * from permit order by id limit 2") == earlier
  })
}

test "of a pickup and a past last day that are sent together, just one is saved" {
  pickup_is_sent = each(0, 1)
  with_one_day(ann => {
    outcomes = tasks.map_index(2, i => {
      if i == pickup_is_sent { return outcome(ann.release(Kid.ada.id, Adult.ned.id)) }
      outcome(allow("2027-03-01"))
    })

    is_here = test_db.rows("select 1 from entry where action = 'pickup'").is_empty()
    expect outcomes.sorted()
      == if is_here { ["204", "not_authorized"] } else { ["201", "later_pickup"] }
  })
}

test "authorizations that are sent together make one, which one revocation ends" {
  with_one_day(_ => {
    it_is(at("08:00", day: 4))
    expect tasks.map_index(3, _ => allow("2027-03-04").status()) == [204, 204, 204]
    expect listed() == "Mae, Ned to 2027-03-04"
    expect director().delete(ned_for_ada).status() == 204
    expect pick_up(at("17:00", day: 4)) == "not_authorized"
  })
}
