import keys
import server/scenarios { move_clock, wait }
import server/test_db
import ./center {
  OpenCenter, add_guardian, director, history, ids_in, outcome, send, set_birth_date,
  with_open_center,
}
import ./deeds { Deed, Sent, entry, must_correct, send_correction }
import ./story { Line }
import ./times { at }

with scenarios
with Keys, keys.KeyChecks = center.fake_keys()

// In each test, entries 1 and 2 are the teachers' arrivals.

fn children_in(room_id: Int, when: Moment) -> Int { history(room_id, when).int_at("children.size") }

test "an arrival in the wrong room is replaced, and the history follows" {
  with_open_center(open => {
    ada = open.admit(center.baby, open.ducks)
    wait(1h)
    must_correct("/children/{ada}", void: [3], add: [
      entry(at("03:10", day: 1), :arrival(open.bears)),
    ])
    expect children_in(open.ducks, at("03:05", day: 1)) == 0
      and children_in(open.ducks, at("03:30", day: 1)) == 0
    expect children_in(open.bears, at("03:05", day: 1)) == 0
      and children_in(open.bears, at("03:30", day: 1)) == 1
    expect director().get("/corrections").text_at("items.0.reason") == "A slip"

    expect outcome(send("/children/{ada}/move", open.ducks)) == "201"
    expect outcome(send_correction("/children/{ada}", void: [3])) == "no_such_entry"
  })
}

test "a correction can't put someone in two rooms, or leave a step with nothing before it" {
  with_open_center(open => {
    ada = "/children/{open.admit(center.baby, open.ducks)}"
    wait(1h)
    _ = send("{ada}/move", open.bears)
    for when in [at("02:00", day: 1), at("03:30", day: 1)] {
      expect outcome(send_correction(ada, add: [entry(when, :arrival(open.bears))]))
        == "out_of_place"
    }

    at_once = [
      entry(at("03:30", day: 1), :arrival(open.bears)),
      entry(at("03:30", day: 1), :move(open.ducks)),
    ]
    expect outcome(send_correction(ada, void: [3], add: at_once)) == "same_moment"
    expect outcome(send_correction(ada, void: [3])) == "out_of_place"
    expect outcome(send_correction(ada, add: [entry(at("03:30", day: 1), :break_start)]))
      == "out_of_place"
    expect children_in(open.ducks, at("03:30", day: 1)) == 1
    expect director().get("/corrections").int_at("items.size") == 0

    must_correct(ada, void: [3, 4])
    expect children_in(open.ducks, at("03:30", day: 1)) == 0
  })
}

test "a forgotten pickup needs a guardian who was authorized at its time" {
  with_open_center(open => {
    ada = open.admit(center.baby, open.ducks)
    former = add_guardian("Lee", ada)
    wait(1h)
    _ = director().delete("/children/{ada}/guardians/{former}")
    later = add_guardian("Mae", ada)
    wait(1h)
    for (clock, guardian_id) in [("03:30", later), ("04:30", former)] {
      pickup = entry(at(clock, day: 1), :pickup(guardian_id))
      expect outcome(send_correction("/children/{ada}", add: [pickup])) == "not_authorized"
    }

    must_correct("/children/{ada}", add: [entry(at("03:30", day: 1), :pickup(former))])
    expect children_in(open.ducks, at("03:29", day: 1)) == 1
      and children_in(open.ducks, at("03:30", day: 1)) == 0
  })
}

test "an authorization counts from the very moment that it's granted, and not at its revocation" {
  with_open_center(open => {
    ada = open.admit(center.baby, open.ducks)
    mae = add_guardian("Mae", ada)
    _ = director().delete("/children/{ada}/guardians/{mae}")
    [granted, revoked] = test_db.rows(
      "select to_json(granted_at), to_json(revoked_at) from permit"
    )[0].map(text => json.decode<Moment>(text else "null")) else panic("it has two columns")

    var lines = List<Line>()
    for (when, expected) in [
      (granted - 1us, "not_authorized"),
      (revoked, "not_authorized"),
      (granted, "201"),
      (revoked - 1us, "201"),
    ] {
      pickup = Line { at: when, deed: :pickup(mae) }
      expect outcome(story.correct("/children/{ada}", edit lines, copy lines, [pickup])) == expected
    }
  })
}

test "a correction says whose record it changed, how, and who made it" {
  with_open_center(open => {
    _ = open.admit(center.toddler, open.ducks)
    id = director().post("/staff", `{"name":"Deputy","role":"director"}`).int_at("id")
    deputy = center.with_new_token("Deputy", id)
    _ = set_birth_date(1, center.baby, by: deputy)
    _ = send_correction("/staff/{open.bo.id}", void: [2], by: deputy)

    made = director().get("/corrections")
    expect made.int_at("items.0.child_id") == 1 and made.int_at("items.0.made_by") == id
    expect made.text_at("items.0.new_born_on") == center.baby
    expect made.int_at("items.1.staff_id") == open.bo.id and made.int_at("items.1.made_by") == id
  })
}

test "a break that was taken without asking is recorded, and shows the room as short" {
  with_open_center(open => {
    _ = open.admit(center.baby, open.ducks)
    wait(1h)
    corrected =
      send_correction("/staff/{open.ann.id}", add: [entry(at("03:30", day: 1), :break_start)])
    expect corrected.int_at("shortages.0.room_id") == open.ducks
    expect outcome(open.ann.step("break_end", open.ducks)) == "201"
    expect history(open.ducks, at("03:45", day: 1)).text_at("ratio.status") == "short"
  })
}

test "a correction has to be about the past of the person that it names" {
  with_open_center(open => {
    wait(1h)
    (ann, past, future) = ("/staff/{open.ann.id}", at("03:30", day: 1), at("05:00", day: 1))
    nowhere = Sent { ..entry(past, :move(open.bears)), room_id: none }
    expect outcome(send_correction(ann, void: [2])) == "no_such_entry"
    expect outcome(send_correction(ann)) == "400"
    expect outcome(send_correction(ann, add: [entry(future, :departure)])) == "400"
    expect outcome(send_correction(ann, add: [nowhere])) == "400"
    expect outcome(send_correction(ann, add: [entry(past, :move(99))])) == "404"
    expect outcome(send_correction("/children/99", add: [entry(past, :arrival(1))])) == "404"
  })
}

test "a corrected birth date changes the ratio, and the old one is kept" {
  with_open_center(open => {
    for _ in 0..3 { _ = open.admit(center.toddler, open.ducks) }
    expect set_birth_date(1, "2027-03-02").text_at("code") == "not_born"

    corrected = set_birth_date(1, center.baby)
    expect corrected.int_at("shortages.0.youngest_months") == 6
    expect director().get("/corrections").text_at("items.0.old_born_on") == center.toddler
  })
}

test "a correction is checked against the entries next to it, and not the first or the last" {
  with_open_center(open => {
    ann = "/staff/{open.ann.id}"
    night = [
      entry(at("00:00", day: 1) - 1h, :arrival(open.ducks)),
      entry(at("00:00", day: 1), :move(open.bears)),
      entry(at("01:00", day: 1), :break_start),
      entry(at("02:00", day: 1), :departure),
    ]
    must_correct(ann, add: night)

    // At 00:30 she was with the Bears, and her break and her 03:00 arrival were still to come.
    when = at("00:30", day: 1)
    expect outcome(send_correction(ann, add: [entry(when, :move(open.bears))])) == "out_of_place"
    expect outcome(send_correction(ann, add: [entry(when, :departure)])) == "out_of_place"
    must_correct(ann, add: [entry(when, :move(open.ducks))])
  })
}

// ## Every small correction to one day

const all_deeds: List<Deed> = [
  :arrival(1),
  :arrival(2),
  :move(1),
  :move(2),
  :break_start,
  :break_end(1),
  :break_end(2),
  :departure,
  :pickup(1),
  :unauthorized_exit,
]

const child_day: List<Deed> = [:arrival(1), :move(2), :pickup(1), :arrival(2), :move(1)]

const bad_day: List<Deed> = [
  :arrival(1),
  :unauthorized_exit,
  :arrival(2),
  :move(1),
  :unauthorized_exit,
]

const adult_day: List<Deed> = [:arrival(1), :break_start, :break_end(2), :departure, :arrival(1)]

// Expects the verdict that the whole record would get, and then puts the record back as it was.
fn try_out(whose: Str, edit lines: List<Line>, void: [Line], add: [Line]) {
  kept = lines.filter(line => not void.has(line))
  expected = story.fault(whose.starts_with("/children"), kept + add) else "201"
  expect outcome(story.correct(whose, edit lines, void, add)) == expected
  if expected == "201" {
    added = lines.filter(line => not kept.has(line))
    expect outcome(story.correct(whose, edit lines, added, void)) == "201"
  }
}

test "a correction is taken exactly when the person's whole record would still make sense" {
  set_time_limit(2m)
  (whose, day) = each(("/children/1", child_day), ("/children/1", bad_day), ("/staff/1", adult_day))
  with_open_center(_ => {
    _ = add_guardian("Mae", center.add_child("Ada", center.baby))
    opening = center.moment_of(director().get("/rooms/1"))
    wait(12h)

    // The day's entries are at the even hours, so an odd one falls before, between or after them.
    var lines = List<Line>()
    written = List.filled_by(day.size, i => Line { at: opening + 2h * (i + 1), deed: day[i] })
    expect outcome(story.correct(whose, edit lines, [], written)) == "201"

    for hour in 1..=11 {
      for deed in all_deeds {
        try_out(whose, edit lines, [], [Line { at: opening + 1h * hour, deed }])
      }
    }

    for i in 0..day.size {
      for j in i..day.size {
        void = if i == j { lines[i..i + 1] } else { [lines[i], lines[j]] }
        try_out(whose, edit lines, copy void, [])
      }

      for hour in 1..=11 {
        wrong = copy lines[i]
        try_out(whose, edit lines, [wrong], [Line { at: opening + 1h * hour, deed: wrong.deed }])
      }

      for deed in all_deeds {
        wrong = copy lines[i]
        try_out(whose, edit lines, [wrong], [Line { at: wrong.at, deed }])
      }
    }
  })
}

// ## A child who left without an authorized pickup

// It's 16:00. Ann has been with the Ducks since 07:00, and Ben since 08:00.
fn with_ben(scene: fn(OpenCenter, Str)) {
  center.with_empty_center(open => {
    move_clock(4h)
    _ = open.ann.step("arrival", open.ducks)
    move_clock(1h)
    ben = "/children/{open.admit(center.yearling, open.ducks)}"
    move_clock(8h)
    scene(open, ben)
  })
}

test "the director records that a child left without an authorized pickup, and can void that" {
  with_ben((open, ben) => {
    corrected = send_correction(ben, add: [entry(at("15:00", day: 1), :unauthorized_exit)])
    expect outcome(corrected) == "201"
    expect ids_in(history(open.ducks, at("15:00", day: 1) - 1s), "children") == [1]
    expect history(open.ducks, at("15:00", day: 1)).json_at("children") == "[]"

    newest = json.decode<Entry>(director().get("{ben}/entries").json_at("items.0"))
    expect newest.action.name == "unauthorized_exit" and newest.added_in == corrected.int_at("id")
    expect newest.guardian_id is none and newest.room_id is none
    expect director().get("{ben}/guardians").json_at("items") == "[]"
    expect outcome(open.ann.step("departure")) == "201"

    voided = send_correction(ben, void: [newest.id])
    expect voided.int_at("shortages.0.room_id") == open.ducks
    expect ids_in(director().get("/rooms/{open.ducks}"), "children") == [1]
  })
}

test "an unauthorized exit is only a child's, from a room, in a director's correction" {
  with_ben((open, ben) => {
    exit = entry(at("15:00", day: 1), :unauthorized_exit)
    too_soon = entry(at("07:30", day: 1), :unauthorized_exit)
    too_late = entry(at("17:00", day: 1), :unauthorized_exit)
    expect outcome(send_correction(ben, add: [too_soon])) == "out_of_place"
    expect outcome(send_correction("/staff/{open.ann.id}", add: [exit])) == "out_of_place"
    mae = add_guardian("Mae", 1)
    for with_id in [
      Sent { ..copy exit, guardian_id: mae },
      Sent { ..copy exit, room_id: open.ducks },
    ] {
      expect outcome(send_correction(ben, add: [with_id])) == "400"
    }

    expect outcome(send_correction(ben, add: [too_late])) == "400"
    expect outcome(send_correction(ben, add: [exit], by: open.ann.client)) == "403"
    expect outcome(director().post("{ben}/unauthorized_exit", "")) == "404"
    expect test_db.rows("select action from entry") == [[some("arrival")], [some("arrival")]]
    expect director().get("/corrections").json_at("items") == "[]"
  })
}
