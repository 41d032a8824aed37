import keys
import server/scenarios { day, kill, start, wait }
import ./center { add_guardian, director, history, outcome, send, with_open_center }
import ./deeds { must_correct }

with scenarios
with Keys, keys.KeyChecks = center.fake_keys()

test "a room shows who is in it, and its ratio" {
  with_open_center(open => {
    for born_on in [center.toddler, center.baby] { _ = open.admit(born_on, open.ducks) }
    ducks = open.bo.client.get("/rooms/{open.ducks}")
    expect ducks.json_at("adults") == `[{"id":2,"name":"Ann"}]`
    expect ducks.json_at("children")
      == `[{"id":1,"name":"Kid","age_months":24},{"id":2,"name":"Kid","age_months":6}]`
    expect ducks.json_at("ratio")
      == `{"room_id":1,"status":"covered","child_count":2,"adult_count":1,"youngest_months":6,"children_per_adult":2,"adults_needed":1}`
    expect director().get("/rooms/{open.bears}").json_at("ratio.children_per_adult") == "null"
    expect director().get("/rooms/99").status() == 404
  })
}

test "at the very moment of a move, a child is in the new room and not the old" {
  with_open_center(open => {
    ada = open.admit(center.baby, open.ducks)
    moved = center.moment_of(send("/children/{ada}/move", open.bears))
    expect history(open.ducks, moved - 1us).int_at("children.size") == 1
    expect history(open.bears, moved - 1us).int_at("children.size") == 0
    expect history(open.ducks, moved).int_at("children.size") == 0
    expect history(open.bears, moved).int_at("children.size") == 1
  })
}

test "a past moment is judged by the ages and the table of its day" {
  with_open_center(open => {
    ada = open.admit(center.baby, open.ducks)
    mae = add_guardian("Mae", ada)
    then = center.moment_of(open.ann.release(ada, mae)) - 1us
    kill()
    wait(day * 400)
    start([])
    _ = center.set_ratios([(0, 7), (12, 9)])
    expect history(open.ducks, then).int_at("children.0.age_months") == 6
    expect history(open.ducks, then).int_at("ratio.children_per_adult") == 2
  })
}

test "the past is shown with the names that people and rooms have now" {
  center.with_ada(open => {
    arrived_at = center.moment_of(director().get("/children/1/entries"), "items.0.at")
    expect director().patch("/rooms/{open.ducks}", `{"name":"Owls"}`).status() == 204
    expect director().patch("/children/1", `{"name":"Ida"}`).status() == 204
    expect director().patch("/staff/{open.ann.id}", `{"name":"Anna"}`).status() == 204

    then = history(open.ducks, arrived_at)
    expect ["name", "children.0.name", "adults.0.name"].map(field => then.text_at(field))
      == ["Owls", "Ida", "Anna"]
  })
}

test "any past moment can be asked for, in any zone, but not a future one" {
  with_open_center(open => {
    wait(2h)
    path = "/rooms/{open.ducks}/history"
    expect director().get("{path}?at=2027-03-01T02:59:00-06:00").int_at("adults.size") == 0
    expect director().get("{path}?at=2027-03-01T11:01:00%2B01:00").int_at("adults.size") == 1
    expect director().get("{path}?at=0000-01-01T00:00:00Z").int_at("adults.size") == 0
    expect director().get("{path}?at=9999-01-01T00:00:00Z").text_at("code") == "future"
    for bad in ["", "?at=noon"] { expect director().get("{path}{bad}").status() == 400 }
  })
}

test "a stricter table is taken, and shows which rooms it leaves short" {
  with_open_center(open => {
    for _ in 0..3 { _ = open.admit(center.toddler, open.ducks) }
    expect open.ann.client.get("/shortages").int_at("shortages.size") == 0
    expect center.set_ratios([(0, 1)]).int_at("shortages.0.adults_needed") == 3

    expect outcome(open.bo.step("move", open.ducks)) == "201"
    expect open.ann.client.get("/shortages").int_at("shortages.0.adult_count") == 2
    expect outcome(open.ann.release(1, add_guardian("Mae", 1))) == "201"
    expect open.ann.client.get("/shortages").int_at("shortages.size") == 0
  })
}

test "a person's entries are listed newest first, and a voided one stays on the list" {
  with_open_center(open => {
    ada = open.admit(center.baby, open.ducks)
    mistake = send("/children/{ada}/move", open.bears).int_at("id")
    must_correct("/children/{ada}", void: [mistake])

    newest = director().get("/children/{ada}/entries?limit=1")
    expect newest.int_at("items.0.id") == mistake and newest.int_at("items.0.voided_in") == 1
    older = director().get("/children/{ada}/entries?after={newest.text_at("next")}")
    expect older.int_at("items.size") == 1 and older.int_at("items.0.recorded_by") == open.ann.id

    expect director().get("/staff/{open.bo.id}/entries").int_at("items.0.room_id") == open.bears
    expect director().get("/staff/99/entries").status() == 404
  })
}
