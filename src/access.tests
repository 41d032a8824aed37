import server/access_test { Customer }
import server/scenarios
import server/test_db
import server/two_worlds
import ./center { add_child, add_guardian, add_room, add_teacher, director, send }

with scenarios
with Keys, keys.KeyChecks = center.fake_keys()

fn director_only_writes() -> Text {
  child_steps = ["arrival", "move", "pickup"].map(step => "/children/:id/{step}")
  adult_steps =
    ["arrival", "move", "break_start", "break_end", "departure"].map(step => "/staff/:id/{step}")
  "POST PUT PATCH DELETE /* except /moves {child_steps.join(" ")} {adult_steps.join(" ")}"
}

// Sends a request that works to each route that the access test can't make one up for.
fn set_up(name: Str) -> Customer {
  (teacher, colleague, leaver) = (add_teacher(name), add_teacher(name), add_teacher(name))
  (first, second) = (add_room("{name} 1"), add_room("{name} 2"))
  child = add_child(name, center.baby)
  guardian = add_guardian(name, child)
  _ = center.set_ratios([(0, 4)])
  _ = colleague.step("arrival", first)
  _ = teacher.step("arrival", first)
  _ = teacher.step("break_start")
  _ = teacher.step("break_end", first)
  _ = teacher.step("move", second)
  _ = send("/children/{child}/arrival", first)
  _ = send("/children/{child}/move", second)
  pickup = teacher.release(child, guardian)
  _ = teacher.step("departure")
  _ = center.set_birth_date(child, "2026-08-01")
  _ = director().get("/rooms/{first}/history?at={center.moment_of(pickup)}")
  for report in ["/rooms/{first}/log", "/lapses", "/attendance"] {
    _ = director().get("{report}?from=2027-03-01&to=2027-03-01")
  }

  _ = director().delete("/children/{child}/guardians/{add_guardian(name, child)}")
  _ = director().delete("/staff/{leaver.id}/token")

  only_teacher = [teacher.client]
  Customer {
    people: [director(), teacher.client],
    refused: [
      (teacher.client, director_only_writes()),
      (
        teacher.client,
        "GET /corrections /rooms/:id/history /children/:id/entries /staff/:id/entries",
      ),
      (teacher.client, "GET /rooms/:id/log /lapses /attendance"),
      (leaver.client, "/* except /healthz"),
    ],
    never_changes: [
      (only_teacher, "select * from permit"),
      (only_teacher, "select * from ratio_band"),
      (only_teacher, "select * from correction"),
      (only_teacher, "select * from entry where staff_id = {colleague.id}"),
    ],
  }
}

// This finds each route by itself, so a new one has to refuse a teacher or be listed above.
test "a teacher can't use a director's routes, and someone who has left can't use any" {
  set_time_limit(10m)
  access_test.run(
    center.with_server,
    set_up,
    [
      :shared("/*"),

      // A request to these can't be sent twice, so the next test has them.
      :untested("POST /moves"),
      :untested("POST /children/:id/corrections"),
      :untested("POST /staff/:id/corrections"),
    ],
    read_rows: test_db.rows,
  )
}

test "a teacher can't correct the record or record a colleague, and a stranger can't move anyone" {
  center.with_open_center(open => {
    ada = open.admit(center.baby, open.ducks)
    (ann, cy) = (open.ann.client, add_teacher("Cy"))
    expect ann.post("/children/{ada}/corrections", `{"reason":"Oops","void":[3]}`).status() == 403
    expect ann.post("/staff/{open.ann.id}/corrections", `{"reason":"Oops","void":[1]}`).status()
      == 403
    for step in ["arrival", "move", "break_start", "break_end", "departure"] {
      body = if step is "break_start" | "departure" { "" } else { center.to_room(open.ducks) }
      expect ann.post("/staff/{cy.id}/{step}", body).status() == 403
    }

    expect scenarios.anonymous().post("/moves", `{"children":[{"id":1,"room_id":2}]}`).status()
      == 401
  })
}

// A teacher sees what a correction does to the rooms, but only a director may read why it was made.
test "a teacher can't tell what reason a correction gave" {
  set_time_limit(10m)
  two_worlds.run(center.with_server, worlds => {
    open = center.open_center()
    ada = open.admit(center.baby, open.ducks)
    (mae, path) = (add_guardian("Mae", ada), "/children/{ada}/corrections")
    _ = worlds.secretly_either(
      owner: director(),
      outsiders: [open.ann.client, scenarios.anonymous()],
      () => director().post(path, `{"reason":"Wrong child","void":[3]}`),
      () => director().post(path, `{"reason":"Kept home during a custody dispute","void":[3]}`),
    )

    // It can't make up requests that work for these, and would give a body to those that take none.
    _ = open.ann.client.post("/moves", `{"staff":[{"id":2,"room_id":2}]}`)
    _ = open.ann.step("break_start")
    _ = open.ann.step("break_end", open.ducks)
    _ = open.ann.client.delete("/staff/{open.bo.id}/token")
    _ = open.ann.client.delete("/children/{ada}/guardians/{mae}")
  })
}
