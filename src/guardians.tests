import keys
import server/scenarios
import ./center { add_child, add_guardian, director, outcome, send, with_open_center, with_server }

with scenarios
with Keys, keys.KeyChecks = center.fake_keys()

test "a guardian is authorized for one child at a time, until that's revoked" {
  with_server(() => {
    (ada, bo) = (add_child("Ada", "2026-06-01"), add_child("Bo", "2026-06-01"))
    path = "/children/{ada}/guardians/{add_guardian("Mae", ada)}"
    expect director().put(path, "").status() == 204
    expect director().get("/children/{ada}/guardians").json_at("items") == `[{"id":1,"name":"Mae"}]`
    expect director().get("/children/{bo}/guardians").int_at("items.size") == 0

    expect director().delete(path).status() == 204
    expect director().delete(path).status() == 404
    expect director().get("/children/{ada}/guardians").int_at("items.size") == 0

    expect director().put(path, "").status() == 204
    expect director().patch("/guardians/1", `{"name":"May"}`).status() == 204
    expect director().get("/children/{ada}/guardians").text_at("items.0.name") == "May"
    expect director().get("/guardians").int_at("items.size") == 1
  })
}

test "an unknown child or guardian gets 404" {
  with_server(() => {
    ada = add_child("Ada", "2026-06-01")
    mae = add_guardian("Mae", ada)
    expect director().put("/children/{ada}/guardians/99", "").status() == 404
    expect director().put("/children/99/guardians/{mae}", "").status() == 404
    expect director().get("/children/99/guardians").status() == 404
  })
}

test "revoking a guardian for one child changes nothing for siblings or for other guardians" {
  with_open_center(open => {
    // The middle child and the middle guardian each have a neighbor on both sides.
    siblings = List.filled_by(3, _ => add_child("Kid", center.toddler))
    family = ["Mae", "Lee", "Sam"].map(name => add_guardian(name, siblings[0]))
    for child in siblings[1..] {
      for guardian in family {
        expect director().put("/children/{child}/guardians/{guardian}", "").status() == 204
      }
    }

    revoked = (siblings[1], family[1])
    expect director().delete("/children/{revoked.0}/guardians/{revoked.1}").status() == 204

    for child in siblings {
      allowed = family.filter(guardian => (child, guardian) != revoked)
      expect center.ids_in(director().get("/children/{child}/guardians"), "items") == allowed
      for guardian in family {
        expect outcome(send("/children/{child}/arrival", open.ducks)) == "201"
        if allowed.has(guardian) {
          expect outcome(open.ann.release(child, guardian)) == "201"
        } else {
          expect outcome(open.ann.release(child, guardian)) == "not_authorized"
          expect outcome(open.ann.release(child, allowed[0])) == "201"
        }
      }
    }
  })
}

test "mending a name changes no other guardian's or child's" {
  list = each("/guardians", "/children")
  with_server(() => {
    for name in ["Al", "Bp", "Cy"] { _ = add_guardian(name, add_child(name, center.baby)) }
    expect director().patch("{list}/2", `{"name":"Bo"}`).status() == 204
    listed = director().get(list)
    expect [0, 1, 2].map(i => listed.text_at("items.{i}.name")) == ["Al", "Bo", "Cy"]
  })
}
