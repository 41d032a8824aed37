import keys
import server/scenarios
import ./center { add_child, add_guardian, director, with_server }

with scenarios
with Keys, keys.KeyChecks = center.fake_keys()

test "a guardian is authorized for one child at a time, until that's revoked" {
  with_server(() => {
    (ada, bo) = (add_child("Ada", "2026-06-01"), add_child("Bo", "2026-06-01"))
    path = "/children/{ada}/guardians/{add_guardian("Mae", ada)}"
    expect director().put(path, "").status() == 204
    expect director().get("/children/{ada}/guardians").json_at("items") == `[{"id":1,"name":"Mae"}]`
    expect director().get("/children/{bo}/guardians").int_at("items.size") == 0

    expect director().delete(path).status() == 204
    expect director().delete(path).status() == 404
    expect director().get("/children/{ada}/guardians").int_at("items.size") == 0

    expect director().put(path, "").status() == 204
    expect director().patch("/guardians/1", `{"name":"May"}`).status() == 204
    expect director().get("/children/{ada}/guardians").text_at("items.0.name") == "May"
    expect director().get("/guardians").int_at("items.size") == 1
  })
}

test "an unknown child or guardian gets 404" {
  with_server(() => {
    ada = add_child("Ada", "2026-06-01")
    mae = add_guardian("Mae", ada)
    expect director().put("/children/{ada}/guardians/99", "").status() == 404
    expect director().put("/children/99/guardians/{mae}", "").status() == 404
    expect director().get("/children/99/guardians").status() == 404
  })
}
