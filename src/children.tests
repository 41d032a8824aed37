import keys
import server/scenarios
import ./center { add_child, director, with_server }

with scenarios
with Keys, keys.KeyChecks = center.fake_keys()

test "children are listed a page at a time, and a name can be mended" {
  with_server(() => {
    (_, bo) = (add_child("Ada", "2026-06-01"), add_child("Bp", "2024-02-29"))
    expect director().patch("/children/{bo}", `{"name":"Bo"}`).status() == 204
    next = director().get("/children?limit=1").text_at("next")
    expect director().get("/children?after={next}").json_at("items")
      == `[{"id":2,"name":"Bo","born_on":"2024-02-29"}]`
  })
}
