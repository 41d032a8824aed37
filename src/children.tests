import keys
import server/scenarios
import ./center { add_child, director, with_server }

with scenarios
with Keys, keys.KeyChecks = center.fake_keys()

test "children are listed a page at a time, and a name can be mended" {
  with_server(() => {
    (_, bo) = (add_child("Ada", "2026-06-01"), add_child("Bp", "2024-02-29"))
    expect director().patch("/children/{bo}", `{"name":"Bo"}`).status() == 204
    next = director().get("/children?limit=1").text_at("next")
    expect director().get("/children?after={next}").json_at("items")
      == `[{"id":2,"name":"Bo","born_on":"2024-02-29"}]`
  })
}

test "a birth date has to be a real day that has come" {
  with_server(() => {
    for day in ["2027-03-02", "2026-02-29", "0000-01-01", "soon"] {
      body = json.object().put("name", "Ada").put("born_on", day).finish()
      expect director().post("/children", body).status() == 400
    }

    expect add_child("Ada", "2027-03-01") > 0
  })
}
