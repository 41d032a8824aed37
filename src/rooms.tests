import keys
import server/scenarios
import ./center { add_room, director, with_server }

with scenarios
with Keys, keys.KeyChecks = center.fake_keys()

test "each room has a name of its own" {
  with_server(() => {
    (_, bears) = (add_room("Ducks"), add_room("Baers"))
    expect director().post("/rooms", `{"name":"Ducks"}`).status() == 409
    expect director().patch("/rooms/{bears}", `{"name":"Ducks"}`).status() == 409
    expect director().patch("/rooms/{bears}", `{"name":"Bears"}`).status() == 204
    expect director().get("/rooms").text_at("items.1.name") == "Bears"
  })
}
