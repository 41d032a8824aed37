import keys
import server/scenarios { anonymous }
import ./center { director, with_server, with_token }

with scenarios
with Keys, keys.KeyChecks = center.fake_keys()

test "the first director signs in with the token in the settings, and a stranger can't" {
  with_server(() => {
    expect director().get("/me").body == `{"id":1,"name":"Director","role":"director"}`
    expect anonymous().get("/me").status() == 401
    expect with_token("guesser", "a token that nobody was given").get("/me").status() == 401
  })
}
