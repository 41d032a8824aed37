import keys
import tasks
import server/scenarios { anonymous, wait }
import server/test_db
import ./center { add_teacher, director, outcome, with_new_token, with_server, with_token }

with scenarios
with Keys, keys.KeyChecks = center.fake_keys()

test "the first director signs in with the token in the settings, and a stranger can't" {
  with_server(() => {
    expect director().get("/me").body == `{"id":1,"name":"Director","role":"director"}`
    expect anonymous().get("/me").status() == 401
    expect with_token("guesser", "a token that nobody was given").get("/me").status() == 401
  })
}

test "only a director hands out tokens, and a replaced or revoked one stops working" {
  with_server(() => {
    ann = add_teacher("Ann")
    expect ann.client.get("/me").text_at("role") == "teacher"
    expect ann.client.post("/staff/{ann.id}/token", "").status() == 403

    again = with_new_token("Ann", ann.id)
    expect ann.client.get("/me").status() == 401 and again.get("/me").status() == 200

    expect director().delete("/staff/{ann.id}/token").status() == 204
    expect again.get("/me").status() == 401

    expect director().post("/staff/99/token", "").status() == 404
    expect director().delete("/staff/1/token").text_at("code") == "fixed_token"
  })
}

test "a teacher whose token is revoked still counts, until the director records their departure" {
  center.with_ada(open => {
    bo = "/staff/{open.bo.id}"
    expect director().delete("{bo}/token").status() == 204
    expect center.ids_in(director().get("/rooms/{open.bears}"), "adults") == [open.bo.id]
    expect outcome(center.send("/children/1/move", open.bears)) == "201"

    expect outcome(open.bo.step("departure")) == "401"
    expect outcome(director().post("{bo}/departure", "")) == "short_of_adults"
  })
}

test "a change that's on its way when its token is revoked isn't saved" {
  // After a long wait, the library checks the sign-in again by itself, and drops the request.
  (delay, refusal) = each((1s, 401), (10s, 503))
  with_server(() => {
    id = director().post("/staff", `{"name":"Deputy","role":"director"}`).int_at("id")
    deputy = with_new_token("Deputy", id)
    statuses = tasks.map_index(2, i => {
      if i == 0 {
        return deputy.with_slow_body(delay).patch("/staff/1", `{"name":"Gone"}`).status()
      }

      wait(delay / 2)
      director().delete("/staff/{id}/token").status()
    })

    expect statuses == [refusal, 204]
    expect director().get("/me").text_at("name") == "Director"
  })
}

test "a name can be mended, but can't be blank or hold a NUL" {
  with_server(() => {
    ann = add_teacher("Anm")
    expect director().patch("/staff/{ann.id}", `{"name":"Ann"}`).status() == 204
    expect director().patch("/staff/{ann.id}", `{"name":" "}`).status() == 400
    expect director().patch("/staff/{ann.id}", `{"name":"A\u0000"}`).status() == 400
    expect ann.client.get("/staff").text_at("items.1.name") == "Ann"
  })
}

test "a change to one member of staff leaves the others' names and tokens alone" {
  with_server(() => {
    (ann, bo, cy) = (add_teacher("Ann"), add_teacher("Bp"), add_teacher("Cy"))
    expect director().patch("/staff/{bo.id}", `{"name":"Bo"}`).status() == 204
    expect director().delete("/staff/{bo.id}/token").status() == 204
    expect bo.client.get("/me").status() == 401
    expect [ann, cy].map(other => other.client.get("/me").text_at("name")) == ["Ann", "Cy"]
  })
}

test "a token is never stored, even for a request that may be sent again" {
  with_server(() => {
    ann = add_teacher("Ann")
    retrying = center.under("k")
    tokens = [0, 1].map(_ => retrying.post("/staff/{ann.id}/token", "").text_at("token"))
    expect tokens.map(token => with_token("Ann", token).get("/me").status()) == [401, 200]

    stored = test_db.rows("select schema_to_xml('public', true, false, '')::text")[0][0] else ""
    expect stored.contains("Ann") and not tokens.any(token => stored.contains(token))
  })
}
