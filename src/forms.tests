import keys
import server/scenarios { Reply }
import ./center { director, with_ada }

with scenarios
with Keys, keys.KeyChecks = center.fake_keys()

fn post_guardian(body: Str) -> Reply { director().post("/guardians", body) }

test "a name has up to 200 characters and a reason up to 2,000, however many bytes they take" {
  with_ada(_ => {
    for (extra, status) in [(0, 201), (1, 400)] {
      named = json.object().put("name", "é".repeat(200 + extra)).finish()
      expect post_guardian(named).status() == status

      reason = "é".repeat(2000 + extra)
      corrected = json.object().put("reason", reason).put("born_on", "2026-06-02").finish()
      expect director().post("/children/1/birth_date", corrected).status() == status
    }
  })
}

test "a body has up to 64 KiB" {
  with_ada(_ => {
    expect post_guardian(`{"name":"Mae"}`.pad_end(65_536)).status() == 201
    expect post_guardian(`{"name":"Mae"}`.pad_end(65_537)).status() == 413
  })
}

test "a page has up to 200 items" {
  with_ada(_ => {
    center.behind_the_routes("insert into guardian (name) select n from generate_series(3, 201) n")
    for path in ["/guardians", "/guardians?limit=200"] {
      page = director().get(path)
      expect page.int_at("items.size") == 200
      rest = director().get("/guardians?after={page.text_at("next")}")
      expect center.ids_in(rest, "items") == [201]
    }

    for limit in [0, 201] {
      expect director().get("/guardians?limit={limit}").status() == 400
    }
  })
}
