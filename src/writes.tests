// What holds for every write, whichever route it's for.
import keys
import server/scenarios { Reply, TestClient, kill, start }
import ./center { at, director, ids_in, it_is, moment, outcome, send }

with scenarios
with Keys, keys.KeyChecks = center.fake_keys()

const ned_for_ada: Str = "/children/1/guardians/2"

// It's 08:00 on that day of March, and Ada is in Ducks with Ann. Bo is alone in Bears. Mae is
// guardian 1 and is authorized for Ada, and Ned is guardian 2 and isn't.
fn with_ada(day: Int, scene: fn(center.OpenCenter)) {
  center.with_server(() => {
    it_is(at("08:00", day))
    open = center.open_center()
    _ = center.add_guardian("Mae", open.admit("2026-06-01", open.ducks))
    _ = director().post("/guardians", `{"name":"Ned"}`)
    scene(open)
  })
}

fn adas_guardians() -> List<Int> { ids_in(director().get("/children/1/guardians"), "items") }

// ## Repeats

fn under(key: Str, client: TestClient = director()) -> TestClient {
  client.with_header("idempotency-key", key)
}

fn restart() {
  kill()
  start([])
}

test "a late repeat of an authorization doesn't undo its revocation" {
  with_ada(5, open => {
    expect under("k1").put(ned_for_ada, "").status() == 204
    it_is(at("10:00", 5))
    expect director().delete(ned_for_ada).status() == 204

    for later in [at("08:00", 8), moment("2027-04-03T08:00:00-05:00")] {
      it_is(later)
      expect under("k1").put(ned_for_ada, "").status() == 204
      expect adas_guardians() == [1]
      expect outcome(open.ann.release(1, 2)) == "not_authorized"
      restart()
    }

    expect under("k2").put(ned_for_ada, "").status() == 204
    expect adas_guardians() == [1, 2]
  })
}

test "a late repeat of a pickup doesn't sign out a child who has come back" {
  with_ada(5, open => {
    ann = center.Teacher { id: open.ann.id, client: under("k3", open.ann.client) }
    it_is(at("17:00", 5))
    friday = ann.release(1, 1)
    expect friday.status() == 201

    it_is(at("08:00", 8))
    center.begin_new_shifts(open.ducks)
    expect outcome(send("/children/1/arrival", open.ducks)) == "201"
    it_is(at("09:00", 8))
    monday = ann.release(1, 1)
    expect monday.status() == 201 and monday.body == friday.body
    expect ids_in(director().get("/rooms/{open.ducks}"), "children") == [1]
    expect outcome(ann.release(1, 2)) == "key_reused"
  })
}
