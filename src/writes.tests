// What holds for every write, whichever route it's for.
import keys
import server/scenarios { Reply, TestClient, kill, move_clock, start }
import server/test_db
import ./center { director, ids_in, it_is, ned_for_ada, outcome, send, under, with_ada }
import ./times { at, moment }

with scenarios
with Keys, keys.KeyChecks = center.fake_keys()

fn adas_guardians() -> List<Int> { ids_in(director().get("/children/1/guardians"), "items") }

data Write { route: Text, path: Text, body: Text }

fn Write.method(self) -> Str { @route.cut(' ').0 }
fn Write.key(self) -> Text { @route.replace(" ", "") }

fn Write.send(self, client: TestClient = director()) -> Reply {
  client.call(@method(), @path, @body)
}

// A request to each route that writes. They all work, if they're sent in order after `with_ada`.
fn every_write() -> List<Write> {
  (ducks, bears, name) = (center.to_room(1), center.to_room(2), `{"name":"Cy"}`)
  rows: List<(Str, Str, Str)> = [
    ("PUT /ratios", "", `{"bands":[{"from_months":0,"children_per_adult":4}]}`),
    ("POST /rooms", "", `{"name":"Hall"}`),
    ("POST /guardians", "", name),
    ("POST /children", "", `{"name":"Ben","born_on":"2026-06-01"}`),
    ("POST /staff", "", `{"name":"Di","role":"teacher"}`),
    ("PATCH /rooms/:id", "3", name),
    ("PATCH /guardians/:id", "2", name),
    ("PATCH /children/:id", "2", name),
    ("PATCH /staff/:id", "4", name),
    ("POST /staff/:id/token", "4", ""),
    ("DELETE /staff/:id/token", "4", ""),
    ("PUT /children/:child_id/guardians/:guardian_id", "2", `{"last_day":"2027-03-09"}`),
    ("POST /staff/:id/arrival", "4", ducks),
    ("POST /staff/:id/move", "4", bears),
    ("POST /staff/:id/break_start", "4", ""),
    ("POST /staff/:id/break_end", "4", ducks),
    ("POST /children/:id/arrival", "2", ducks),
    ("POST /children/:id/move", "2", bears),
    ("POST /moves", "", `{"children":[{"id":2,"room_id":1}],"staff":[{"id":4,"room_id":2}]}`),
    ("POST /children/:id/pickup", "2", `{"guardian_id":2}`),
    ("POST /staff/:id/departure", "4", ""),
    ("DELETE /children/:child_id/guardians/:guardian_id", "2", ""),
    ("POST /children/:id/corrections", "1", `{"reason":"Never came","void":[3]}`),
    (
      "POST /staff/:id/corrections",
      "1",
      `{"reason":"Forgot","add":[{"at":"2027-03-02T13:00:00Z","action":"arrival","room_id":1}]}`,
    ),
    ("POST /children/:id/birth_date", "2", `{"reason":"Typo","born_on":"2026-06-02"}`),
  ]

  rows.map(((route, id, body)) => {
    pattern = route.cut(' ').1 else panic("a route has a path")
    Write { route, path: scenarios.fill_in_path(pattern, [id])[0], body }
  })
}

test "the tests of every write leave out no route" {
  center.with_server(() => {
    served = scenarios.served_routes().filter(((method, _)) => method != "GET")
    expect served.map(((method, pattern)) => "{method} {pattern}").sorted()
      == every_write().map(write => write.route).sorted()
  })
}

// Every row but those of the idempotency keys, which come and go by themselves.
fn all_rows() -> List<List<Text?>> {
  test_db.rows("""
    select table_to_xml(tablename::regclass, true, false, '')::text from pg_tables
    where schemaname = 'public' and tablename <> 'acted_once' order by tablename
    """)
}

// ## Repeats

fn restart() {
  kill()
  start([])
}

test "a late repeat of an authorization doesn't undo its revocation" {
  with_ada(day: 5, open => {
    expect under("k1").put(ned_for_ada, "").status() == 204
    it_is(at("10:00", 5))
    expect director().delete(ned_for_ada).status() == 204

    for later in [at("08:00", 8), moment("2027-04-03T08:00:00-05:00")] {
      it_is(later)
      expect under("k1").put(ned_for_ada, "").status() == 204
      expect adas_guardians() == [1]
      expect outcome(open.ann.release(1, 2)) == "not_authorized"
      restart()
    }

    expect under("k2").put(ned_for_ada, "").status() == 204
    expect adas_guardians() == [1, 2]
  })
}

test "a late repeat of a pickup doesn't sign out a child who has come back" {
  with_ada(day: 5, open => {
    ann = open.ann.under("k3")
    it_is(at("17:00", 5))
    friday = ann.release(1, 1)
    expect friday.status() == 201

    it_is(at("08:00", 8))
    center.begin_new_shifts(open.ducks)
    expect outcome(send("/children/1/arrival", open.ducks)) == "201"
    it_is(at("09:00", 8))
    monday = ann.release(1, 1)
    expect monday.status() == 201 and monday.body == friday.body
    expect ids_in(director().get("/rooms/{open.ducks}"), "children") == [1]
    expect outcome(ann.release(1, 2)) == "key_reused"
  })
}

test "a refused write uses up no key" {
  with_ada(open => {
    ann = open.ann.under("k1")
    expect outcome(ann.step("break_start")) == "short_of_adults"
    expect outcome(open.bo.step("move", open.ducks)) == "201"

    (saved, repeat) = (ann.step("break_start"), ann.step("break_start"))
    expect saved.status() == 201 and repeat.status() == 201
    expect repeat.body == saved.body
  })
}

test "a key is one person's, and outlasts their token" {
  with_ada(open => {
    (path, to_bears) = ("/children/1/move", center.to_room(open.bears))
    first = under("k2", open.ann.client).post(path, to_bears)
    expect first.status() == 201
    expect outcome(under("k2", open.bo.client).post(path, to_bears)) == "out_of_place"

    repeat = under("k2", center.with_new_token("Ann", open.ann.id)).post(path, to_bears)
    expect repeat.status() == 201 and repeat.body == first.body
  })
}

type Hours = Int where 0 <= it <= 720

test "any write that's repeated within 30 days gets its first reply, and changes nothing" (
  hours: Hours,
  restarts: Bool,
) {
  set_time_limit(5m)
  with_ada(_ => {
    // A token is never stored, so a repeat of that route makes another.
    keyed = every_write().filter(write => write.route != "POST /staff/:id/token")
    replies = keyed.map(write => write.send(under(write.key())))
    expect replies.all(reply => reply.status() < 300)
    saved = all_rows()

    // A day may have 25 hours.
    for pause in [1h * hours, 1h * (721 - hours)] {
      move_clock(pause)
      if restarts { restart() }
      for i, write in keyed {
        again = write.send(under(write.key()))
        expect (again.status(), again.body) == (replies[i].status(), replies[i].body)
      }

      expect all_rows() == saved
    }
  })
}

test "a key is forgotten after 31 days, and can then be used for as long again" {
  center.with_server(() => {
    ids = [0h, 743h, 2h, 743h, 2h].map(pause => {
      move_clock(pause)
      under("k").post("/guardians", `{"name":"Mae"}`).int_at("id")
    })

    expect ids == [1, 1, 2, 2, 3]
  })
}

// ## Input that would be ignored

test "a last day in the address is refused, and neither authorizes nor removes a last day" {
  with_ada(_ => {
    misplaced = "{ned_for_ada}?last_day=2027-03-02"
    expect director().put(misplaced, "").status() == 400
    expect adas_guardians() == [1]

    expect director().put(ned_for_ada, `{"last_day":"2027-03-02"}`).status() == 204
    expect director().put(misplaced, "").status() == 400
    expect director().get("/children/1/guardians").text_at("items.1.last_day") == "2027-03-02"
  })
}

test "a time in a move's address is refused, and a read still takes a query" {
  with_ada(open => {
    path = "/staff/{open.bo.id}/move?at=2027-03-02T12:00:00Z"
    expect open.bo.client.post(path, center.to_room(open.ducks)).status() == 400
    expect ids_in(director().get("/rooms/{open.bears}"), "adults") == [open.bo.id]

    expect outcome(send("/staff/{open.bo.id}/move?", open.ducks)) == "201"

    _ = center.add_child("Ben", center.baby)
    expect ids_in(director().get("/children?limit=1"), "items") == [1]
  })
}

test "a write's query is refused before its route or its caller is checked" {
  with_ada(_ => {
    for (path, status) in [("/rooms", 401), ("/nowhere", 404)] {
      expect scenarios.anonymous().post(path, `{"name":"Hall"}`).status() == status
      expect scenarios.anonymous().post("{path}?a=1", `{"name":"Hall"}`).status() == 400
    }
  })
}

// Sends each write in all of its spoiled forms, and then as it should be.
fn expect_refusals(spoil: fn(Write) -> List<Write>) {
  with_ada(_ => {
    for write in every_write() {
      saved = all_rows()
      for spoiled in spoil(write) {
        refusal = spoiled.send(under(write.key()))
        expect refusal.status() == 400
        expect not refusal.text_at("error").is_empty()
      }

      expect all_rows() == saved
      expect write.send(under(write.key())).status() < 300
    }
  })
}

type Word = Text where 1 <= it.size <= 20

test "any write with something after a ? is refused with a reason, and changes nothing" (
  word: Word,
) {
  set_time_limit(5m)
  part = word.percent_encode()
  queries: List<Text> = [part, "{part}=", "={part}", "limit={part}", "&", "?"]
  expect_refusals(write => queries.map(query => Write {
    ..copy write,
    path: "{write.path}?{query}",
  }))
}

test "a departure or a break with an earlier time is refused, and so is a revocation with a last day" {
  with_ada(open => {
    it_is(at("17:00"))
    (bo, whose) = (open.bo.client, "/staff/{open.bo.id}")
    for step in ["departure", "break_start"] {
      refusal = bo.post("{whose}/{step}", `{"at": "2027-03-02T21:00:00Z"}`)
      expect refusal.status() == 400 and refusal.contains("takes no body")
    }

    expect ids_in(director().get("/rooms/{open.bears}"), "adults") == [open.bo.id]
    expect director().get("{whose}/entries").int_at("items.size") == 1
    expect bo.post("{whose}/break_start", `{}`).status() == 201
    expect bo.post("{whose}/departure", "").status() == 201

    expect director()
        .call("DELETE", "/children/1/guardians/1", `{"last_day": "2027-03-09"}`)
        .status()
      == 400
    expect adas_guardians() == [1]
  })
}

// The body with one more field, in each of its objects in turn.
fn with_field(body: Str, field: Str) -> List<Text> {
  if body.is_empty() { return ["\{{field}}"] }
  var bodies = List<Text>()
  for i, byte in body.bytes {
    if byte == '{' { bodies.push("{body[..=i]}{field},{body[i + 1..]}") }
  }

  bodies
}

test "any write with more in its body than it reads is refused with a reason, and changes nothing" (
  word: Word,
) {
  set_time_limit(5m)
  text = json.quote("?{word}")  // No field has such a name.
  expect_refusals(write => {
    bodies = with_field(write.body, "{text}:1")
      + with_field(write.body, "{text}:null")
      + [text, "{write.body}\{}{text}", "[{write.body}]", "null", " "]
    bodies.map(body => Write { ..copy write, body })
  })
}

test "any write that takes no body accepts an empty object" {
  nothing = each("\{}", " \{ }\n")
  with_ada(_ => {
    for write in every_write() {
      sent = if write.body.is_empty() { Write { ..copy write, body: nothing } } else { write }
      expect sent.send().status() < 300
    }
  })
}
