// Tests of the whole service.
import json
import keys
import server/scenarios { Reply, kill, start, wait }
import ./center { add_child, add_guardian, director, ids_in, outcome, send, with_open_center }

with scenarios
with Keys, keys.KeyChecks = center.fake_keys()

// ## A model
// It's written from the spec's words, and calls none of the service's rules.

// A child's guardian has the same id as the child.
table Someone | id: Int | months: Int? {
  baby        | 1       | 6
  toddler     | 2       | 24
  twin        | 3       | 24
  eldest      | 4       | 36
  ann         | 2       | none
  bo          | 3       | none
}

type RoomId = Int where 1 <= it <= 2
type GuardianId = Int where 1 <= it <= 4

type Event =
  | go(Someone, RoomId)
  | everyone_goes(RoomId)
  | leave(Someone, GuardianId)
  | toggle_guardian(GuardianId)
  | toggle_table
  | crash

type Events = List<Event> where it.size <= 16

data Model { rooms: Map<Someone, Int>, revoked: Set<Int> = Set(), is_strict: Bool = false }

fn Model.in_room(self, room_id: Int) -> List<Someone> {
  Someone.all.filter(one => @rooms.get(one) == room_id)
}

fn Model.limit(self, room_id: Int) -> Int? {
  youngest = try @in_room(room_id).filter_map(one => one.months).min()
  (if youngest < 12 { 2 } else { 3 }) - if @is_strict { 1 } else { 0 }
}

fn Model.is_short(self, room_id: Int) -> Bool {
  limit = @limit(room_id) else return false
  here = @in_room(room_id)
  here.count(one => one.months is not none) > limit * here.count(one => one.months is none)
}

// Takes on `next` unless it has a short room that lost an adult or gained a child.
fn Model.attempt(edit self, next: Model) -> Text {
  for room_id in 1..=2 {
    (was, will_be) = (@in_room(room_id), next.in_room(room_id))
    is_strained = was.any(one => one.months is none and not will_be.has(one))
      or will_be.any(one => one.months is not none and not was.has(one))
    if is_strained and next.is_short(room_id) { return "short_of_adults" }
  }

  self = next
  "201"
}

fn Someone.path(self) -> Text {
  if @months is none { "/staff/{@id}" } else { "/children/{@id}" }
}

data Move is json.Json { id: Int, room_id: Int }

fn move_together(movers: [Someone], room_id: Int) -> Reply {
  kids = movers.filter(one => one.months is not none).map(one => Move { id: one.id, room_id })
  adults = movers.filter(one => one.months is none).map(one => Move { id: one.id, room_id })
  director().post("/moves", json.object().put("children", kids).put("staff", adults).finish())
}

// Sends the event to the service, and expects what the model makes of it.
fn Model.play(edit self, event: Event) {
  var next = copy self
  match event {
    :go(one, room_id) => {
      action = if @rooms.has(one) {
        "move"
      } else if one.months is none {
        "break_end"
      } else {
        "arrival"
      }

      next.rooms[one] = room_id
      expected = if @rooms.get(one) == room_id { "out_of_place" } else { @attempt(next) }
      expect outcome(send("{one.path()}/{action}", room_id)) == expected
    }
    :everyone_goes(room_id) => {
      movers = @in_room(3 - room_id)
      for one in movers { next.rooms[one] = room_id }
      expected = if movers.is_empty() { "400" } else { @attempt(next) }
      expect outcome(move_together(movers, room_id)) == expected
    }
    :leave(one, guardian_id) => {
      _ = next.rooms.swap_remove(one)
      is_child = one.months is not none
      expected = if not @rooms.has(one) {
        "out_of_place"
      } else if is_child and (guardian_id != one.id or @revoked.has(guardian_id)) {
        "not_authorized"
      } else {
        @attempt(next)
      }

      body = json.object().put("guardian_id", guardian_id).finish()
      reply = if is_child {
        director().post("{one.path()}/pickup", body)
      } else {
        director().post("{one.path()}/break_start", "")
      }

      expect outcome(reply) == expected
    }
    :toggle_guardian(id) => if @revoked.has(id) {
      _ = @revoked.swap_remove(id)
      expect director().put("/children/{id}/guardians/{id}", "").status() == 204
    } else {
      @revoked.add(id)
      expect director().delete("/children/{id}/guardians/{id}").status() == 204
    }
    :toggle_table => {
      @is_strict = not @is_strict
      set = center.set_ratios(if @is_strict { [(0, 1), (12, 2)] } else { [(0, 2), (12, 3)] })
      expect set.int_at("shortages.size") == [1, 2].count(room_id => @is_short(room_id))
    }
    :crash => {
      kill()
      start([])
    }
  }
}

fn Model.expect_report(self, room_id: Int, report: Reply) {
  here = @in_room(room_id)
  expect ids_in(report, "children") == here.filter(one => one.months is not none).map(one => one.id)
  expect ids_in(report, "adults") == here.filter(one => one.months is none).map(one => one.id)
  expect report.json_at("ratio.children_per_adult") == json.encode(@limit(room_id))
  expect report.text_at("ratio.status") == if @is_short(room_id) { "short" } else { "covered" }
}

test "the service agrees with the model after each event, and about each past moment" (
  events: Events,
) {
  set_time_limit(5m)
  with_open_center(_ => {
    for born_on in [center.baby, center.toddler, center.toddler, "2024-03-01"] {
      _ = add_guardian("Mae", add_child("Kid", born_on))
    }

    var model = Model { rooms: Map.of_pairs([(Someone.ann, 1), (Someone.bo, 2)]) }
    var past = List<(Moment, Model)>()
    opening: List<Event> = [:go(:baby, 1), :go(:toddler, 2), :go(:twin, 2)]
    for event in opening + events {
      model.play(event)
      wait(1s)
      past.push((center.moment_of(director().get("/rooms/1")), model))
    }

    for (at, then) in past {
      for room_id in 1..=2 {
        then.expect_report(room_id, director().get("/rooms/{room_id}/history?at={at}"))
      }
    }
  })
}
