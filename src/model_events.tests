// Plays events on the service and on the model together, and expects each reply to be what the
// model makes of it.
import json
import server/db
import server/scenarios { Reply, kill, move_clock, start, wait }
import server/test_db
import ./center { add_child, director, ids_in, outcome }
import ./deeds { Deed }
import ./plain_model { Authorization, Model, Someone, is_on, younger_twin }
import ./story { Line }
import ./times { days_from_march }

pub type RoomId = Int where 1 <= it <= 2
pub type GuardianId = Int where 1 <= it <= 4
pub type ChildId = Int where 1 <= it <= 5

// Counts back from the latest entry or moment, and wraps around.
pub type Back = Int where 0 <= it <= 7

// A last day, in days from today.
pub type DaysAhead = Int where -2 <= it <= 2

// An adult who leaves takes a break, and a child is picked up.
pub type Aim = go(RoomId) | leave(GuardianId) | depart | slip_out

pub type Event =
  | step(Someone, Aim)
  | everyone_goes(RoomId)
  | correct(Someone, void: Back?, add: (Back, Aim)?)
  | toggle_guardian(ChildId, GuardianId)
  | authorize(ChildId, GuardianId, last_day: DaysAhead?)
  | toggle_table
  | toggle_birth_date
  | half_a_shift_passes
  | hours_pass
  | crash

// Every child begins with the first two guardians. Nobody has the other two yet.
pub fn open_model() -> Model {
  var records = Map.of(Someone.all, one => (one, List<Line>()))
  for (one, room_id) in [(Someone.ann, 1), (Someone.bo, 2)] {
    arrival = director().get("{one.path()}/entries")
    at = center.moment_of(arrival, "items.0.at")
    records[one].push(Line { at, deed: :arrival(room_id), id: arrival.int_at("items.0.id") })
  }

  for born_on in Someone.all.filter_map(one => one.born_on) { _ = add_child("Kid", born_on) }
  for _ in 1..=4 { _ = director().post("/guardians", `{"name":"Mae"}`) }
  var model = Model { records, moments: [next_moment()] }
  for child_id in 1..=5 {
    for guardian_id in 1..=2 { model.toggle_guardian(child_id, guardian_id) }
  }

  model.moments.push(next_moment())
  model
}

pub fn play(edit model: Model, event: Event) {
  match event {
    :step(one, aim) => model.step(one, aim)
    :everyone_goes(room_id) => model.everyone_goes(room_id)
    :correct(one, void, add) => model.correct(one, void, add)
    :toggle_guardian(child_id, guardian_id) => model.toggle_guardian(child_id, guardian_id)
    :authorize(child_id, guardian_id, last_day) => model.authorize(child_id, guardian_id, last_day)
    :toggle_table => {
      model.strict_table.push(model.soon())
      is_strict = is_on(model.strict_table, model.soon())
      model.expect_shortages(
        center.set_ratios(if is_strict { [(0, 1), (12, 2)] } else { [(0, 2), (12, 3)] })
      )
      model.strict_table[model.strict_table.size - 1] = latest_table_since()
    }
    :toggle_birth_date => {
      model.is_twin_younger = not model.is_twin_younger
      born_on = if model.is_twin_younger { younger_twin } else { center.toddler }
      model.expect_shortages(center.set_birth_date(Someone.twin.id, born_on))
    }
    :half_a_shift_passes => move_clock(7h)
    // The first of these ends at 21:00, when it's already the next day in UTC.
    :hours_pass => {
      move_clock(18h)
      model.begin_new_shifts()
    }
    :crash => {
      kill()
      start([])
    }
  }

  model.moments.push(next_moment())
}

// ## Each kind of event

fn deed_for(one: Someone, last: Deed, aim: Aim) -> Deed {
  match aim {
    :go(room_id) if last.room_id() is not none => :move(room_id)
    :go(room_id) => if last is :break_start { :break_end(room_id) } else { :arrival(room_id) }
    :leave(guardian_id) => if one.is_child() { :pickup(guardian_id) } else { :break_start }
    :depart => if one.is_child() { :pickup(1) } else { :departure }
    :slip_out => :unauthorized_exit
  }
}

fn Model.step(edit self, one: Someone, aim: Aim) {
  deed = deed_for(one, @last_deed(one, @now()), aim)
  reply = director().post("{one.path()}/{deed.action()}", deed.body())
  expect outcome(reply) == @verdict([one], deed)
  if reply.status() == 201 {
    @records[one].push(Line { at: center.moment_of(reply), deed, id: reply.int_at("id") })
  }
}

data Move is json.Json { id: Int, room_id: Int }
data Moved is json.Json { entries: List<MovedOne> }
data MovedOne is json.Json { id: Int, at: Moment, child_id: Int?, staff_id: Int? }

fn Model.everyone_goes(edit self, room_id: Int) {
  movers = @recorded_in(3 - room_id, @now())
  kids = movers.filter(one => one.is_child()).map(one => Move { id: one.id, room_id })
  adults = movers.filter(one => not one.is_child()).map(one => Move { id: one.id, room_id })
  reply =
    director().post("/moves", json.object().put("children", kids).put("staff", adults).finish())
  expect outcome(reply) == if movers.is_empty() { "400" } else { @verdict(movers, :move(room_id)) }
  if reply.status() != 201 { return }

  saved = json.decode<Moved>(reply.body).entries
  expect saved.size == movers.size
  for one in movers {
    entry = saved.first_where(
      each => one.id == if one.is_child() { each.child_id } else { each.staff_id }
    ) else panic("everyone who moved has an entry")
    @records[one].push(Line { at: entry.at, deed: :move(room_id), id: entry.id })
  }
}

fn pick<T: Copy>(items: [T], back: Back) -> T { items[items.size - 1 - back % items.size] }

fn Model.correct(edit self, one: Someone, to_void: Back?, to_add: (Back, Aim)?) {
  var void = List<Line>(), add = List<Line>()
  if to_void is some(back) and not @records[one].is_empty() { void.push(pick(@records[one], back)) }

  var kept = copy self
  kept.records[one].retain(line => not void.has(line))
  if to_add is some((back, aim)) {
    at = pick(@moments, back)
    add.push(Line { at, deed: deed_for(one, kept.last_deed(one, at), aim) })
  }

  expected = if void.is_empty() and add.is_empty() {
    "400"
  } else if story.fault(one.is_child(), kept.records[one] + add) is some(code) {
    code
  } else if add.all(line => @is_authorized(one, line)) {
    "201"
  } else {
    "not_authorized"
  }

  reply = story.correct(one.path(), edit @records[one], void, add)
  expect outcome(reply) == expected
  if reply.status() != 201 { return }

  @expect_shortages(reply)
  @added += ids_in(reply, "added")
  @voided += void.map(line => (one, line.at))
}

fn Model.toggle_guardian(edit self, child_id: Int, guardian_id: Int) {
  soon = @soon()
  path = "/children/{child_id}/guardians/{guardian_id}"
  edit authorizations = @authorizations.get_or_insert((child_id, guardian_id), [])
  if edit authorizations.first_where(one => one.covers(soon)) is some(current) {
    current.revoked_at = soon
    expect director().delete(path).status() == 204
  } else {
    authorizations.push(Authorization { from: soon, last_day: none })
    expect director().delete(path).status() == 404
    expect director().put(path, "").status() == 204
  }
}

fn Model.authorize(edit self, child_id: Int, guardian_id: Int, ahead: DaysAhead?) {
  (soon, last_day) = (@soon(), ahead.map(days => @today() + days))
  body = json.object().put("last_day", last_day.map(day => days_from_march(day))).finish()
  reply = director().put("/children/{child_id}/guardians/{guardian_id}", body)

  var next = copy self
  edit authorizations = next.authorizations.get_or_insert((child_id, guardian_id), [])
  if edit authorizations.first_where(one => one.covers(soon)) is some(current) {
    current.last_day = last_day
  } else if ahead is some(days) and days < 0 {
    expect reply.status() == 400 and reply.text_at("code") == "past"
    return
  } else {
    authorizations.push(Authorization { from: soon, last_day })
  }

  keeps_pickups = @records.all((one, lines) => lines.all(line => next.is_authorized(one, line)))
  expect outcome(reply) == if keeps_pickups { "204" } else { "later_pickup" }
  if keeps_pickups { @authorizations = next.authorizations }
}

// Each adult who is overdue in a room signs out, and in again.
fn Model.begin_new_shifts(edit self) {
  @moments.push(next_moment())
  for room_id in 1..=2 {
    for one in @overdue_in(room_id, @now()) {
      play(edit self, :step(one, :depart))
      play(edit self, :step(one, :go(room_id)))
    }
  }
}

// No reply says exactly when a table was set.
fn latest_table_since() -> Moment {
  with db.Pool = db.new_pool(), db.Db = test_db.of_scene() {
    db.one<Moment>("select since from ratio_band order by since desc limit 1")
      else panic("one was set")
  }
}

fn next_moment() -> Moment {
  wait(1s)
  center.moment_of(director().get("/rooms/1"))
}

fn Model.expect_shortages(self, reply: Reply) {
  listed =
    List.filled_by(reply.int_at("shortages.size"), i => reply.int_at("shortages.{i}.room_id"))
  expect listed == [1, 2].filter(room_id => @is_short(room_id, @soon()))
}
