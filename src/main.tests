// Tests of the whole service.
import json
import time
import server/scenarios { Reply, kill, move_clock, start, wait }
import server/test_db
import ./center { add_child, director, ids_in, outcome, with_open_center }
import ./deeds { Deed }
import ./story { Line }
import ./times { days_from_march }

with scenarios
with Keys, keys.KeyChecks = center.fake_keys()

// ## A model
// It's written from the spec's words, and calls none of the service's rules.

// The climber turns one on the second day.
table Someone | id: Int | born_on: Str? {
  baby        | 1       | "2026-09-01"
  toddler     | 2       | "2025-03-01"
  twin        | 3       | "2025-03-01"
  eldest      | 4       | "2024-03-01"
  climber     | 5       | "2026-03-02"
  ann         | 2       | none
  bo          | 3       | none
}

// The twin's birth date can be corrected to this, and back again.
const younger_twin: Str = "2026-03-03"

fn Someone.is_child(self) -> Bool { @born_on is not none }

fn Someone.path(self) -> Text {
  if @is_child() { "/children/{@id}" } else { "/staff/{@id}" }
}

type RoomId = Int where 1 <= it <= 2
type GuardianId = Int where 1 <= it <= 4
type ChildId = Int where 1 <= it <= 5

// Counts back from the latest entry or moment, and wraps around.
type Back = Int where 0 <= it <= 7

// A last day, in days from today.
type DaysAhead = Int where -2 <= it <= 2

// An adult who leaves takes a break, and a child is picked up.
type Aim = go(RoomId) | leave(GuardianId) | depart | slip_out

type Event =
  | step(Someone, Aim)
  | everyone_goes(RoomId)
  | correct(Someone, void: Back?, add: (Back, Aim)?)
  | toggle_guardian(ChildId, GuardianId)
  | authorize(ChildId, GuardianId, last_day: DaysAhead?)
  | toggle_table
  | toggle_birth_date
  | half_a_shift_passes
  | hours_pass
  | crash

// At most 24 events can't reach April, so each child has at most one more month to complete.
type Events = List<Event> where it.size <= 24

// Days are counted from March 1. The clocks go forward during day 13.
fn day_begins(day: Int) -> Moment {
  times.at("00:00", day: 1) + 24h * day - if day > 13 { 1h } else { 0h }
}

data Authorization { from: Moment, last_day: Int?, revoked_at: Moment? = none }

fn Authorization.covers(self, at: Moment) -> Bool {
  if @last_day is some(day) and at >= day_begins(day + 1) { return false }
  if @revoked_at is some(end) and at >= end { return false }
  @from <= at
}

data Model {
  records: Map<Someone, List<Line>>,
  moments: List<Moment>,  // There's one before each event, and the last is the present.
  authorizations: Map<(Int, Int), List<Authorization>> = Map(),  // By child and guardian.

  // When the table was switched. It's strict after an odd number of switches.
  strict_table: List<Moment> = [],
  is_twin_younger: Bool = false,

  // The ids of the entries that corrections added, and the times of those that they voided.
  added: List<Int> = [],
  voided: List<(Someone, Moment)> = [],
}

fn is_on(switches: [Moment], at: Moment) -> Bool { switches.count(each => each <= at) % 2 == 1 }

fn Model.now(self) -> Moment { @moments[@moments.size - 1] }

// Stands for the time of the event that's being played.
fn Model.soon(self) -> Moment { @now() + 1us }

fn Model.today(self) -> Int {
  var day = 0
  while day_begins(day + 1) <= @now() { day += 1 }
  day
}

fn Model.authorization_at(self, child_id: Int, guardian_id: Int, at: Moment) -> Authorization? {
  (try @authorizations.get((child_id, guardian_id))).first_where(one => one.covers(at))
}

fn Model.last_deed(self, one: Someone, at: Moment) -> Deed {
  @records[one].last_where(line => line.at <= at)?.deed else :departure
}

fn Model.arrived_at(self, one: Someone, at: Moment) -> Moment? {
  @records[one].last_where(line => line.at <= at and line.deed is :arrival(_))?.at
}

fn Model.is_overdue(self, one: Someone, at: Moment) -> Bool {
  arrived_at = @arrived_at(one, at) else return false
  not one.is_child() and @last_deed(one, at) != :departure and arrived_at + 14h <= at
}

fn Model.recorded_in(self, room_id: Int, at: Moment) -> List<Someone> {
  Someone.all.filter(one => @last_deed(one, at).room_id() == room_id)
}

fn Model.in_room(self, room_id: Int, at: Moment) -> List<Someone> {
  @recorded_in(room_id, at).filter(one => not @is_overdue(one, at))
}

fn Model.overdue_in(self, room_id: Int, at: Moment) -> List<Someone> {
  @recorded_in(room_id, at).filter(one => @is_overdue(one, at))
}

fn Model.months(self, one: Someone, at: Moment) -> Int? {
  born_on = if one == :twin and @is_twin_younger { younger_twin } else { try one.born_on }
  [year, month, day] = born_on.split('-').map(part => part.to_int() else panic("it's a number"))
    else panic("it's a date")
  midnight = times.at("00:00", day)
  (2027 - year) * 12 + 3 - month - if at < midnight { 1 } else { 0 }
}

fn Model.limit(self, room_id: Int, at: Moment) -> Int? {
  youngest = try @in_room(room_id, at).filter_map(one => @months(one, at)).min()
  (if youngest < 12 { 2 } else { 3 }) - if is_on(@strict_table, at) { 1 } else { 0 }
}

fn Model.is_short(self, room_id: Int, at: Moment) -> Bool {
  limit = @limit(room_id, at) else return false
  here = @in_room(room_id, at)
  here.count(one => one.is_child()) > limit * here.count(one => not one.is_child())
}

fn Model.is_authorized(self, one: Someone, line: Line) -> Bool {
  :pickup(guardian_id) = line.deed else return true
  @authorization_at(one.id, guardian_id, line.at) is not none
}

fn deed_for(one: Someone, last: Deed, aim: Aim) -> Deed {
  match aim {
    :go(room_id) if last.room_id() is not none => :move(room_id)
    :go(room_id) => if last is :break_start { :break_end(room_id) } else { :arrival(room_id) }
    :leave(guardian_id) => if one.is_child() { :pickup(guardian_id) } else { :break_start }
    :depart => if one.is_child() { :pickup(1) } else { :departure }
    :slip_out => :unauthorized_exit
  }
}

// What the service should answer if these people all did this now.
fn Model.verdict(self, people: [Someone], deed: Deed) -> Text {
  if deed == :unauthorized_exit { return "404" }  // Only a correction can record one.

  line = Line { at: @soon(), deed }
  if deed != :departure and people.any(one => @is_overdue(one, line.at)) { return "shift_over" }

  var next = copy self
  for one in people {
    next.records[one].push(line)
    if story.fault(one.is_child(), next.records[one]) is some(code) { return code }
    if not @is_authorized(one, line) { return "not_authorized" }
  }

  for room_id in 1..=2 {
    (was, will_be) = (@in_room(room_id, line.at), next.in_room(room_id, line.at))
    is_strained = was.any(one => not one.is_child() and not will_be.has(one))
      or will_be.any(one => one.is_child() and not was.has(one))
    if is_strained and next.is_short(room_id, line.at) { return "short_of_adults" }
  }

  "201"
}

// ## Playing an event
// Each of these calls the service, and expects what the model makes of it.

fn Model.step(edit self, one: Someone, aim: Aim) {
  deed = deed_for(one, @last_deed(one, @now()), aim)
  reply = director().post("{one.path()}/{deed.action()}", deed.body())
  expect outcome(reply) == @verdict([one], deed)
  if reply.status() == 201 {
    @records[one].push(Line { at: center.moment_of(reply), deed, id: reply.int_at("id") })
  }
}

data Move is json.Json { id: Int, room_id: Int }
data Moved is json.Json { entries: List<MovedOne> }
data MovedOne is json.Json { id: Int, at: Moment, child_id: Int?, staff_id: Int? }

fn Model.everyone_goes(edit self, room_id: Int) {
  movers = @recorded_in(3 - room_id, @now())
  kids = movers.filter(one => one.is_child()).map(one => Move { id: one.id, room_id })
  adults = movers.filter(one => not one.is_child()).map(one => Move { id: one.id, room_id })
  reply =
    director().post("/moves", json.object().put("children", kids).put("staff", adults).finish())
  expect outcome(reply) == if movers.is_empty() { "400" } else { @verdict(movers, :move(room_id)) }
  if reply.status() != 201 { return }

  saved = json.decode<Moved>(reply.body).entries
  expect saved.size == movers.size
  for one in movers {
    entry = saved.first_where(
      each => one.id == if one.is_child() { each.child_id } else { each.staff_id }
    ) else panic("everyone who moved has an entry")
    @records[one].push(Line { at: entry.at, deed: :move(room_id), id: entry.id })
  }
}

fn pick<T: Copy>(items: [T], back: Back) -> T { items[items.size - 1 - back % items.size] }

fn Model.correct(edit self, one: Someone, to_void: Back?, to_add: (Back, Aim)?) {
  var void = List<Line>(), add = List<Line>()
  if to_void is some(back) and not @records[one].is_empty() { void.push(pick(@records[one], back)) }

  var kept = copy self
  kept.records[one].retain(line => not void.has(line))
  if to_add is some((back, aim)) {
    at = pick(@moments, back)
    add.push(Line { at, deed: deed_for(one, kept.last_deed(one, at), aim) })
  }

  expected = if void.is_empty() and add.is_empty() {
    "400"
  } else if story.fault(one.is_child(), kept.records[one] + add) is some(code) {
    code
  } else if add.all(line => @is_authorized(one, line)) {
    "201"
  } else {
    "not_authorized"
  }

  reply = story.correct(one.path(), edit @records[one], void, add)
  expect outcome(reply) == expected
  if reply.status() != 201 { return }

  @expect_shortages(reply)
  @added += ids_in(reply, "added")
  @voided += void.map(line => (one, line.at))
}

fn Model.toggle_guardian(edit self, child_id: Int, guardian_id: Int) {
  soon = @soon()
  path = "/children/{child_id}/guardians/{guardian_id}"
  edit authorizations = @authorizations.get_or_insert((child_id, guardian_id), [])
  if edit authorizations.first_where(one => one.covers(soon)) is some(current) {
    current.revoked_at = soon
    expect director().delete(path).status() == 204
  } else {
    authorizations.push(Authorization { from: soon, last_day: none })
    expect director().delete(path).status() == 404
    expect director().put(path, "").status() == 204
  }
}

fn Model.authorize(edit self, child_id: Int, guardian_id: Int, ahead: DaysAhead?) {
  (soon, last_day) = (@soon(), ahead.map(days => @today() + days))
  body = json.object().put("last_day", last_day.map(day => days_from_march(day))).finish()
  reply = director().put("/children/{child_id}/guardians/{guardian_id}", body)

  var next = copy self
  edit authorizations = next.authorizations.get_or_insert((child_id, guardian_id), [])
  if edit authorizations.first_where(one => one.covers(soon)) is some(current) {
    current.last_day = last_day
  } else if ahead is some(days) and days < 0 {
    expect reply.status() == 400 and reply.text_at("code") == "past"
    return
  } else {
    authorizations.push(Authorization { from: soon, last_day })
  }

  keeps_pickups = @records.all((one, lines) => lines.all(line => next.is_authorized(one, line)))
  expect outcome(reply) == if keeps_pickups { "204" } else { "later_pickup" }
  if keeps_pickups { @authorizations = next.authorizations }
}

// Each adult who is overdue in a room signs out, and in again.
fn Model.begin_new_shifts(edit self) {
  @moments.push(next_moment())
  for room_id in 1..=2 {
    for one in @overdue_in(room_id, @now()) {
      @play(:step(one, :depart))
      @play(:step(one, :go(room_id)))
    }
  }
}

fn Model.play(edit self, event: Event) {
  match event {
    :step(one, aim) => @step(one, aim)
    :everyone_goes(room_id) => @everyone_goes(room_id)
    :correct(one, void, add) => @correct(one, void, add)
    :toggle_guardian(child_id, guardian_id) => @toggle_guardian(child_id, guardian_id)
    :authorize(child_id, guardian_id, last_day) => @authorize(child_id, guardian_id, last_day)
    :toggle_table => {
      @strict_table.push(@soon())
      is_strict = is_on(@strict_table, @soon())
      @expect_shortages(
        center.set_ratios(if is_strict { [(0, 1), (12, 2)] } else { [(0, 2), (12, 3)] })
      )
      @strict_table[@strict_table.size - 1] = latest_table_since()
    }
    :toggle_birth_date => {
      @is_twin_younger = not @is_twin_younger
      born_on = if @is_twin_younger { younger_twin } else { center.toddler }
      @expect_shortages(center.set_birth_date(Someone.twin.id, born_on))
    }
    :half_a_shift_passes => move_clock(7h)
    // The first of these ends at 21:00, when it's already the next day in UTC.
    :hours_pass => {
      move_clock(18h)
      @begin_new_shifts()
    }
    :crash => {
      kill()
      start([])
    }
  }

  @moments.push(next_moment())
}

// No reply says exactly when a table was set.
fn latest_table_since() -> Moment {
  with db.Pool = db.new_pool(), db.Db = test_db.of_scene() {
    db.one<Moment>("select since from ratio_band order by since desc limit 1")
      else panic("one was set")
  }
}

fn next_moment() -> Moment {
  wait(1s)
  center.moment_of(director().get("/rooms/1"))
}

fn Model.expect_shortages(self, reply: Reply) {
  listed =
    List.filled_by(reply.int_at("shortages.size"), i => reply.int_at("shortages.{i}.room_id"))
  expect listed == [1, 2].filter(room_id => @is_short(room_id, @soon()))
}

data Listed is json.Json { id: Int, last_day: time.Date? }

fn Model.expect_guardians(self, child_id: Int) {
  expected = [1, 2, 3, 4].filter_map(id => {
    current = try @authorization_at(child_id, id, @now())
    some(Listed { id, last_day: current.last_day.map(day => days_from_march(day)) })
  })

  reply = director().get("/children/{child_id}/guardians")
  expect json.decode<List<Listed>>(reply.json_at("items")) == expected
}

fn Model.expect_history(self, room_id: Int, at: Moment) {
  report = director().get("/rooms/{room_id}/history?at={at}")
  here = @in_room(room_id, at)
  expect ids_in(report, "children") == here.filter(one => one.is_child()).map(one => one.id)
  expect ids_in(report, "adults") == here.filter(one => not one.is_child()).map(one => one.id)
  for i, months in here.filter_map(one => @months(one, at)) {
    expect report.int_at("children.{i}.age_months") == months
  }

  overdue = @overdue_in(room_id, at)
  expect ids_in(report, "overdue") == overdue.map(one => one.id)
  for i, one in overdue {
    expect report.json_at("overdue.{i}.arrived_at") == json.encode(@arrived_at(one, at))
  }

  expect report.json_at("ratio.children_per_adult") == json.encode(@limit(room_id, at))
  expect report.text_at("ratio.status") == if @is_short(room_id, at) { "short" } else { "covered" }
}

// The last moment at which each of the adults' arrivals could count, and the next.
fn Model.shift_ends(self) -> List<Moment> {
  (@records[:ann] + @records[:bo])
    .filter(line => line.deed is :arrival(_) and line.at + 14h <= @now())
    .flat_map(line => [line.at + 14h - 1us, line.at + 14h])
}

// ## An inspector's reports

data Stretch is json.Json {
  start: Moment,
  end: Moment,
  children: List<Int>,
  adults: List<Int>,
  overdue: List<Int>,
  ratio: json.Tree,
}

data Lapse is json.Json { room_id: Int, start: Moment, end: Moment, adults_missing: Int }
data Named is json.Json { id: Int }

data Visit is json.Json {
  arrived_at: Moment,
  left_at: Moment?,
  left_by: Text?,
  guardian: Named?,
  seconds: Int,
  corrected: Bool,
}

data Attendee is json.Json { id: Int, seconds: Int, visits: List<Visit> }
data Period is json.Json { start: Moment, end: Moment }

// Cuts a report's period wherever anything happened to anyone. Birthdays are on the first three
// days.
fn Model.pieces(self, report: Reply) -> List<Period> {
  Period { start, end } = json.decode<Period>(report.body)
  cuts = @records.values().flat_map(lines => lines.flat_map(line => [line.at, line.at + 14h]))
    + [0, 1, 2].map(day_begins)
    + @strict_table
    + [start, end]
  within = Set.of(cuts).keys().filter(at => start <= at <= end).sorted()
  List.filled_by(within.size - 1, i => Period { start: within[i], end: within[i + 1] })
}

fn Model.expect_log(self, room_id: Int, days: Str) {
  report = director().get("/rooms/{room_id}/log?{days}")
  var expected = List<Stretch>()
  for piece in @pieces(report) {
    then = center.history(room_id, piece.start)
    stretch = Stretch {
      start: piece.start,
      end: piece.end,
      children: ids_in(then, "children"),
      adults: ids_in(then, "adults"),
      overdue: ids_in(then, "overdue"),
      ratio: json.decode<json.Tree>(then.json_at("ratio")),
    }

    if edit expected.last() is some(last)
        and last == Stretch { ..copy stretch, start: last.start, end: last.end } {
      last.end = piece.end
    } else {
      expected.push(stretch)
    }
  }

  expect json.decode<List<Stretch>>(report.json_at("stretches")) == expected
}

fn Model.adults_missing(self, room_id: Int, at: Moment) -> Int {
  limit = @limit(room_id, at) else return 0
  here = @in_room(room_id, at)
  here.count(one => one.is_child()).ceil_div(limit) - here.count(one => not one.is_child())
}

fn Model.expect_lapses(self, days: Str) {
  report = director().get("/lapses?{days}")
  pieces = @pieces(report)
  var expected = List<Lapse>()
  for room_id in 1..=2 {
    for run in pieces.chunks_by(piece => @is_short(room_id, piece.start)) {
      if run.map(piece => @adults_missing(room_id, piece.start)).max() is some(most) and most > 0 {
        (start, end) = (run[0].start, run[run.size - 1].end)
        expected.push(Lapse { room_id, start, end, adults_missing: most })
      }
    }
  }

  expect json.decode<List<Lapse>>(report.json_at("lapses")) == expected.sorted_by(one => one.start)
}

fn Model.visits_of(self, one: Someone, pieces: [Period]) -> List<Visit> {
  @records[one].filter(line => line.deed is :arrival(_)).filter_map(first => {
    last = @records[one].first_where(
      line => line.at > first.at and line.deed is :pickup(_) | :unauthorized_exit | :departure
    )
    end = last?.at else @now() + 1h
    during = pieces.filter(piece => first.at <= piece.start < end)
    if during.is_empty() { return none }

    counted = during.filter(piece => [1, 2].any(room_id => @in_room(room_id, piece.start).has(one)))
    some(Visit {
      arrived_at: first.at,
      left_at: last?.at,
      left_by: last.map(line => "{line.deed.action()}"),
      guardian: if last?.deed is some(:pickup(id)) { some(Named { id }) } else { none },
      seconds: counted.sum(piece => (piece.end - piece.start).micros()) / 1_000_000,
      corrected: @records[one].any(line => first.at <= line.at <= end and @added.has(line.id))
        or @voided.any(((whose, at)) => whose == one and first.at <= at <= end),
    })
  })
}

fn Model.expect_attendance(self, days: Str) {
  report = director().get("/attendance?{days}")
  for (list, is_child) in [("children", true), ("staff", false)] {
    expected = Someone.all.filter(one => one.is_child() == is_child).map(one => {
      visits = @visits_of(one, @pieces(report))
      Attendee { id: one.id, seconds: visits.sum(visit => visit.seconds), visits }
    })

    expect json.decode<List<Attendee>>(report.json_at(list))
      == expected.filter(one => not one.visits.is_empty())
  }
}

// The second day by itself begins and ends with people in the rooms.
fn Model.expect_reports(self) {
  var periods: List<Text> = ["from=2027-03-01&to=2027-03-31"]
  if @now() > day_begins(1) { periods.push("from=2027-03-02&to=2027-03-02") }
  for days in periods {
    for room_id in 1..=2 { @expect_log(room_id, days) }
    @expect_lapses(days)
    @expect_attendance(days)
  }
}

// ## The tests

// Every child begins with the first two guardians. Nobody has the other two yet.
fn open_model() -> Model {
  var records = Map.of(Someone.all, one => (one, List<Line>()))
  for (one, room_id) in [(Someone.ann, 1), (Someone.bo, 2)] {
    arrival = director().get("{one.path()}/entries")
    at = center.moment_of(arrival, "items.0.at")
    records[one].push(Line { at, deed: :arrival(room_id), id: arrival.int_at("items.0.id") })
  }

  for born_on in Someone.all.filter_map(one => one.born_on) { _ = add_child("Kid", born_on) }
  for _ in 1..=4 { _ = director().post("/guardians", `{"name":"Mae"}`) }
  var model = Model { records, moments: [next_moment()] }
  for child_id in 1..=5 {
    for guardian_id in 1..=2 { model.toggle_guardian(child_id, guardian_id) }
  }

  model.moments.push(next_moment())
  model
}

fn play_all(events: [Event]) {
  with_open_center(_ => {
    var model = open_model()
    opening: List<Event> = [:step(:baby, :go(1)), :step(:toddler, :go(2)), :step(:twin, :go(2))]
    for event in opening + events { model.play(event) }

    for at in model.moments + model.shift_ends() {
      for room_id in 1..=2 { model.expect_history(room_id, at) }
    }

    model.expect_reports()
    for child_id in 1..=5 { model.expect_guardians(child_id) }
  })
}

test "the service agrees with the model after each event, and about each past moment" (
  events: Events,
) {
  set_time_limit(5m)
  play_all(events)
}

// Generated events seldom build on each other like this.
test "the service agrees with the model over three days of birthdays and corrections" {
  play_all([
    :step(:climber, :go(2)),  // Refused, as he's 11 months old.
    :hours_pass,
    :step(:climber, :go(2)),  // Still refused.
    :hours_pass,
    :step(:climber, :go(2)),
    :toggle_birth_date,  // The twin is now 11 months old, so the Bears are short.
    :step(:ann, :depart),
    :step(:baby, :leave(2)),
    :step(:ann, :depart),
    :toggle_guardian(1, 2),
    :correct(:baby, void: 0, add: (0, :leave(2))),  // That guardian had been revoked by then.
    :correct(:baby, void: 0, add: (4, :leave(2))),
    :correct(:ann, void: none, add: (7, :go(2))),
    :correct(:ann, void: 2, add: none),  // Her move can't be the first entry of her shift.
    :step(:bo, :leave(1)),
    :hours_pass,  // The twin turns one, and the Bears have enough adults again.
    :step(:ann, :go(2)),
    :step(:bo, :leave(1)),
    :step(:bo, :depart),
    :toggle_table,
    :correct(:bo, void: 0, add: none),
    :crash,
    :step(:bo, :go(2)),
    :everyone_goes(1),
  ])
}

test "the service agrees with the model as shifts run out, and are corrected" {
  play_all([
    :half_a_shift_passes,
    :step(:baby, :leave(1)),
    :step(:ann, :go(2)),
    :step(:bo, :leave(1)),
    :half_a_shift_passes,  // Ann is now overdue in spite of her move, and Bo in spite of his break.
    :step(:bo, :go(2)),
    :step(:eldest, :go(2)),
    :everyone_goes(1),
    :toggle_table,
    :step(:twin, :leave(1)),
    :correct(:ann, void: none, add: (0, :go(1))),  // A correction may still move her.
    :step(:bo, :depart),
    :step(:bo, :go(2)),
    :step(:bo, :go(1)),  // Refused, as Bo alone counts.
    :correct(:bo, void: 0, add: none),
    :correct(:bo, void: 0, add: none),  // With his departure void too, he's overdue again.
    :step(:bo, :go(2)),
    :step(:ann, :depart),
  ])
}

test "the service agrees with the model about a child who is taken without authority" {
  play_all([
    :step(:baby, :leave(3)),  // Refused, as that guardian isn't authorized.
    :step(:baby, :slip_out),  // The desk has no such route.
    :correct(:baby, void: none, add: (1, :leave(3))),  // It can't pass for a pickup afterward.
    :correct(:baby, void: none, add: (2, :slip_out)),
    :step(:baby, :leave(1)),  // She's gone already.
    :step(:baby, :go(1)),
    :step(:baby, :leave(3)),              // The exit authorized nobody.
    :correct(:baby, void: 1, add: none),  // Without the exit, she would have arrived twice.
    :correct(:baby, void: none, add: (0, :slip_out)),
    :step(:ann, :depart),
  ])
}

test "the service agrees with the model as last days pass, and are moved" {
  play_all([
    :authorize(1, 3, last_day: -1),  // Refused, as it's past.
    :authorize(1, 3, last_day: 0),
    :authorize(2, 3, last_day: 0),
    :authorize(2, 3, last_day: none),
    :authorize(3, 1, last_day: 2),
    :hours_pass,
    :hours_pass,
    :step(:baby, :leave(3)),  // Refused, as it's now the next day.
    :step(:toddler, :leave(3)),
    :authorize(2, 3, last_day: -1),  // Refused, because of that pickup.
    :correct(:toddler, void: 0, add: none),
    :authorize(2, 3, last_day: -1),
    :correct(:toddler, void: none, add: (3, :leave(3))),  // It can't be put back.
    :toggle_guardian(1, 3),
    :correct(:baby, void: none, add: (2, :leave(3))),  // That's between two authorizations.
    :step(:baby, :leave(3)),
    :authorize(1, 3, last_day: 0),
  ])
}
