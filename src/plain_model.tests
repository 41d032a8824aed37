// A plain model of the whole center. It's written from the spec's words, and calls none of the
// service's rules. src/whole_service.tests compares the two.
import ./deeds { Deed }
import ./story { Line }
import ./times

// The climber turns one on the second day.
pub table Someone | id: Int | born_on: Str? {
  baby            | 1       | "2026-09-01"
  toddler         | 2       | "2025-03-01"
  twin            | 3       | "2025-03-01"
  eldest          | 4       | "2024-03-01"
  climber         | 5       | "2026-03-02"
  ann             | 2       | none
  bo              | 3       | none
}

// The twin's birth date can be corrected to this, and back again.
pub const younger_twin: Str = "2026-03-03"

pub fn Someone.is_child(self) -> Bool { @born_on is not none }

pub fn Someone.path(self) -> Text {
  if @is_child() { "/children/{@id}" } else { "/staff/{@id}" }
}

// Days are counted from March 1. The clocks go forward during day 13.
pub fn day_begins(day: Int) -> Moment {
  times.at("00:00", day: 1) + 24h * day - if day > 13 { 1h } else { 0h }
}

pub data Authorization { from: Moment, last_day: Int?, revoked_at: Moment? = none }

pub fn Authorization.covers(self, at: Moment) -> Bool {
  if @last_day is some(day) and at >= day_begins(day + 1) { return false }
  if @revoked_at is some(end) and at >= end { return false }
  @from <= at
}

pub data Model {
  records: Map<Someone, List<Line>>,
  moments: List<Moment>,  // There's one before each event, and the last is the present.
  authorizations: Map<(Int, Int), List<Authorization>> = Map(),  // By child and guardian.

  // When the table was switched. It's strict after an odd number of switches.
  strict_table: List<Moment> = [],
  is_twin_younger: Bool = false,

  // The ids of the entries that corrections added, and the times of those that they voided.
  added: List<Int> = [],
  voided: List<(Someone, Moment)> = [],
}

pub fn is_on(switches: [Moment], at: Moment) -> Bool { switches.count(each => each <= at) % 2 == 1 }

pub fn Model.now(self) -> Moment { @moments[@moments.size - 1] }

// Stands for the time of the event that's being played.
pub fn Model.soon(self) -> Moment { @now() + 1us }

pub fn Model.today(self) -> Int {
  var day = 0
  while day_begins(day + 1) <= @now() { day += 1 }
  day
}

pub fn Model.authorization_at(self, child_id: Int, guardian_id: Int, at: Moment) -> Authorization? {
  (try @authorizations.get((child_id, guardian_id))).first_where(one => one.covers(at))
}

pub fn Model.last_deed(self, one: Someone, at: Moment) -> Deed {
  @records[one].last_where(line => line.at <= at)?.deed else :departure
}

pub fn Model.arrived_at(self, one: Someone, at: Moment) -> Moment? {
  @records[one].last_where(line => line.at <= at and line.deed is :arrival(_))?.at
}

pub fn Model.is_overdue(self, one: Someone, at: Moment) -> Bool {
  arrived_at = @arrived_at(one, at) else return false
  not one.is_child() and @last_deed(one, at) != :departure and arrived_at + 14h <= at
}

pub fn Model.recorded_in(self, room_id: Int, at: Moment) -> List<Someone> {
  Someone.all.filter(one => @last_deed(one, at).room_id() == room_id)
}

pub fn Model.in_room(self, room_id: Int, at: Moment) -> List<Someone> {
  @recorded_in(room_id, at).filter(one => not @is_overdue(one, at))
}

pub fn Model.overdue_in(self, room_id: Int, at: Moment) -> List<Someone> {
  @recorded_in(room_id, at).filter(one => @is_overdue(one, at))
}

pub fn Model.months(self, one: Someone, at: Moment) -> Int? {
  born_on = if one == :twin and @is_twin_younger { younger_twin } else { try one.born_on }
  [year, month, day] = born_on.split('-').map(part => part.to_int() else panic("it's a number"))
    else panic("it's a date")
  midnight = times.at("00:00", day)
  (2027 - year) * 12 + 3 - month - if at < midnight { 1 } else { 0 }
}

pub fn Model.limit(self, room_id: Int, at: Moment) -> Int? {
  youngest = try @in_room(room_id, at).filter_map(one => @months(one, at)).min()
  (if youngest < 12 { 2 } else { 3 }) - if is_on(@strict_table, at) { 1 } else { 0 }
}

pub fn Model.is_short(self, room_id: Int, at: Moment) -> Bool {
  limit = @limit(room_id, at) else return false
  here = @in_room(room_id, at)
  here.count(one => one.is_child()) > limit * here.count(one => not one.is_child())
}

pub fn Model.is_authorized(self, one: Someone, line: Line) -> Bool {
  :pickup(guardian_id) = line.deed else return true
  @authorization_at(one.id, guardian_id, line.at) is not none
}

// What the service should answer if these people all did this now.
pub fn Model.verdict(self, people: [Someone], deed: Deed) -> Text {
  if deed == :unauthorized_exit { return "404" }  // Only a correction can record one.

  line = Line { at: @soon(), deed }
  if deed != :departure and people.any(one => @is_overdue(one, line.at)) { return "shift_over" }

  var next = copy self
  for one in people {
    next.records[one].push(line)
    if story.fault(one.is_child(), next.records[one]) is some(code) { return code }
    if not @is_authorized(one, line) { return "not_authorized" }
  }

  for room_id in 1..=2 {
    (was, will_be) = (@in_room(room_id, line.at), next.in_room(room_id, line.at))
    is_strained = was.any(one => not one.is_child() and not will_be.has(one))
      or will_be.any(one => one.is_child() and not was.has(one))
    if is_strained and next.is_short(room_id, line.at) { return "short_of_adults" }
  }

  "201"
}
