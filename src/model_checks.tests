// Once the events have been played, holds what the service says of them to the model.
import json
import time
import server/scenarios { Reply }
import ./center { director, ids_in }
import ./plain_model { Model, Someone, day_begins }
import ./times { days_from_march }

pub fn expect_agreement(model: Model) {
  for at in model.moments + model.shift_ends() {
    for room_id in 1..=2 { model.expect_history(room_id, at) }
  }

  model.expect_reports()
  for child_id in 1..=5 { model.expect_guardians(child_id) }
}

// ## The guardians and the history

data Listed is json.Json { id: Int, last_day: time.Date? }

fn Model.expect_guardians(self, child_id: Int) {
  expected = [1, 2, 3, 4].filter_map(id => {
    current = try @authorization_at(child_id, id, @now())
    some(Listed { id, last_day: current.last_day.map(day => days_from_march(day)) })
  })

  reply = director().get("/children/{child_id}/guardians")
  expect json.decode<List<Listed>>(reply.json_at("items")) == expected
}

fn Model.expect_history(self, room_id: Int, at: Moment) {
  report = center.history(room_id, at)
  here = @in_room(room_id, at)
  expect ids_in(report, "children") == here.filter(one => one.is_child()).map(one => one.id)
  expect ids_in(report, "adults") == here.filter(one => not one.is_child()).map(one => one.id)
  for i, months in here.filter_map(one => @months(one, at)) {
    expect report.int_at("children.{i}.age_months") == months
  }

  overdue = @overdue_in(room_id, at)
  expect ids_in(report, "overdue") == overdue.map(one => one.id)
  for i, one in overdue {
    expect report.json_at("overdue.{i}.arrived_at") == json.encode(@arrived_at(one, at))
  }

  expect report.json_at("ratio.children_per_adult") == json.encode(@limit(room_id, at))
  expect report.text_at("ratio.status") == if @is_short(room_id, at) { "short" } else { "covered" }
}

// The last moment at which each of the adults' arrivals could count, and the next.
fn Model.shift_ends(self) -> List<Moment> {
  (@records[:ann] + @records[:bo])
    .filter(line => line.deed is :arrival(_) and line.at + 14h <= @now())
    .flat_map(line => [line.at + 14h - 1us, line.at + 14h])
}

// ## An inspector's reports

data Stretch is json.Json {
  start: Moment,
  end: Moment,
  children: List<Int>,
  adults: List<Int>,
  overdue: List<Int>,
  ratio: json.Tree,
}

data Lapse is json.Json { room_id: Int, start: Moment, end: Moment, adults_missing: Int }
data Named is json.Json { id: Int }

data Visit is json.Json {
  arrived_at: Moment,
  left_at: Moment?,
  left_by: Text?,
  guardian: Named?,
  seconds: Int,
  corrected: Bool,
}

data Attendee is json.Json { id: Int, seconds: Int, visits: List<Visit> }
data Period is json.Json { start: Moment, end: Moment }

// Cuts a report's period wherever anything happened to anyone. Birthdays are on the first three
// days.
fn Model.pieces(self, report: Reply) -> List<Period> {
  Period { start, end } = json.decode<Period>(report.body)
  cuts = @records.values().flat_map(lines => lines.flat_map(line => [line.at, line.at + 14h]))
    + [0, 1, 2].map(day_begins)
    + @strict_table
    + [start, end]
  within = Set.of(cuts).keys().filter(at => start <= at <= end).sorted()
  List.filled_by(within.size - 1, i => Period { start: within[i], end: within[i + 1] })
}

fn Model.expect_log(self, room_id: Int, days: Str) {
  report = director().get("/rooms/{room_id}/log?{days}")
  var expected = List<Stretch>()
  for piece in @pieces(report) {
    then = center.history(room_id, piece.start)
    stretch = Stretch {
      start: piece.start,
      end: piece.end,
      children: ids_in(then, "children"),
      adults: ids_in(then, "adults"),
      overdue: ids_in(then, "overdue"),
      ratio: json.decode<json.Tree>(then.json_at("ratio")),
    }

    if edit expected.last() is some(last)
        and last == Stretch { ..copy stretch, start: last.start, end: last.end } {
      last.end = piece.end
    } else {
      expected.push(stretch)
    }
  }

  expect json.decode<List<Stretch>>(report.json_at("stretches")) == expected
}

fn Model.adults_missing(self, room_id: Int, at: Moment) -> Int {
  limit = @limit(room_id, at) else return 0
  here = @in_room(room_id, at)
  here.count(one => one.is_child()).ceil_div(limit) - here.count(one => not one.is_child())
}

fn Model.expect_lapses(self, days: Str) {
  report = director().get("/lapses?{days}")
  pieces = @pieces(report)
  var expected = List<Lapse>()
  for room_id in 1..=2 {
    for run in pieces.chunks_by(piece => @is_short(room_id, piece.start)) {
      if run.map(piece => @adults_missing(room_id, piece.start)).max() is some(most) and most > 0 {
        (start, end) = (run[0].start, run[run.size - 1].end)
        expected.push(Lapse { room_id, start, end, adults_missing: most })
      }
    }
  }

  expect json.decode<List<Lapse>>(report.json_at("lapses")) == expected.sorted_by(one => one.start)
}

fn Model.visits_of(self, one: Someone, pieces: [Period]) -> List<Visit> {
  @records[one].filter(line => line.deed is :arrival(_)).filter_map(first => {
    last = @records[one].first_where(
      line => line.at > first.at and line.deed is :pickup(_) | :unauthorized_exit | :departure
    )
    end = last?.at else @now() + 1h
    during = pieces.filter(piece => first.at <= piece.start < end)
    if during.is_empty() { return none }

    counted = during.filter(piece => [1, 2].any(room_id => @in_room(room_id, piece.start).has(one)))
    some(Visit {
      arrived_at: first.at,
      left_at: last?.at,
      left_by: last.map(line => "{line.deed.action()}"),
      guardian: if last?.deed is some(:pickup(id)) { some(Named { id }) } else { none },
      seconds: counted.sum(piece => (piece.end - piece.start).micros()) / 1_000_000,
      corrected: @records[one].any(line => first.at <= line.at <= end and @added.has(line.id))
        or @voided.any(((whose, at)) => whose == one and first.at <= at <= end),
    })
  })
}

fn Model.expect_attendance(self, days: Str) {
  report = director().get("/attendance?{days}")
  for (list, is_child) in [("children", true), ("staff", false)] {
    expected = Someone.all.filter(one => one.is_child() == is_child).map(one => {
      visits = @visits_of(one, @pieces(report))
      Attendee { id: one.id, seconds: visits.sum(visit => visit.seconds), visits }
    })

    expect json.decode<List<Attendee>>(report.json_at(list))
      == expected.filter(one => not one.visits.is_empty())
  }
}

// The second day by itself begins and ends with people in the rooms.
fn Model.expect_reports(self) {
  var periods: List<Text> = ["from=2027-03-01&to=2027-03-31"]
  if @now() > day_begins(1) { periods.push("from=2027-03-02&to=2027-03-02") }
  for days in periods {
    for room_id in 1..=2 { @expect_log(room_id, days) }
    @expect_lapses(days)
    @expect_attendance(days)
  }
}
