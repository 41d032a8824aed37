// The reports, on days whose every time is known. A time is the center's, in March 2027.
import keys
import time
import server/scenarios { Reply, move_clock }
import server/test_db
import ./center { director, outcome }
import ./story { Deed, Line }

with scenarios
with Keys, keys.KeyChecks = center.fake_keys()

const ducks = 1
const bears = 2
const mae = 1

const ann: Str = "/staff/2"
const bo: Str = "/staff/3"
const ada: Str = "/children/1"
const eve: Str = "/children/2"
const ben: Str = "/children/3"
const cal: Str = "/children/4"

const all_reports: List<Text> = ["/rooms/1/log", "/lapses"]

fn with_center(first_band: Int = 0, scene: fn()) {
  center.with_server(() => {
    expect center.set_ratios([(first_band, 2), (12, 4)]).status() == 200
    for name in ["Ducks", "Bears"] { _ = center.add_room(name) }
    for name in ["Ann", "Bo"] { _ = center.add_teacher(name) }
    _ = center.add_guardian("Mae", center.add_child("Ada", "2026-09-15"))
    for (name, born_on) in [("Eve", "2026-03-03"), ("Ben", "2025-01-20"), ("Cal", "2025-01-20")] {
      _ = director().put("/children/{center.add_child(name, born_on)}/guardians/{mae}", "")
    }

    scene()
  })
}

fn moment(text: Str) -> Moment { time.parse(text) else panic("it's a time") }

// This is in standard time, which ends early on the 14th.
fn at(clock: Str, day: Int = 2) -> Moment { moment("2027-03-{day.zero_pad(2)}T{clock}:00-06:00") }

fn it_is(now: Moment) { move_clock(now - Clock.now()) }

// A request takes a little time, so this leaves the clock just behind a turn that it makes up.
fn next_turn_is_at(when: Moment) {
  it_is(when - 10s)
  with db.Pool = db.new_pool(), db.Db = test_db.of_scene() {
    _ = db.execute("update desk set last_turn_at = {when - 1us}")
  }
}

// Takes each step at the desk, at exactly its time.
fn take_steps(taken: [(Moment, Str, Deed)]) {
  for (when, whose, deed) in taken {
    next_turn_is_at(when)
    expect center.moment_of(director().post("{whose}/{deed.action()}", deed.body())) == when
  }
}

// Entries are numbered from 1, in the order in which they're made.
fn correct(whose: Str, void: [Int] = [], add: [(Moment, Deed)] = []) {
  var lines = List<Line>()
  voided = void.map(id => Line { at: Moment.epoch(), deed: :departure, id })
  added = add.map(((when, deed)) => Line { at: when, deed })
  expect outcome(story.correct(whose, edit lines, voided, added)) == "201"
}

fn report(path: Str, from: Int = 2, to: Int? = none) -> Reply {
  director().get("{path}?from=2027-03-{from.zero_pad(2)}&to=2027-03-{(to else from).zero_pad(2)}")
}

fn time_in(reply: Reply, field: Str) -> Moment { moment(reply.text_at(field)) }

fn log(room_id: Int, from: Int = 2, to: Int? = none) -> List<Stretch> {
  json.decode<RoomLog>(report("/rooms/{room_id}/log", from, to).body).stretches
}

fn lapses_on(from: Int = 2, to: Int? = none) -> List<RoomLapse> {
  json.decode<Lapses>(report("/lapses", from, to).body).lapses
}

fn lapse(
  room_id: Int,
  start: Moment,
  end: Moment,
  seconds: Int,
  adults_missing: Int? = 1,
) -> RoomLapse {
  name = if room_id == ducks { "Ducks" } else { "Bears" }
  RoomLapse { room_id, name, start, end, seconds, adults_missing }
}

fn an_ordinary_day() {
  take_steps([
    (at("07:00"), ann, :arrival(ducks)),
    (at("08:00"), ada, :arrival(ducks)),
    (at("11:00"), bo, :arrival(ducks)),
    (at("12:00"), ann, :break_start),
    (at("12:30"), ann, :break_end(ducks)),
    (at("16:00"), ada, :pickup(mae)),
    (at("16:30"), ann, :departure),
    (at("17:00"), bo, :departure),
  ])
  it_is(at("06:00", day: 3))
}

test "the reports of an ordinary day" {
  with_center(() => {
    an_ordinary_day()
    for path in all_reports {
      expect time_in(report(path), "start") == moment("2027-03-02T06:00:00Z")
      expect time_in(report(path), "end") == moment("2027-03-03T06:00:00Z")
    }

    clocks = ["00:00", "07:00", "08:00", "11:00", "12:00", "12:30", "16:00", "16:30", "17:00"]
    expect log(ducks).map(stretch => stretch.start) == clocks.map(clock => at(clock))
    expect log(ducks).all(stretch => stretch.state.value.ratio.status == :covered)
    expect report("/lapses").json_at("lapses") == "[]"

    all_day = `"start":"2027-03-02T06:00:00.000Z","end":"2027-03-03T06:00:00.000Z"`
    nobody = `"children":[],"adults":[],"overdue":[]`
    ratio = center.history(bears, at("12:00")).json_at("ratio")
    expect report("/rooms/{bears}/log").body
      == "\{\"name\":\"Bears\",{all_day},\"stretches\":[\{{all_day},{nobody},\"ratio\":{ratio}}]}"
  })
}

test "the reports go by the record as it's now corrected" {
  with_center(() => {
    an_ordinary_day()
    correct(bo, void: [3], add: [(at("12:10"), :arrival(ducks))])
    expect log(ducks).size == 9
    expect lapses_on() == [lapse(ducks, at("12:00"), at("12:10"), 600)]

    correct(bo, void: [9], add: [(at("12:00"), :arrival(ducks))])
    expect log(ducks).size == 8 and lapses_on().is_empty()

    correct(bo, void: [10], add: [(at("12:00") + 1us, :arrival(ducks))])
    expect log(ducks)[3].end == at("12:00") + 1us
    expect lapses_on() == [lapse(ducks, at("12:00"), at("12:00") + 1us, 0)]

    correct(ann, void: [4, 5])
    expect log(ducks).size == 7 and lapses_on().is_empty()
  })
}

test "the reports of a night when nobody was signed out" {
  with_center(() => {
    take_steps([(at("07:00"), ann, :arrival(ducks)), (at("08:00"), ada, :arrival(ducks))])
    now = at("06:00", day: 3)
    next_turn_is_at(now + 1us)  // So the present stands still.
    for path in all_reports { expect time_in(report(path, to: 31), "end") == now }

    expect log(ducks).map(stretch => stretch.start)
      == ["00:00", "07:00", "08:00", "21:00"].map(clock => at(clock))
    expect log(ducks, from: 3).map(stretch => stretch.state.value.overdue) == [[2]]

    expect lapses_on() == [lapse(ducks, at("21:00"), at("00:00", day: 3), 10800)]
    expect lapses_on(to: 31) == [lapse(ducks, at("21:00"), now, 32400)]
    expect lapses_on(from: 3) == [lapse(ducks, at("00:00", day: 3), now, 21600)]
  })
}

test "the reports follow a new table, a birthday and a corrected birth date" {
  with_center(() => {
    take_steps([
      (at("20:00"), ann, :arrival(ducks)),
      (at("20:10"), eve, :arrival(ducks)),
      (at("20:20"), ben, :arrival(ducks)),
    ])
    next_turn_is_at(at("22:00"))
    _ = center.set_ratios([(0, 1), (12, 4)])
    now = at("06:00", day: 3)
    next_turn_is_at(now)
    expect log(ducks, to: 3).size == 6
    expect lapses_on(to: 3) == [lapse(ducks, at("22:00"), at("00:00", day: 3), 7200)]

    _ = director().post("{eve}/birth_date", `{"reason":"A slip","born_on":"2026-03-04"}`)
    expect log(ducks, to: 3).size == 5
    expect lapses_on(to: 3) == [lapse(ducks, at("22:00"), now, 28800)]
  })
}

test "a lapse is reported whole, however its people change" {
  first_band = each(0, 6)
  with_center(first_band, () => {
    it_is(at("06:00", day: 3))
    correct(ada, add: [(at("09:00"), :arrival(bears)), (at("10:00"), :pickup(mae))])
    correct(ben, add: [(at("09:10"), :arrival(bears)), (at("10:00"), :pickup(mae))])
    correct(cal, add: [(at("09:20"), :arrival(bears)), (at("09:40"), :unauthorized_exit)])
    correct(bo, add: [(at("09:30"), :arrival(bears))])
    if first_band == 0 {
      expect lapses_on() == [lapse(bears, at("09:00"), at("09:40"), 2400, adults_missing: 2)]
    } else {
      expect lapses_on() == [lapse(bears, at("09:00"), at("10:00"), 3600, adults_missing: none)]
      expect report("/lapses").json_at("lapses.0.adults_missing") == "null"
    }
  })
}

test "lapses are reported by start and then room, with what they lacked within the period" {
  with_center(() => {
    (start, end) = (at("00:00"), at("00:00", day: 3))
    it_is(at("06:00", day: 3))
    before_any_table = at("01:00", day: 1)
    correct(ada, add: [(before_any_table, :arrival(bears)), (at("09:00"), :move(ducks))])
    correct(ben, add: [(at("22:00", day: 1), :arrival(ducks)), (at("08:00"), :pickup(mae))])
    for child in [eve, cal] { correct(child, add: [(end, :arrival(ducks))]) }
    expect lapses_on() == [
      lapse(ducks, start, at("08:00"), 28800),
      lapse(bears, start, at("09:00"), 32400),
      lapse(ducks, at("09:00"), end, 54000),
    ]
    expect lapses_on(from: 1, to: 3).map(one => (one.room_id, one.adults_missing))
      == [(bears, none), (ducks, some(1)), (ducks, some(2))]
  })
}

test "a report is refused for a bad period, a future one, a teacher or an unknown room" {
  with_center(() => {
    it_is(at("23:00", day: 3))  // It's the 4th in UTC.
    teacher = center.add_teacher("Cy").client
    for path in all_reports {
      expect director().get("{path}?from=2027-01-01&to=2027-01-31").status() == 200
      expect director().get("{path}?from=0000-01-01&to=0000-01-31").status() == 200
      for (query, code) in [
        ("from=2027-01-01&to=2027-02-01", "bad_period"),
        ("from=2027-03-02&to=2027-03-01", "bad_period"),
        ("from=2027-03-04&to=2027-03-04", "future"),
      ] {
        refusal = director().get("{path}?{query}")
        expect refusal.status() == 400 and refusal.text_at("code") == code
      }

      for query in ["from=2027-03-02", "to=2027-03-02", "from=2027-02-30&to=2027-03-02"] {
        expect director().get("{path}?{query}").status() == 400
      }

      expect teacher.get("{path}?from=2027-03-02&to=2027-03-02").status() == 403
    }

    expect report("/rooms/99/log").status() == 404
  })
}
