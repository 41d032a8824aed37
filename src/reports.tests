// The reports, on days whose every time is known. A time is the center's, in March 2027.
import keys
import tasks
import server/scenarios { Reply }
import ./center { behind_the_routes, director, it_is, moment_of, next_turn_is_at }
import ./deeds { Deed, entry, must_correct }
import ./times { at, moment }

with scenarios
with Keys, keys.KeyChecks = center.fake_keys()

const ducks = 1
const bears = 2
const mae = 1

const ann: Str = "/staff/2"
const bo: Str = "/staff/3"
const ada: Str = "/children/1"
const eve: Str = "/children/2"
const ben: Str = "/children/3"
const cal: Str = "/children/4"

const all_reports: List<Text> = ["/rooms/1/log", "/lapses", "/attendance"]

fn with_center(first_band: Int = 0, scene: fn()) {
  center.with_server(() => {
    expect center.set_ratios([(first_band, 2), (12, 4)]).status() == 200
    for name in ["Ducks", "Bears"] { _ = center.add_room(name) }
    for name in ["Ann", "Bo"] { _ = center.add_teacher(name) }
    _ = center.add_guardian("Mae", center.add_child("Ada", "2026-09-15"))
    for (name, born_on) in [("Eve", "2026-03-03"), ("Ben", "2025-01-20"), ("Cal", "2025-01-20")] {
      _ = director().put("/children/{center.add_child(name, born_on)}/guardians/{mae}", "")
    }

    scene()
  })
}

// Takes each step at the desk, at exactly its time.
fn take_steps(taken: [(Moment, Str, Deed)]) {
  for (when, whose, deed) in taken {
    next_turn_is_at(when)
    expect moment_of(director().post("{whose}/{deed.action()}", deed.body())) == when
  }
}

fn move_ann_and_ada() {
  to_bears = `{"children":[{"id":1,"room_id":2}],"staff":[{"id":2,"room_id":2}]}`
  expect director().post("/moves", to_bears).status() == 201
}

fn report(path: Str, from: Int = 2, to: Int? = none) -> Reply {
  director().get("{path}?from=2027-03-{from.zero_pad(2)}&to=2027-03-{(to else from).zero_pad(2)}")
}

fn log(room_id: Int, from: Int = 2, to: Int? = none) -> List<Stretch> {
  json.decode<RoomLog>(report("/rooms/{room_id}/log", from, to).body).stretches
}

fn lapses_on(from: Int = 2, to: Int? = none) -> List<RoomLapse> {
  json.decode<Lapses>(report("/lapses", from, to).body).lapses
}

fn lapse(
  room_id: Int,
  start: Moment,
  end: Moment,
  seconds: Int,
  adults_missing: Int? = 1,
) -> RoomLapse {
  name = if room_id == ducks { "Ducks" } else { "Bears" }
  RoomLapse { room_id, name, start, end, seconds, adults_missing }
}

fn attendance(from: Int = 2) -> Attendance {
  json.decode<Attendance>(report("/attendance", from).body)
}

// Each person's id, and the seconds of each of their visits.
fn seconds_of(people: [Attendee]) -> List<(Int, List<Int>)> {
  people.map(one => (one.id, one.visits.map(visit => visit.seconds)))
}

fn corrected_of(people: [Attendee]) -> List<Bool> {
  people.flat_map(one => one.visits.map(visit => visit.corrected))
}

fn an_ordinary_day() {
  take_steps([
    (at("07:00"), ann, :arrival(ducks)),
    (at("08:00"), ada, :arrival(ducks)),
    (at("11:00"), bo, :arrival(ducks)),
    (at("12:00"), ann, :break_start),
    (at("12:30"), ann, :break_end(ducks)),
    (at("16:00"), ada, :pickup(mae)),
    (at("16:30"), ann, :departure),
    (at("17:00"), bo, :departure),
  ])
  it_is(at("06:00", day: 3))
}

test "the reports of an ordinary day" {
  with_center(() => {
    an_ordinary_day()
    for path in all_reports {
      expect moment_of(report(path), "start") == moment("2027-03-02T06:00:00Z")
      expect moment_of(report(path), "end") == moment("2027-03-03T06:00:00Z")
    }

    clocks = ["00:00", "07:00", "08:00", "11:00", "12:00", "12:30", "16:00", "16:30", "17:00"]
    expect log(ducks).map(stretch => stretch.start) == clocks.map(clock => at(clock))
    expect log(ducks).all(stretch => stretch.state.value.ratio.status == :covered)
    expect report("/lapses").json_at("lapses") == "[]"

    all_day = `"start":"2027-03-02T06:00:00.000Z","end":"2027-03-03T06:00:00.000Z"`
    nobody = `"children":[],"adults":[],"overdue":[]`
    ratio = center.history(bears, at("12:00")).json_at("ratio")
    expect report("/rooms/{bears}/log").body
      == "\{\"name\":\"Bears\",{all_day},\"stretches\":[\{{all_day},{nobody},\"ratio\":{ratio}}]}"

    expect report("/attendance").json_at("children")
      == `[{"id":1,"name":"Ada","seconds":28800,"visits":[{"arrived_at":"2027-03-02T14:00:00.000Z","left_at":"2027-03-02T22:00:00.000Z","left_by":"pickup","guardian":{"id":1,"name":"Mae"},"seconds":28800,"corrected":false}]}]`
    expect seconds_of(attendance().staff) == [(2, [32400]), (3, [21600])]
    expect corrected_of(attendance().staff) == [false, false]
  })
}

test "the reports go by the record as it's now corrected" {
  with_center(() => {
    an_ordinary_day()
    must_correct(bo, void: [3], add: [entry(at("12:10"), :arrival(ducks))])
    expect log(ducks).size == 9
    expect lapses_on() == [lapse(ducks, at("12:00"), at("12:10"), 600)]
    expect seconds_of(attendance().staff) == [(2, [32400]), (3, [17400])]
    expect corrected_of(attendance().staff) == [false, true]

    must_correct(bo, void: [9], add: [entry(at("12:00"), :arrival(ducks))])
    expect log(ducks).size == 8 and lapses_on().is_empty()

    must_correct(bo, void: [10], add: [entry(at("12:00") + 1us, :arrival(ducks))])
    expect log(ducks)[3].end == at("12:00") + 1us
    expect lapses_on() == [lapse(ducks, at("12:00"), at("12:00") + 1us, 0)]
    expect seconds_of(attendance().staff) == [(2, [32400]), (3, [17999])]

    must_correct(ann, void: [4, 5])
    expect log(ducks).size == 7 and lapses_on().is_empty()
    expect seconds_of(attendance().staff) == [(2, [34200]), (3, [17999])]
    expect corrected_of(attendance().staff) == [true, true]
  })
}

test "the reports of a night when nobody was signed out" {
  with_center(() => {
    take_steps([(at("07:00"), ann, :arrival(ducks)), (at("08:00"), ada, :arrival(ducks))])
    now = at("06:00", day: 3)
    next_turn_is_at(now + 1us)  // So the present stands still.
    for path in all_reports { expect moment_of(report(path, to: 31), "end") == now }

    expect log(ducks).map(stretch => stretch.start)
      == ["00:00", "07:00", "08:00", "21:00"].map(clock => at(clock))
    expect log(ducks, from: 3).map(stretch => stretch.state.value.overdue) == [[2]]

    expect lapses_on() == [lapse(ducks, at("21:00"), at("00:00", day: 3), 10800)]
    expect lapses_on(to: 31) == [lapse(ducks, at("21:00"), now, 32400)]
    expect lapses_on(from: 3) == [lapse(ducks, at("00:00", day: 3), now, 21600)]

    expect seconds_of(attendance().staff) == [(2, [50400])]
    Attendance { children, staff, .. } = attendance(from: 3)
    expect seconds_of(children) == [(1, [21600])] and seconds_of(staff) == [(2, [0])]
    expect children[0].visits[0].arrived_at == at("08:00") and children[0].visits[0].left_at is none
    expect report("/attendance", from: 3).json_at("staff.0.visits.0")
      == `{"arrived_at":"2027-03-02T13:00:00.000Z","left_at":null,"left_by":null,"guardian":null,"seconds":0,"corrected":false}`
  })
}

test "the reports follow a new table, a birthday and a corrected birth date" {
  with_center(() => {
    take_steps([
      (at("20:00"), ann, :arrival(ducks)),
      (at("20:10"), eve, :arrival(ducks)),
      (at("20:20"), ben, :arrival(ducks)),
    ])
    next_turn_is_at(at("22:00"))
    _ = center.set_ratios([(0, 1), (12, 4)])
    now = at("06:00", day: 3)
    next_turn_is_at(now)
    expect log(ducks, to: 3).size == 6
    expect lapses_on(to: 3) == [lapse(ducks, at("22:00"), at("00:00", day: 3), 7200)]

    _ = center.set_birth_date(2, "2026-03-04")  // That's Eve.
    expect log(ducks, to: 3).size == 5
    expect lapses_on(to: 3) == [lapse(ducks, at("22:00"), now, 28800)]
  })
}

test "a lapse is reported whole, however its people change" {
  first_band = each(0, 6)
  with_center(first_band, () => {
    it_is(at("06:00", day: 3))
    must_correct(ada, add: [entry(at("09:00"), :arrival(bears)), entry(at("10:00"), :pickup(mae))])
    must_correct(ben, add: [entry(at("09:10"), :arrival(bears)), entry(at("10:00"), :pickup(mae))])
    must_correct(cal, add: [
      entry(at("09:20"), :arrival(bears)),
      entry(at("09:40"), :unauthorized_exit),
    ])
    must_correct(bo, add: [entry(at("09:30"), :arrival(bears))])
    if first_band == 0 {
      expect lapses_on() == [lapse(bears, at("09:00"), at("09:40"), 2400, adults_missing: 2)]
    } else {
      expect lapses_on() == [lapse(bears, at("09:00"), at("10:00"), 3600, adults_missing: none)]
      expect report("/lapses").json_at("lapses.0.adults_missing") == "null"
    }

    expect attendance().children[2].visits
      is [visits.Visit { seconds: 1200, left_by: some(:unauthorized_exit), guardian: none, .. }]
  })
}

test "lapses are reported by start and then room, with what they lacked within the period" {
  with_center(() => {
    (start, end) = (at("00:00"), at("00:00", day: 3))
    it_is(at("06:00", day: 3))
    before_any_table = at("01:00", day: 1)
    must_correct(ada, add: [
      entry(before_any_table, :arrival(bears)),
      entry(at("09:00"), :move(ducks)),
    ])
    must_correct(ben, add: [
      entry(at("22:00", day: 1), :arrival(ducks)),
      entry(at("08:00"), :pickup(mae)),
    ])
    for child in [eve, cal] { must_correct(child, add: [entry(end, :arrival(ducks))]) }
    expect lapses_on() == [
      lapse(ducks, start, at("08:00"), 28800),
      lapse(bears, start, at("09:00"), 32400),
      lapse(ducks, at("09:00"), end, 54000),
    ]
    expect lapses_on(from: 1, to: 3).map(one => (one.room_id, one.adults_missing))
      == [(bears, none), (ducks, some(1)), (ducks, some(2))]
  })
}

test "a reported visit outlasts a move, and names a guardian who has since been revoked" {
  with_center(() => {
    take_steps([(at("07:00"), ann, :arrival(ducks)), (at("08:00"), ada, :arrival(ducks))])
    next_turn_is_at(at("10:00"))
    move_ann_and_ada()
    take_steps([
      (at("11:00"), ada, :pickup(mae)),
      (at("13:00"), ada, :arrival(bears)),
      (at("15:00"), ada, :pickup(mae)),
      (at("16:00"), ann, :departure),
    ])
    expect director().delete("{ada}/guardians/{mae}").status() == 204
    it_is(at("06:00", day: 3))

    Attendance { children, staff, .. } = attendance()
    expect lapses_on().is_empty() and seconds_of(staff) == [(2, [32400])]
    expect seconds_of(children) == [(1, [10800, 7200])] and children[0].seconds == 18000
    expect children[0].visits.all(visit => visit.guardian?.name == "Mae")
  })
}

test "the reports of the day when the clocks go forward leave out who left as it began" {
  with_center(() => {
    take_steps([
      (at("20:00", day: 13), bo, :arrival(ducks)),
      (at("00:00", day: 14), bo, :departure),
      (at("01:00", day: 14), ann, :arrival(ducks)),
      (moment("2027-03-14T04:00:00-05:00"), ann, :departure),
    ])
    it_is(at("06:00", day: 15))
    for path in all_reports {
      expect moment_of(report(path, from: 14), "start") == moment("2027-03-14T06:00:00Z")
      expect moment_of(report(path, from: 14), "end") == moment("2027-03-15T05:00:00Z")
    }

    expect seconds_of(attendance(from: 14).staff) == [(2, [7200])]
  })
}

test "a reported birthday is at midnight after the clocks have gone forward too" {
  with_center(() => {
    it_is(at("06:00", day: 16))
    must_correct(ada, add: [entry(at("08:00"), :arrival(ducks))])
    expect log(ducks, from: 13, to: 15)
        .map(one => (one.start, one.state.value.ratio.youngest_months))
      == [(at("00:00", day: 13), some(5)), (moment("2027-03-15T00:00:00-05:00"), some(6))]
  })
}

test "after a clock was ahead, a report reaches as far as the history, and has the same ages" {
  with_center(() => {
    take_steps([
      (at("07:00", day: 5), ann, :arrival(ducks)),
      (at("08:00", day: 5), eve, :arrival(ducks)),
    ])
    next_turn_is_at(at("09:00", day: 5))
    it_is(at("12:00"))

    state = log(ducks, from: 5)[2].state.value
    expect state.ratio.youngest_months == 11
    expect json.encode(state.ratio) == center.history(ducks, at("08:00", day: 5)).json_at("ratio")
    expect report("/lapses", from: 6).text_at("code") == "future"
  })
}

test "a report rounds each visit down once, after its parts are added" {
  with_center(() => {
    take_steps([
      (at("07:00"), ann, :arrival(ducks)),
      (at("07:00") + 900ms, ann, :break_start),
      (at("08:00"), ann, :break_end(bears)),
      (at("08:00") + 900ms, ann, :departure),
      (at("09:00"), ann, :arrival(ducks)),
      (at("09:00") + 900ms, ann, :departure),
    ])
    expect seconds_of(attendance().staff) == [(2, [1, 0])] and attendance().staff[0].seconds == 1
  })
}

test "a report has the true ends of a visit that outlasts it, and any correction outside it" {
  added_on = each(1, 3)
  with_center(() => {
    take_steps([
      (at("20:00", day: 1), ann, :arrival(ducks)),
      (at("23:00", day: 1), ann, :break_start),
      (at("01:00"), ann, :break_end(ducks)),
      (at("22:00", day: 3), ann, :departure),
    ])
    expect seconds_of(attendance().staff) == [(2, [32400])]
    expect corrected_of(attendance().staff) == [false]

    must_correct(ann, add: [entry(at("21:00", day: added_on), :move(bears))])
    visit = attendance().staff[0].visits[0]
    expect visit.arrived_at == at("20:00", day: 1) and visit.left_at == at("22:00", day: 3)
    expect visit.corrected
  })
}

test "a report lists a visit exactly when it shares a moment with the period" {
  (start, end) = (at("00:00"), at("00:00", day: 3))
  edges = [start - 1h, start - 1us, start, start + 1us, end - 1us, end, end + 1us]
  first = each(0..6)
  last = each(first + 1..7)
  with_center(() => {
    take_steps([(edges[first], ann, :arrival(ducks)), (edges[last], ann, :departure)])
    it_is(at("06:00", day: 3))
    listed =
      attendance().staff.flat_map(one => one.visits.map(visit => (visit.arrived_at, visit.left_at)))
    if edges[first] < end and edges[last] > start {
      expect listed == [(edges[first], some(edges[last]))]
    } else {
      expect listed.is_empty()
    }
  })
}

test "a voided entry marks a reported visit from its arrival to its end, both included" {
  (arrived_at, left_at) = (at("08:00"), at("16:00"))
  (voided_at, is_marked) =
    each((arrived_at - 1us, false), (arrived_at, true), (left_at, true), (left_at + 1us, false))
  with_center(() => {
    take_steps([(arrived_at, ann, :arrival(ducks)), (left_at, ann, :departure)])

    // Eve has the same id as Ann.
    must_correct(eve, add: [entry(at("09:00"), :arrival(ducks))])
    behind_the_routes("""
      insert into entry (staff_id, action, at, recorded_by, added_in, voided_in)
      values (2, 'departure', {voided_at}, 1, 1, 1)
      """)
    expect corrected_of(attendance().staff) == [is_marked]
  })
}

test "at the very first moment of a day, its reports list nothing" {
  with_center(() => {
    it_is(at("12:00"))
    must_correct(ada, add: [entry(at("08:00"), :arrival(ducks))])
    next_turn_is_at(at("00:00", day: 3) + 1us)
    expect log(ducks, from: 3).is_empty() and lapses_on(from: 3).is_empty()
    expect attendance(from: 3).children.is_empty()
  })
}

test "a room's log from before it was added is empty and covered, under the name that it has now" {
  center.with_ada(_ => {
    expect director().patch("/rooms/{ducks}", `{"name":"Owls"}`).status() == 204
    reply = director().get("/rooms/{ducks}/log?from=2026-12-01&to=2026-12-01")
    RoomLog { name, stretches: all_day, .. } = json.decode<RoomLog>(reply.body)
    expect name == "Owls" and all_day.size == 1

    state = all_day[0].state.value
    expect state.children.is_empty() and state.adults.is_empty() and state.overdue.is_empty()
    expect state.ratio.status == :covered
  })
}

test "a report is refused for a bad period, a future one, a teacher or an unknown room" {
  with_center(() => {
    it_is(at("23:00", day: 3))  // It's the 4th in UTC.
    teacher = center.add_teacher("Cy").client
    for path in all_reports {
      expect director().get("{path}?from=2027-01-01&to=2027-01-31").status() == 200
      expect director().get("{path}?from=0000-01-01&to=0000-01-31").status() == 200
      for (query, code) in [
        ("from=2027-01-01&to=2027-02-01", "bad_period"),
        ("from=2027-03-02&to=2027-03-01", "bad_period"),
        ("from=2027-03-04&to=2027-03-04", "future"),
      ] {
        refusal = director().get("{path}?{query}")
        expect refusal.status() == 400 and refusal.text_at("code") == code
      }

      for query in ["from=2027-03-02", "to=2027-03-02", "from=2027-02-30&to=2027-03-02"] {
        expect director().get("{path}?{query}").status() == 400
      }

      expect teacher.get("{path}?from=2027-03-02&to=2027-03-02").status() == 403
    }

    expect report("/rooms/99/log").status() == 404
  })
}

// The correction's void alone, or its addition alone, would give a third answer.
test "reports that race a correction have all of it or none" {
  set_time_limit(5m)
  head_start = 8ms * each(0..10)
  with_center(() => {
    take_steps([(at("07:00"), ann, :arrival(ducks)), (at("08:00"), ada, :arrival(ducks))])
    it_is(at("06:00", day: 3))
    before = all_reports.map(path => report(path).body)
    (raced, _) = tasks.all(
      () => reports_after(head_start),
      () => must_correct(ada, void: [2], add: [entry(at("06:00"), :arrival(bears))]),
    )

    for i, path in all_reports {
      expect raced[i].body == before[i] or raced[i].body == report(path).body
    }
  })
}

test "reports that race a group move have all of it or none" {
  set_time_limit(5m)
  head_start = 8ms * each(0..10)
  with_center(() => {
    take_steps([(at("07:00"), ann, :arrival(ducks)), (at("08:00"), ada, :arrival(ducks))])
    it_is(at("10:00"))
    (raced, _) = tasks.all(() => reports_after(head_start), () => move_ann_and_ada())

    in_ducks = json.decode<RoomLog>(raced[0].body).stretches.map(one => one.state.value)
    expect in_ducks[2..].all(state => state.children.size == state.adults.size)
    expect raced[1].json_at("lapses") == "[]"
  })
}

fn reports_after(delay: Duration) -> List<Reply> {
  _ = tasks.sleep(delay)
  tasks.map_index(all_reports.size, i => report(all_reports[i]))
}
