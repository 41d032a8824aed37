import keys
import server/scenarios
import ./center {
  add_child, director, it_is, outcome, set_birth_date, with_open_center, with_server,
}
import ./deeds { entry, must_correct, send_correction }
import ./story { Line }
import ./times { at, moment }

with scenarios
with Keys, keys.KeyChecks = center.fake_keys()

test "a birth date has to be a real day that has come" {
  with_server(() => {
    for day in ["2027-03-02", "2026-02-29", "0000-01-01", "soon"] {
      expect center.enroll("Ada", day).status() == 400
    }

    expect add_child("Ada", "2027-03-01") > 0
  })
}

fn on_file() -> List<Text> {
  listed = director().get("/children")
  List.filled_by(listed.int_at("items.size"), i => listed.text_at("items.{i}.born_on"))
}

test "nobody who is 18 can be enrolled, and a child who turns 18 can still arrive" {
  center.with_empty_center(open => {
    it_is(at("12:00"))
    for born_on in ["0001-01-01", "1926-06-01", "2009-03-02"] {
      expect outcome(center.enroll("Kid", born_on), refusal: 400) == "too_old"
    }

    expect on_file().is_empty()
    eldest = center.enroll("Kid", "2009-03-03")
    expect eldest.status() == 201

    it_is(at("08:00", day: 3))
    _ = open.ann.step("arrival", open.ducks)
    expect center.send("/children/{eldest.int_at("id")}/arrival", open.ducks).status() == 201
  })
}

test "a birth date can't be corrected to a century ago, and one that's on file can be put right" {
  with_server(() => {
    it_is(at("12:00"))
    ada = add_child("Ada", "2026-06-01")
    center.behind_the_routes("insert into child (name, born_on) values ('Ben', '1926-06-01')")
    expect outcome(set_birth_date(ada, "1926-06-01"), refusal: 400) == "too_old"
    expect on_file() == ["2026-06-01", "1926-06-01"]
    expect director().get("/corrections").int_at("items.size") == 0

    expect set_birth_date(2, "2026-06-01").status() == 201
    expect on_file() == ["2026-06-01", "2026-06-01"]
  })
}

type Years = Int where 0 <= it <= 2026
type Days = Int where -40 <= it <= 40

test "a birth date is taken exactly when it makes a child of under 18 today" (
  years: Years,
  days: Days,
) {
  set_time_limit(5m)
  with_server(() => {
    ada = add_child("Ada", center.baby)

    // Someone who was born on 2012-02-29 turns 18 on the last of these.
    for date in ["2027-03-02", "2028-02-29", "2028-12-31", "2030-02-28", "2030-03-01"] {
      today = Date.parse(date) else panic("it's a date")
      it_is(moment("{today}T23:00:00-06:00"))  // It's the next day in UTC.
      for (back, off) in [(18, -1), (18, 0), (18, 1), (18, days), (years, days)] {
        born = today.plus_months(back * -12)?.plus_days(off) else panic("it's a date")
        expected = if today < born {
          "not_born"
        } else if (born.year + 18, born.month, born.day) <= (today.year, today.month, today.day) {
          "too_old"
        } else {
          "201"
        }

        for reply in [center.enroll("Kid", "{born}"), set_birth_date(ada, "{born}")] {
          expect outcome(reply, refusal: 400) == expected
        }
      }
    }
  })
}

// ## Before a child's birth

test "a mistyped year can't put a child in a room before their birth" {
  with_open_center(open => {
    id = add_child("Ada", center.baby)
    ada = "/children/{id}"
    mistyped = entry(moment("2026-02-26T15:00:00Z"), :arrival(open.ducks))
    expect outcome(send_correction(ada, add: [mistyped])) == "before_birth"

    must_correct(ada, add: [entry(moment("2027-02-26T15:00:00Z"), :arrival(open.ducks))])
    expect outcome(set_birth_date(id, "2027-02-27")) == "before_birth"
    expect director().get("/rooms/{open.ducks}").int_at("children.0.age_months") == 6
  })
}

// A day of January 2027. A stay begins at the center's midnight on one, or just before that, and
// takes the place of the last stay.
type January = Int where 10 <= it <= 13
type Slip = born(January) | stay(January, is_early: Bool)
type Slips = List<Slip> where it.size <= 8

test "corrections are taken exactly when no entry would be before the child's birth" (
  slips: Slips,
) {
  set_time_limit(2m)
  with_open_center(open => {
    // An older child and the adult who shares Ada's id were here before her, which is no fault.
    early = entry(moment("2027-01-01T15:00:00Z"), :arrival(open.ducks))
    cy = add_child("Cy", center.toddler)
    must_correct("/children/{cy}", add: [early])
    must_correct("/staff/{open.ann.id}", void: [1], add: [early])

    id = add_child("Ada", "2027-01-11")
    ada = "/children/{id}"
    var born = 11, lines = List<Line>()
    for slip in slips {
      match slip {
        :born(day) => {
          is_fair = lines.all(line => midnight(day) <= line.at)
          expect outcome(set_birth_date(id, "2027-01-{day}"))
            == if is_fair { "201" } else { "before_birth" }
          if is_fair { born = day }
        }
        :stay(day, is_early) => {
          when = midnight(day) - if is_early { 1us } else { 0s }
          stay = [Line { at: midnight(20), deed: :move(2) }, Line { at: when, deed: :arrival(1) }]
          reply = story.correct(ada, edit lines, copy lines, stay)
          expect outcome(reply) == if midnight(born) <= when { "201" } else { "before_birth" }
        }
      }
    }
  })
}

fn midnight(day: Int) -> Moment { moment("2027-01-{day}T00:00:00-06:00") }
