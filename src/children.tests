import keys
import server/scenarios
import ./center { add_child, director, it_is, outcome, set_birth_date, with_server }
import ./times { at, moment }

with scenarios
with Keys, keys.KeyChecks = center.fake_keys()

test "children are listed a page at a time, and a name can be mended" {
  with_server(() => {
    (_, bo) = (add_child("Ada", "2026-06-01"), add_child("Bp", "2024-02-29"))
    expect director().patch("/children/{bo}", `{"name":"Bo"}`).status() == 204
    next = director().get("/children?limit=1").text_at("next")
    expect director().get("/children?after={next}").json_at("items")
      == `[{"id":2,"name":"Bo","born_on":"2024-02-29"}]`
  })
}

test "a birth date has to be a real day that has come" {
  with_server(() => {
    for day in ["2027-03-02", "2026-02-29", "0000-01-01", "soon"] {
      expect center.enroll("Ada", day).status() == 400
    }

    expect add_child("Ada", "2027-03-01") > 0
  })
}

fn birth_dates() -> List<Text> {
  listed = director().get("/children")
  List.filled_by(listed.int_at("items.size"), i => listed.text_at("items.{i}.born_on"))
}

test "nobody who is 18 can be enrolled, and a child who turns 18 can still arrive" {
  center.with_empty_center(open => {
    it_is(at("12:00"))
    for born_on in ["0001-01-01", "1926-06-01", "2009-03-02"] {
      expect outcome(center.enroll("Kid", born_on), refusal: 400) == "too_old"
    }

    expect birth_dates().is_empty()
    eldest = center.enroll("Kid", "2009-03-03")
    expect eldest.status() == 201

    it_is(at("08:00", day: 3))
    _ = open.ann.step("arrival", open.ducks)
    expect center.send("/children/{eldest.int_at("id")}/arrival", open.ducks).status() == 201
  })
}

test "a birth date can't be corrected to a century ago, and one that's on file can be put right" {
  with_server(() => {
    it_is(at("12:00"))
    ada = add_child("Ada", "2026-06-01")
    center.behind_the_routes("insert into child (name, born_on) values ('Ben', '1926-06-01')")
    expect outcome(set_birth_date(ada, "1926-06-01"), refusal: 400) == "too_old"
    expect birth_dates() == ["2026-06-01", "1926-06-01"]
    expect director().get("/corrections").int_at("items.size") == 0

    expect set_birth_date(2, "2026-06-01").status() == 201
    expect birth_dates() == ["2026-06-01", "2026-06-01"]
  })
}

type Years = Int where 0 <= it <= 2026
type Days = Int where -40 <= it <= 40

test "a birth date is taken exactly when it makes a child of under 18 today" (
  years: Years,
  days: Days,
) {
  set_time_limit(5m)
  with_server(() => {
    ada = add_child("Ada", center.baby)

    // Someone who was born on 2012-02-29 turns 18 on the last of these.
    for date in ["2027-03-02", "2028-02-29", "2028-12-31", "2030-02-28", "2030-03-01"] {
      today = Date.parse(date) else panic("it's a date")
      it_is(moment("{today}T23:00:00-06:00"))  // It's the next day in UTC.
      for (back, off) in [(18, -1), (18, 0), (18, 1), (18, days), (years, days)] {
        born = today.plus_months(back * -12)?.plus_days(off) else panic("it's a date")
        expected = if today < born {
          "not_born"
        } else if (born.year + 18, born.month, born.day) <= (today.year, today.month, today.day) {
          "too_old"
        } else {
          "201"
        }

        for reply in [center.enroll("Kid", "{born}"), set_birth_date(ada, "{born}")] {
          expect outcome(reply, refusal: 400) == expected
        }
      }
    }
  })
}
