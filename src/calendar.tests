import keys
import server/scenarios { day, move_clock }
import ./center { add_child, director, outcome, send, with_open_center }
import ./deeds { entry, must_correct, send_correction }
import ./times { days_from_march, moment }

with scenarios
with Keys, keys.KeyChecks = center.fake_keys()

test "a child whose day of birth is missing from a month grows older on the 1st of the next" {
  with_open_center(open => {
    for (born_on, midnight_text, months) in [
      ("2023-01-28", "2023-02-28T00:00:00-06:00", 1),
      ("2023-01-29", "2023-03-01T00:00:00-06:00", 1),
      ("2023-01-30", "2023-03-01T00:00:00-06:00", 1),
      ("2023-01-31", "2023-03-01T00:00:00-06:00", 1),
      ("2023-01-31", "2023-03-31T00:00:00-05:00", 2),
      ("2023-01-30", "2023-04-30T00:00:00-05:00", 3),
      ("2023-01-31", "2023-05-01T00:00:00-05:00", 3),
      ("2023-01-29", "2024-02-29T00:00:00-06:00", 13),
      ("2023-01-30", "2024-03-01T00:00:00-06:00", 13),
      ("2024-02-29", "2025-03-01T00:00:00-06:00", 12),
      ("2024-02-29", "2025-03-29T00:00:00-05:00", 13),
    ] {
      midnight = moment(midnight_text)
      whose = "/children/{add_child("Kid", born_on)}"
      corrected = send_correction(whose, add: [entry(midnight - 1h, :arrival(open.ducks))])
      for (at, expected) in [(midnight - 1us, months - 1), (midnight, months)] {
        report = director().get("/rooms/{open.ducks}/history?at={at}")
        expect report.int_at("children.0.age_months") == expected
      }

      must_correct(whose, void: [corrected.int_at("added.0.id")])
    }
  })
}

test "a child who was born on the 31st gets the looser ratio on May 1, and not on April 30" {
  with_open_center(open => {
    for _ in 0..2 { _ = open.admit(center.toddler, open.ducks) }
    _ = center.set_ratios([(0, 2), (15, 3)])
    ada = add_child("Ada", "2026-01-31")
    move_clock(day * 60 + 19h)  // It's 23:00 on April 30 at the center.
    center.begin_new_shifts(open.ducks)
    expect outcome(send("/children/{ada}/arrival", open.ducks)) == "short_of_adults"
    move_clock(1h)
    expect outcome(send("/children/{ada}/arrival", open.ducks)) == "201"
  })
}

test "a baby is still a baby once a clock that was a year ahead has been put right" {
  with_open_center(open => {
    _ = open.bo.step("move", open.ducks)
    for born_on in [center.baby, center.toddler, center.toddler] {
      _ = open.admit(born_on, open.ducks)
    }

    move_clock(day * 365)
    _ = center.add_room("Hall")
    move_clock(0s - day * 365)
    center.begin_new_shifts(open.ducks)
    expect outcome(open.ann.step("break_start")) == "short_of_adults"
  })
}

// The clock's settings, in days from March 1. The baby is born 181 days before, and is one at 184.
type Days = Int where -181 <= it <= 400
type Wandering = List<Days> where it.size <= 6

test "wherever the clock has been, ages go by the date that it shows now" (settings: Wandering) {
  set_time_limit(2m)
  with_open_center(open => {
    _ = open.bo.step("move", open.ducks)
    for born_on in [center.baby, "2020-01-01", "2020-01-01"] { _ = open.admit(born_on, open.ducks) }

    var ahead = 0
    for days in settings + [184, 183] {
      move_clock(day * (days - ahead))
      center.begin_new_shifts(open.ducks)
      ahead = days
      today = days_from_march(days)
      months = (today.year - 2026) * 12 + today.month - 9

      // One adult is enough for these three once the baby is one.
      expect outcome(open.ann.step("break_start"))
        == if months < 12 { "short_of_adults" } else { "201" }
      if months >= 12 { _ = open.ann.step("break_end", open.ducks) }
      expect director().get("/rooms/{open.ducks}").int_at("ratio.youngest_months") == months

      _ = add_child("Newborn", "{today}")
      expect center.enroll("Due", "{days_from_march(days + 1)}").text_at("code") == "not_born"
    }
  })
}

test "a day ends at the first moment of the next, whatever the clocks do" {
  (zone_name, date, end) = each(
    ("America/Chicago", "2027-03-02", "2027-03-03T06:00:00Z"),
    ("America/Chicago", "2027-03-14", "2027-03-15T05:00:00Z"),
    ("America/Chicago", "2027-11-07", "2027-11-08T06:00:00Z"),
    ("Atlantic/Azores", "2027-03-27", "2027-03-28T01:00:00Z"),  // Midnight is skipped.
    ("Atlantic/Azores", "2027-10-30", "2027-10-31T00:00:00Z"),  // Midnight comes twice.
    ("Asia/Tokyo", "9999-12-31", "9999-12-31T15:00:00Z"),
  )
  here = tzdata.load(zone_name) else panic("it's a zone")
  expect end_of(Date.parse(date) else panic("it's a date"), here) == moment(end)
}
