// The rules for a child's birth date, which enrolling and correcting share.
import error
import time { Date }
import ./calendar

const adult_years = 18

// Only a date that's being set is checked, so a child on file may grow as old as they like.
pub fn check_new(born_on: Date, now: Moment) {
  today = calendar.day_of(now)
  error.check(born_on <= today, "The birth date is in the future.", code: "not_born")
  error.check(
    calendar.age_in_months(born_on, today) < adult_years * 12,
    "That birth date would make the child {adult_years} or older.",
    code: "too_old",
  )
}

// A child has no age before their birth, so no ratio could be given for their room.
pub fn must_be_born(born_on: Date, entry_at: Moment) {
  if calendar.day_of(entry_at) < born_on {
    fail error.conflict(
      "The entry at {entry_at} would be before the child's birth.",
      code: "before_birth",
    )
  }
}
