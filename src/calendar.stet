// Dates and ages by the center's own calendar, so that a child grows older at local midnight.
import settings
import time { Date }
import tzdata
import zone { Zone }

// It has no default, since west of Greenwich UTC would loosen a child's ratio an evening early.
pub fn zone_from_settings() -> Zone {
  settings.parsed("TIME_ZONE", tzdata.load, "a zone's name, such as America/Chicago")
    else fail settings.invalid("TIME_ZONE", "is required")
}

// It's shared, since a copy would bring all of the zone's changes of the clocks.
pub fn center_zone() -> Frozen<Zone> { settings.Given<Zone>.get() }

// The date that ages go by at a recorded moment. It's never later than the clock's, since recorded
// time stays ahead after a fast clock is put right, and no child may grow older by that.
pub fn day_of(moment: Moment) -> Date { center_zone().to_local(min(moment, Clock.now())).date }

// The first moment after a day.
pub fn end_of(day: Date, here: Zone) -> Moment {
  claim if 0 < day.year < 9998 { day.is_before(here.to_local(result).date) }
  claim every earlier: Moment {
    if 0 < day.year < 9998 and earlier < result { not day.is_before(here.to_local(earlier).date) }
  }

  // No date follows 9999-12-31.
  next = day.plus_days(1) else return here.start_of_day(day) + 24h
  here.start_of_day(next)
}

pub fn age_in_months(born_on: Date, day: Date) -> Int {
  // A month is complete once the day of birth has come. If the month lacks that day, it never does,
  // so the child grows older on the 1st of the next.
  claim if born_on <= day {
    result
      == (day.year - born_on.year) * 12
        + day.month
        - born_on.month
        - if day.day < born_on.day { 1 } else { 0 }
  }

  born_on.months_until(day)
}

// With `ratios.older_is_never_stricter`, this is why a birthday can't tighten a child's ratio.
pub proof fn nobody_grows_younger(born_on: Date, day: Date, later: Date) {
  require born_on <= day <= later
  claim 0 <= age_in_months(born_on, day) <= age_in_months(born_on, later)
}
