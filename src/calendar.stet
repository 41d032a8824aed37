// Dates and ages by the center's own calendar, so that a child grows older at local midnight.
import settings
import time { Date }
import tzdata
import zone { Zone }

// It has no default, since west of Greenwich UTC would loosen a child's ratio an evening early.
pub fn zone_from_settings() -> Zone {
  settings.parsed("TIME_ZONE", tzdata.load, "a zone's name, such as America/Chicago")
    else fail settings.invalid("TIME_ZONE", "is required")
}

pub fn day_of(moment: Moment) -> Date { settings.Given<Zone>.get().to_local(moment).date }
