// The unbroken times for which a room wasn't covered.
import ./cover { Cover }
import ./stretches { Stretch }

// `adults_missing` is the most that the room lacked, or none if it ever had no ratio.
pub data Lapse { start: Moment, end: Moment, adults_missing: Int? }

fn missing_from(ratio: Cover) -> Int? {
  ratio.adults_needed.map(needed => needed - ratio.adult_count)
}

fn worse(a: Int?, b: Int?) -> Int? { max(try a, try b) }

pub fn in_log(log: [Stretch]) -> List<Lapse> {
  var lapses = List<Lapse>()
  for stretch in log {
    ratio = stretch.state.value.ratio
    if ratio.status == :covered { continue }
    if edit lapses.last() is some(last) and last.end == stretch.start {
      last.end = stretch.end
      last.adults_missing = worse(last.adults_missing, missing_from(ratio))
    } else {
      lapses.push(Lapse {
        start: stretch.start,
        end: stretch.end,
        adults_missing: missing_from(ratio),
      })
    }
  }

  lapses
}
