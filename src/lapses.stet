// The unbroken times for which a room wasn't covered.
import ./cover { Cover }
import ./stretches { Stretch }

// `adults_missing` is the most that the room lacked, or none if it ever had no ratio.
pub data Lapse { start: Moment, end: Moment, adults_missing: Int? }

fn missing_from(ratio: Cover) -> Int? {
  ratio.adults_needed.map(needed => needed - ratio.adult_count)
}

fn worse(a: Int?, b: Int?) -> Int? { max(try a, try b) }

spec fn is_uncovered(stretch: Stretch) -> Bool { stretch.state.value.ratio.status != :covered }

spec fn is_within(stretch: Stretch, lapse: Lapse) -> Bool {
  lapse.start <= stretch.start and stretch.end <= lapse.end
}

spec fn lacks(stretch: Stretch) -> Int? {
  ratio = stretch.state.value.ratio
  if ratio.adults_needed is some(needed) { some(needed - ratio.adult_count) } else { none }
}

// Each uncovered stretch is within a lapse that's at least as bad.
spec fn leaves_none_out(lapses: [Lapse], log: [Stretch]) -> Bool {
  every stretch in log {
    if is_uncovered(stretch) {
      any lapse in lapses {
        is_within(stretch, lapse)
          and if lapse.adults_missing is some(most) {
            lacks(stretch) is some(missing) and missing <= most
          }
      }
    }
  }
}

// The room was uncovered at every moment of a lapse, and at some moment it was as bad as that says.
spec fn invents_none(lapses: [Lapse], log: [Stretch]) -> Bool {
  every lapse in lapses {
    (every at: Moment {
      if lapse.start <= at < lapse.end {
        any stretch in log { is_uncovered(stretch) and stretch.start <= at < stretch.end }
      }
    })
      and any stretch in log {
        is_within(stretch, lapse) and lacks(stretch) == lapse.adults_missing
      }
  }
}

// None is empty, and none is split in two.
spec fn are_whole(lapses: [Lapse]) -> Bool {
  every i in 0..lapses.size {
    lapses[i].start < lapses[i].end and (i == 0 or lapses[i - 1].end < lapses[i].start)
  }
}

pub fn in_log(log: [Stretch]) -> List<Lapse> {
  proved require stretches.is_in_order(log)

  // No lapse is left out, however brief, and none is invented.
  claim leaves_none_out(result, log) and invents_none(result, log)
  claim are_whole(result)

  var lapses = List<Lapse>()
  for i, stretch in log {
    invariant leaves_none_out(lapses, log[..i]) and invents_none(lapses, log[..i])
    invariant every lapse in lapses { i > 0 and lapse.end <= log[i - 1].end }

    ratio = stretch.state.value.ratio
    if ratio.status == :covered { continue }
    if edit lapses.last() is some(last) and last.end == stretch.start {
      last.end = stretch.end
      last.adults_missing = worse(last.adults_missing, missing_from(ratio))
    } else {
      lapses.push(Lapse {
        start: stretch.start,
        end: stretch.end,
        adults_missing: missing_from(ratio),
      })
    }
  }

  lapses
}
