// Whether a run of one person's entries tells a story that could have happened.
import ./steps { Kind, Place, Step }

pub data Timed { at: Moment, step: Step }

pub type Fault = same_moment(at: Moment) | out_of_place(at: Moment)

fn place_before(start: Place, run: [Timed], i: Size) -> Place {
  require i <= run.size

  if i == 0 { start } else { run[i - 1].step.place() }
}

// `run` is sorted by time, and the person was at `start` before it.
pub fn first_fault(kind: Kind, start: Place, run: [Timed]) -> Fault? {
  claim (result is none) == every i in 0..run.size {
    if i == 0 {
      steps.can_take(kind, start, run[i].step)
    } else {
      run[i - 1].at < run[i].at and steps.can_take(kind, run[i - 1].step.place(), run[i].step)
    }
  }

  for i, timed in run {
    if i > 0 and run[i - 1].at >= timed.at { return :same_moment(timed.at) }
    from = place_before(start, run, i)
    if not steps.can_take(kind, from, timed.step) { return :out_of_place(timed.at) }
  }

  none
}
