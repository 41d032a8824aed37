// How long an adult counts. The desk can't know when someone who forgot to sign out went home.
import ./cover { Who }
import ./steps { Place }

// The database's own count has this too, in `schema.step_is_covered`.
pub const max_hours = 14

// What an adult counts as at a moment, given their place and their latest arrival until then.
pub fn adult_at(at: Moment, place: Place, arrived_at: Moment?) -> Who {
  // Nobody at the center counts on an arrival that was 14 hours or more before.
  claim (result is :adult) == (place == :away or (arrived_at is some(began) and at - began < 14h))
  claim result is :adult or (result is :overdue(began) and arrived_at == some(began))

  if place == :away { return :adult }
  since = arrived_at else panic("a person's record begins with an arrival")
  if at - since < 1h * max_hours { :adult } else { :overdue(since) }
}

// The first moment at which someone who arrived then is overdue.
pub fn overdue_from(arrived_at: Moment) -> Moment {
  // Moments stop at the end of their range, some 18,000 years from now.
  claim every at: Moment {
    if at < at + 1us { (at < result) == (at - arrived_at < 14h) }
  }

  arrived_at + 1h * max_hours
}
