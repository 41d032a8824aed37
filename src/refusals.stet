// Words for why a step is refused.
import error
import ./cover { Cover, Refusal }
import ./shifts
import ./steps { Person, Place }
import ./timeline { Fault }

pub fn explain(refusal: Refusal) -> error.Error {
  match refusal {
    :shift_over(id) => error.conflict(
      "Adult {id} arrived {shifts.max_hours} or more hours ago, and has to sign out and in again.",
      code: "shift_over",
    )
    :out_of_place(party) => out_of_place(party.person(), party.place)
    :uncovered(cover) => uncovered(cover)
  }
}

fn out_of_place(person: Person, place: Place) -> error.Error {
  Person { kind, id } = person
  match place {
    :away => error.conflict("That can't be done while {kind} {id} is away.", code: "out_of_place")
    :on_break =>
      error.conflict("That can't be done while {kind} {id} is on a break.", code: "out_of_place")
    :room(room_id) => error.conflict(
      "That can't be done while {kind} {id} is in room {room_id}.",
      code: "out_of_place",
    )
  }
}

fn uncovered(cover: Cover) -> error.Error {
  Cover { room_id, child_count, adult_count, .. } = cover
  months = cover.youngest_months else panic("a room without children is covered")
  (some(limit), some(needed)) = (cover.children_per_adult, cover.adults_needed)
    else return error.conflict(
      "The ratio table has no band for the youngest child in room {room_id} (age in months: {months}).",
      code: "no_ratio",
    )

  error.conflict(
    "Room {room_id} would be short of adults, with {adult_count} of the {needed} needed (children: {child_count}, youngest in months: {months}, ratio: 1 to {limit}).",
    code: "short_of_adults",
  )
}

pub fn explain_fault(fault: Fault) -> error.Error {
  match fault {
    :same_moment(at) => error.conflict("There would be two entries at {at}.", code: "same_moment")
    :out_of_place(at) => error.conflict(
      "The entry at {at} wouldn't follow from where the person was before it.",
      code: "out_of_place",
    )
  }
}

pub fn unknown(person: Person) -> error.Error {
  error.not_found("There's no {person.kind} {person.id}.")
}
