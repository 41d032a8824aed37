// The ratio rule: whether a room has enough adults, and whether some steps may be taken together.
import json { Json }
import ./ratios { Limit, Ratios }
import ./steps { Person, Place, Step }

// An adult who is `overdue` has been signed in too long to count (src/shifts.stet).
pub type Who = child(months: Int) | adult | overdue(arrived_at: Moment)

// Someone who is at the center or is coming, and the step that's proposed for them, if any.
pub data Party { id: Int, who: Who, place: Place, step: Step? = none }

pub type When = before | after

pub fn Party.person(self) -> Person {
  claim result.id == @id and (result.kind == :child) == (@who is :child(_))

  if @who is :child(_) { Person.child(@id) } else { Person.adult(@id) }
}

fn Party.is_in(self, room_id: Int, when: When) -> Bool {
  // The ratio claims all rest on this, so it's said again without `Step.place`.
  claim result
    == if when == :before or @step is none {
      @place is :room(id) and id == room_id
    } else {
      @step is some(:arrival(id) | :move(id) | :break_end(id)) and id == room_id
    }

  place = if when == :after and @step is some(step) { step.place() } else { @place }
  place == :room(room_id)
}

// ## One room

// A room has `no_ratio` if the table has no band for its youngest child.
pub type Status = covered | short | no_ratio

pub data Cover {
  room_id: Int,
  status: Status,
  child_count: Size,
  adult_count: Size,
  youngest_months: Int?,
  children_per_adult: Limit?,
  adults_needed: Int?,
}

pub Cover is Json { writes_null = true }

spec fn children_in(parties: [Party], room_id: Int, when: When) -> Int {
  parties.count(party => party.who is :child(_) and party.is_in(room_id, when))
}

spec fn adults_in(parties: [Party], room_id: Int, when: When) -> Int {
  parties.count(party => party.who is :adult and party.is_in(room_id, when))
}

// This is from each child's side, and doesn't look for the youngest as the code does.
spec fn is_enough(adults: Int, ratios: Ratios, parties: [Party], room_id: Int, when: When) -> Bool {
  every party in parties {
    if party.who is :child(months) and party.is_in(room_id, when) {
      ratios.limit_for(months) is some(limit)
        and children_in(parties, room_id, when) <= limit * adults
    }
  }
}

spec fn is_safe(ratios: Ratios, parties: [Party], room_id: Int, when: When) -> Bool {
  is_enough(adults_in(parties, room_id, when), ratios, parties, room_id, when)
}

fn youngest_in(parties: [Party], room_id: Int, when: When) -> Int? {
  claim every party in parties {
    if party.who is :child(months) and party.is_in(room_id, when) {
      result is some(youngest) and youngest <= months
    }
  }

  claim if result is some(youngest) {
    any party in parties { party.who == :child(youngest) and party.is_in(room_id, when) }
  }

  parties
    .filter_map(party => {
      if party.who is :child(months) and party.is_in(room_id, when) { some(months) } else { none }
    })
    .min()
}

pub fn of_room(ratios: Ratios, parties: [Party], room_id: Int, when: When = :before) -> Cover {
  claim (result.status == :covered) == is_safe(ratios, parties, room_id, when)
  claim result.room_id == room_id
  claim result.child_count == children_in(parties, room_id, when)
  claim result.adult_count == adults_in(parties, room_id, when)

  // The youngest child sets the limit.
  claim result.youngest_months == youngest_in(parties, room_id, when)
  claim if result.youngest_months is some(months) {
    result.children_per_adult == ratios.limit_for(months)
  } else {
    result.children_per_adult is none
  }

  // `adults_needed` is the fewest who would be enough, and it's none only if no number would be.
  claim every adults: Size {
    is_enough(adults, ratios, parties, room_id, when)
      == (result.adults_needed is some(needed) and needed <= adults)
  }

  claim if result.adults_needed is some(needed) { 0 <= needed <= result.child_count }
  claim (result.status == :no_ratio) == (result.adults_needed is none)
  claim (result.status == :short)
    == (result.adults_needed is some(needed) and result.adult_count < needed)

  child_count = parties.count(party => party.who is :child(_) and party.is_in(room_id, when))
  adult_count = parties.count(party => party.who is :adult and party.is_in(room_id, when))
  youngest_months = youngest_in(parties, room_id, when)
  children_per_adult = if youngest_months is some(months) { ratios.limit_for(months) } else { none }
  adults_needed = if youngest_months is none {
    some(0)
  } else {
    children_per_adult.map(limit => child_count.ceil_div(limit))
  }

  status: Status = match adults_needed {
    none => :no_ratio
    some(needed) => if adult_count < needed { :short } else { :covered }
  }

  Cover {
    room_id,
    status,
    child_count,
    adult_count,
    youngest_months,
    children_per_adult,
    adults_needed,
  }
}

// ## Steps that are taken together

pub spec fn has_nobody_twice(parties: [Party]) -> Bool {
  every i in 0..parties.size {
    every j in 0..i { parties[j].person() != parties[i].person() }
  }
}

pub data Unknown { person: Person }

// Gives each person who was found the step that's asked for them, if any.
pub fn propose(found: [Party], asked: Map<Person, Step>) -> List<Party> {
  // Nobody is left out, added, counted twice or put somewhere else.
  claim if succeeds { has_nobody_twice(result) and result.size == found.size }
  claim if succeeds {
    every i in 0..found.size {
      result[i] == Party { ..found[i], step: asked.get(found[i].person()) }
    }
  }

  // No step is dropped.
  claim succeeds == every person, _ in asked {
    any party in found { party.person() == person }
  }

  var seen = Set<Person>()
  for i, party in found {
    invariant has_nobody_twice(found[..i])
    invariant every j in 0..i { seen.has(found[j].person()) }
    invariant every person in seen {
      any j in 0..i { found[j].person() == person }
    }

    if seen.has(party.person()) { panic("a person has only one latest entry") }
    seen.add(party.person())
  }

  for person, _ in asked {
    if not seen.has(person) { fail Unknown { person } }
  }

  found.map(party => Party { ..party, step: asked.get(party.person()) })
}

// Steps that have passed the rules. Only `approve` makes one.
pub type Plan { pub readonly ratios: Ratios, pub readonly parties: List<Party> }
  claim has_nobody_twice(@parties)
  claim every party in @parties { not is_out_of_place(party) }

  // Only a pickup takes a child out of the rooms, and nobody arrives while they're in one.
  claim every party in @parties {
    if party.who is :child(_) {
      party.step is none | some(:arrival(_) | :move(_) | :pickup(_))
    }
  }
  claim every party in @parties {
    if party.step is some(:arrival(_)) { party.place == :away }
  }

  // An overdue adult can only depart.
  claim every party in @parties { not is_past_shift(party) }

  // A room that an adult leaves, or that a child enters, has enough adults afterward.
  claim every party in @parties {
    every room_id: Int {
      if strains(party, room_id) { is_safe(@ratios, @parties, room_id, :after) }
    }
  }

pub type Refusal = shift_over(staff_id: Int) | out_of_place(Party) | uncovered(Cover)

// An unauthorized exit can happen, but it's never approved.
fn Party.can_step(self) -> Bool {
  step = @step else return true
  step != :unauthorized_exit and steps.can_take(@person().kind, @place, step)
}

spec fn is_out_of_place(party: Party) -> Bool {
  party.step is some(step)
    and (step is :unauthorized_exit or not steps.can_take(party.person().kind, party.place, step))
}

spec fn is_past_shift(party: Party) -> Bool {
  party.who is :overdue(_) and party.step is not (none | some(:departure))
}

spec fn strains(party: Party, room_id: Int) -> Bool {
  match party.who {
    :adult => party.is_in(room_id, :before) and not party.is_in(room_id, :after)
    :child(_) => party.is_in(room_id, :after) and not party.is_in(room_id, :before)
    :overdue(_) => false
  }
}

// An adult who enters a room, or a child who leaves one, can only help it. So those go unchecked,
// and a room that's short already can be put right a step at a time.
fn Party.room_at_risk(self) -> Int? {
  step = try @step
  match @who {
    :adult => @place.room_id()
    :child(_) => step.place().room_id()
    :overdue(_) => none
  }
}

pub fn approve(ratios: Ratios, parties: [Party]) -> Plan {
  proved require has_nobody_twice(parties)
  claim if succeeds { result.ratios == ratios and result.parties == parties }

  // Nothing is refused without cause.
  claim if fails {
    any party in parties {
      is_past_shift(party)
        or is_out_of_place(party)
        or (party.room_at_risk() is some(room_id)
          and strains(party, room_id)
          and not is_safe(ratios, parties, room_id, :after))
    }
  }

  // An overdue adult can always sign out, however short their room is.
  spec only_overdue_depart = every party in parties {
    party.step is none
      or (party.who is :overdue(_) and party.place != :away and party.step is some(:departure))
  }

  claim if only_overdue_depart { succeeds }

  // Any other step of theirs gets the same refusal, whatever else is wrong with the steps.
  claim (fails Refusal.shift_over(_)) == any party in parties { is_past_shift(party) }
  claim if fails Refusal.shift_over(id) {
    any party in parties { party.id == id and is_past_shift(party) }
  }

  // A refusal names someone whose step can't be taken, or a room that these steps would strain and
  // leave without enough adults. Its numbers are that room's, as it would be afterward.
  claim if fails Refusal.out_of_place(party) { parties.has(party) and is_out_of_place(party) }
  claim if fails Refusal.uncovered(cover) {
    not is_safe(ratios, parties, cover.room_id, :after)
      and cover == of_room(ratios, parties, cover.room_id, :after)
      and any party in parties { strains(party, cover.room_id) }
  }

  // Counting a room reads everyone, so it's done once however many steps strain that room.
  claim before of_room(_, _, counted, _) { not of_room(room_id: counted) called }

  for party in parties {
    if party.who is :overdue(_) and party.step is some(step) and step != :departure {
      fail Refusal.shift_over(party.id)
    }
  }

  for party in parties {
    if not party.can_step() { fail Refusal.out_of_place(party) }
  }

  var covered = Set<Int>()
  for party in parties {
    invariant every id in covered { is_safe(ratios, parties, id, :after) }
    invariant every id: Int {
      if of_room(room_id: id) called { covered.has(id) }
    }

    room_id = party.room_at_risk() else continue
    if covered.has(room_id) { continue }
    cover = of_room(ratios, parties, room_id, :after)
    if cover.status != :covered { fail Refusal.uncovered(cover) }
    covered.add(room_id)
  }

  Plan { ratios, parties }
}

// The harm that must never happen, for every room and not only those that `approve` looks at.
pub proof fn no_room_becomes_short(plan: Plan, room_id: Int) {
  claim if is_safe(plan.ratios, plan.parties, room_id, :before) {
    is_safe(plan.ratios, plan.parties, room_id, :after)
  }
}
