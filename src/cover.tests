import ./ratios { Band }

// One adult may have 2 babies of 3 months or more, or 4 children of a year or more.
fn sample() -> Ratios {
  Ratios.of([
    Band { from_months: 3, children_per_adult: 2 },
    Band { from_months: 12, children_per_adult: 4 },
  ]) else panic("it's in order")
}

fn child(months: Int, place: Place, step: Step? = none) -> Party {
  Party { id: 0, who: :child(months), place, step }
}

fn adult(place: Place, step: Step? = none) -> Party { Party { id: 0, who: :adult, place, step } }

fn toddlers(count: Size) -> List<Party> { List.filled(count, child(12, :room(1))) }

// Gives each of them an id of their own.
fn numbered(parties: [Party]) -> List<Party> {
  List.filled_by(parties.size, id => Party { ..parties[id], id })
}

fn is_approved(parties: [Party]) -> Bool {
  _ = approve(sample(), numbered(parties)) catch _ { return false }
  true
}

test "the youngest child sets the limit for the whole room" {
  parties = toddlers(4) + [adult(:room(1)), child(3, :room(2)), adult(:on_break)]
  expect of_room(sample(), parties, 1) is Cover { status: :covered, adults_needed: some(1), .. }
  expect of_room(sample(), parties + [child(11, :room(1))], 1)
    is Cover { status: :short, children_per_adult: some(2), adults_needed: some(3), .. }
  expect of_room(sample(), parties + [child(2, :room(1))], 1).status == :no_ratio
  expect of_room(sample(), parties, 3) is Cover { status: :covered, adults_needed: some(0), .. }
}

test "an adult may leave only if enough stay" {
  leaver = adult(:room(1), each(Step.break_start, Step.departure, Step.move(2)))
  expect is_approved([leaver]) and not is_approved(toddlers(1) + [leaver])
  expect is_approved(toddlers(4) + [adult(:room(1)), leaver])
  expect not is_approved(toddlers(5) + [adult(:room(1)), leaver])
  expect not is_approved(toddlers(4) + [leaver, leaver])
}

test "steps are judged by where they leave everyone" {
  expect is_approved([child(12, :room(1), :move(2)), adult(:room(1), :move(2))])
  expect is_approved(toddlers(4) + [adult(:room(1), :move(2)), adult(:room(2), :move(1))])
}

test "a room that's short can be helped, but not made worse" {
  short = toddlers(9)
  expect is_approved(short + [adult(:on_break, :break_end(1))])
  expect is_approved(short + [child(12, :room(1), :pickup(1))])
  expect is_approved(short + [child(12, :room(1), :move(2)), adult(:room(2))])
  expect not is_approved(short + [child(12, :away, :arrival(1))])
  expect is_approved(short + [adult(:room(2), :break_start)])
}

test "a step has to start from where the person is" {
  for party in [
    child(12, :room(2), :arrival(1)),
    child(12, :away, :move(1)),
    child(12, :away, :pickup(1)),
    child(12, :room(1), :departure),
    child(12, :room(1), :unauthorized_exit),
    child(12, :room(1), :break_start),
    adult(:room(1), :move(1)),
    adult(:room(1), :break_end(2)),
    adult(:room(1), :pickup(1)),
    adult(:on_break, :arrival(1)),
    adult(:on_break, :break_start),
    adult(:away, :departure),
  ] {
    expect approve(sample(), numbered([party, adult(:room(1))])) fails Refusal.out_of_place(_)
  }
}

test "a step goes to the person that it names, and not to an adult with the same id" {
  found = [child(12, :room(1)), adult(:room(1))]
  expect propose(found, Map.of_pairs([(Person.child(0), Step.move(2))]))
    == [child(12, :room(1), :move(2)), adult(:room(1))]
  expect propose(found, Map.of_pairs([(Person.child(1), Step.move(2))])) fails Unknown { .. }
}
