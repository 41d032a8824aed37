// Where a person can be, and the steps that take them from one place to the next.

pub type Kind = child | adult
pub data Person { kind: Kind, id: Int }

pub fn Person.child(id: Int) -> Person { Person { kind: :child, id } }
pub fn Person.adult(id: Int) -> Person { Person { kind: :adult, id } }

// Children and staff are numbered apart, so an id means nothing without its kind.
pub fn Person.id_as(self, kind: Kind) -> Int? {
  if @kind == kind { @id } else { none }
}

// A person has just one place at a time, so there's no way to write down two rooms.
pub type Place = away | on_break | room(id: Int)

pub fn Place.room_id(self) -> Int? {
  if self is :room(id) { id } else { none }
}

pub type Step =
  | arrival(room_id: Int)
  | move(room_id: Int)
  | break_start
  | break_end(room_id: Int)
  | departure
  | pickup(guardian_id: Int)
  | unauthorized_exit  // A child left without an authorized pickup. Only a correction has one.

// Where the step leaves a person.
pub fn Step.place(self) -> Place {
  // Only someone who began a break can end one. `cover.Party.is_in` has the claim about rooms.
  claim (result == :on_break) == (self is :break_start)

  match self {
    :arrival(room_id) | :move(room_id) | :break_end(room_id) => :room(room_id)
    :break_start => :on_break
    :departure | :pickup(_) | :unauthorized_exit => :away
  }
}

pub fn can_take(kind: Kind, from: Place, step: Step) -> Bool {
  // A child who is here stays in some room until an entry says how they left.
  claim if result and kind == :child {
    step.place() is :room(_) or step is :pickup(_) | :unauthorized_exit
  }

  // Nobody arrives or comes back from a break while they're in a room.
  claim if result and from is :room(_) { step is not (:arrival(_) | :break_end(_)) }

  // These are all of the ways out of each place, so no fair step is refused either.
  claim result == match from {
    :away => step is :arrival(_)
    :on_break => kind == :adult and step is :break_end(_) | :departure
    :room(current) => (step is :move(room_id) and room_id != current)
      or if kind == :child {
        step is :pickup(_) | :unauthorized_exit
      } else {
        step is :break_start | :departure
      }
  }

  match step {
    :arrival(_) => from == :away
    :move(room_id) => from is :room(current) and current != room_id
    :break_start => kind == :adult and from is :room(_)
    :break_end(_) => kind == :adult and from == :on_break
    :departure => kind == :adult and from != :away
    :pickup(_) | :unauthorized_exit => kind == :child and from is :room(_)
  }
}
