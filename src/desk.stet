// The routes that record what's happening now. All of them go through `take_steps`.
import error
import json { Json }
import server/db { Tx }
import server/http { Created }
import server/verbs { Verbs }
import ./access { AnyStaff }
import ./cover
import ./entries { Entry }
import ./floor
import ./ratio_tables
import ./refusals
import ./rooms
import ./steps { Person, Step }
import ./writes

pub fn add_routes(edit router: access.Router) {
  router.change("POST /children/:id/arrival", child_arrives)
  router.change("POST /children/:id/move", child_moves)
  router.change("POST /children/:id/pickup", child_is_picked_up)
  router.change("POST /staff/:id/arrival", adult_arrives)
  router.change("POST /staff/:id/move", adult_moves)
  router.change("POST /staff/:id/break_start", break_starts)
  router.change("POST /staff/:id/break_end", break_ends)
  router.change("POST /staff/:id/departure", adult_departs)
  router.change("POST /moves", move_together)
}

data ToRoom is Json { room_id: Int }

fn child_arrives(caller: AnyStaff, edit tx: Tx, id: Int, to: ToRoom) -> Created<Entry> {
  take_step(edit tx, caller, Person.child(id), :arrival(to.room_id))
}

fn child_moves(caller: AnyStaff, edit tx: Tx, id: Int, to: ToRoom) -> Created<Entry> {
  take_step(edit tx, caller, Person.child(id), :move(to.room_id))
}

data Pickup is Json { guardian_id: Int }

fn child_is_picked_up(caller: AnyStaff, edit tx: Tx, id: Int, by: Pickup) -> Created<Entry> {
  take_step(edit tx, caller, Person.child(id), :pickup(by.guardian_id))
}

fn adult_arrives(caller: AnyStaff, edit tx: Tx, id: Int, to: ToRoom) -> Created<Entry> {
  take_step(edit tx, caller, Person.adult(id), :arrival(to.room_id))
}

fn adult_moves(caller: AnyStaff, edit tx: Tx, id: Int, to: ToRoom) -> Created<Entry> {
  take_step(edit tx, caller, Person.adult(id), :move(to.room_id))
}

fn break_starts(caller: AnyStaff, edit tx: Tx, id: Int, body: http.Body) -> Created<Entry> {
  writes.must_be_empty(body)
  take_step(edit tx, caller, Person.adult(id), :break_start)
}

fn break_ends(caller: AnyStaff, edit tx: Tx, id: Int, to: ToRoom) -> Created<Entry> {
  take_step(edit tx, caller, Person.adult(id), :break_end(to.room_id))
}

fn adult_departs(caller: AnyStaff, edit tx: Tx, id: Int, body: http.Body) -> Created<Entry> {
  writes.must_be_empty(body)
  take_step(edit tx, caller, Person.adult(id), :departure)
}

data Move is Json { id: Int, room_id: Int }
data Moves is Json { children: List<Move> = [], staff: List<Move> = [] }
data Recorded is Json { entries: List<Entry> }

// A lone teacher can't go ahead of her class, and it can't go ahead of her. So these moves are
// judged only by where they all end up.
fn move_together(caller: AnyStaff, edit tx: Tx, moves: Moves) -> Created<Recorded> {
  var asked = Map<Person, Step>()
  for move in moves.children { asked[Person.child(move.id)] = :move(move.room_id) }
  for move in moves.staff { asked[Person.adult(move.id)] = :move(move.room_id) }
  error.check(not asked.is_empty(), "Nobody is named.")
  error.check(asked.size == moves.children.size + moves.staff.size, "Someone is named twice.")
  Created(Recorded { entries: take_steps(edit tx, caller, asked) })
}

fn take_step(edit tx: Tx, caller: AnyStaff, person: Person, step: Step) -> Created<Entry> {
  Created(take_steps(edit tx, caller, Map.of_pairs([(person, step)]))[0])
}

// Saves all of the steps or none.
fn take_steps(edit tx: Tx, caller: AnyStaff, asked: Map<Person, Step>) -> List<Entry> {
  // What's read stays true until the commit, since the turn is taken first.
  claim before floor.occupants(_, _, _) { access.take_turn returned _ }
  claim before ratio_tables.in_force(_, _) { access.take_turn returned _ }

  // The plan has just the steps that were asked for, and the caller may record each.
  claim before entries.record(_, _, plan) {
    every party in plan.parties { party.step == asked.get(party.person()) }
  }

  claim before entries.record(_, _, plan) {
    every person, _ in asked {
      access.may_record_for(caller, person)
        and any party in plan.parties { party.person() == person }
    }
  }

  claim before entries.record(_, _, _) { not entries.record called }
  claim if succeeds { entries.record returned _ }

  people = asked.keys()
  if not people.all(person => access.may_record_for(caller, person)) {
    fail error.forbidden("Only a director can record another adult's steps.")
  }

  turn = access.take_turn(edit tx, caller.id)
  rooms.must_exist(edit tx, asked.values())
  found = floor.occupants(edit tx, turn.now, also: people).map(one => one.party)
  parties = cover.propose(found, asked) catch unknown { fail refusals.unknown(unknown.person) }
  ratios = ratio_tables.in_force(edit tx, turn.now)
  plan = cover.approve(ratios, parties) catch refusal { fail refusals.explain(refusal) }
  entries.record(edit tx, turn, plan)
}
