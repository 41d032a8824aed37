// The routes that say who is where now, and who was at a past moment.
import error
import json { Json }
import server/db { Page, Tx }
import server/http
import server/verbs { Verbs }
import ./access { AnyStaff, Director }
import ./cover { Cover }
import ./entries { Entry }
import ./floor
import ./forms { Paging }
import ./ratio_tables
import ./rooms
import ./steps { Person }

pub fn add_routes(edit router: access.Router) {
  router.query("GET /rooms/:id", show_room)
  router.query("GET /rooms/:id/history", show_room_then)
  router.query("GET /shortages", show_shortages)
  router.query("GET /children/:id/entries", list_child_entries)
  router.query("GET /staff/:id/entries", list_adult_entries)
}

data ChildPresent is Json { id: Int, name: Text, age_months: Int }
data AdultPresent is Json { id: Int, name: Text }
data AdultOverdue is Json { id: Int, name: Text, arrived_at: Moment }

data RoomView is Json {
  name: Text,
  at: Moment,
  children: List<ChildPresent>,
  adults: List<AdultPresent>,
  overdue: List<AdultOverdue>,
  ratio: Cover,
}

fn show_room(_: AnyStaff, edit tx: Tx, id: Int) -> RoomView {
  now = access.now(edit tx)
  view_of(edit tx, id, now)
}

data AskedMoment is http.Query { at: Moment }

fn show_room_then(_: Director, edit tx: Tx, id: Int, asked: AskedMoment) -> RoomView {
  error.check(asked.at <= access.now(edit tx), "That moment is in the future.", code: "future")
  view_of(edit tx, id, asked.at)
}

fn view_of(edit tx: Tx, room_id: Int, at: Moment) -> RoomView {
  room = rooms.find(edit tx, room_id)
  present = floor.occupants(edit tx, at).filter(one => one.party.place == :room(room_id))
  var children = List<ChildPresent>(), adults = List<AdultPresent>(), overdue = List<AdultOverdue>()
  for one in present {
    match one.party.who {
      :child(age_months) =>
        children.push(ChildPresent { id: one.party.id, name: one.name, age_months })
      :adult => adults.push(AdultPresent { id: one.party.id, name: one.name })
      :overdue(arrived_at) =>
        overdue.push(AdultOverdue { id: one.party.id, name: one.name, arrived_at })
    }
  }

  ratios = ratio_tables.in_force(edit tx, at)
  ratio = cover.of_room(ratios, present.map(one => one.party), room_id)
  RoomView { name: room.name, at, children, adults, overdue, ratio }
}

// The rooms that lack adults. No step can cause that, but a new table, a correction or an adult's
// becoming overdue can.
pub data Shortages is Json { shortages: List<Cover> }

fn show_shortages(_: AnyStaff, edit tx: Tx) -> Shortages {
  now = access.now(edit tx)
  shortages(edit tx, now)
}

pub fn shortages(edit tx: Tx, at: Moment) -> Shortages {
  ratios = ratio_tables.in_force(edit tx, at)
  parties = floor.occupants(edit tx, at).map(one => one.party)
  in_use = Set.of(parties.filter_map(party => party.place.room_id())).keys().sorted()
  covers = in_use.map(room_id => cover.of_room(ratios, parties, room_id))
  Shortages { shortages: covers.filter(each => each.status != :covered) }
}

fn list_child_entries(director: Director, edit tx: Tx, id: Int, paging: Paging) -> Page<Entry> {
  entries_of(edit tx, director, Person.child(id), paging)
}

fn list_adult_entries(director: Director, edit tx: Tx, id: Int, paging: Paging) -> Page<Entry> {
  entries_of(edit tx, director, Person.adult(id), paging)
}

fn entries_of(edit tx: Tx, director: Director, person: Person, paging: Paging) -> Page<Entry> {
  floor.must_know(edit tx, person)
  rows = access.entries_with_voided(director).where("{entries.is_about(person)}")
  tx.page<Entry>(rows, "at desc, id desc", paging.page())
}
