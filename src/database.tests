// These go around the routes, to show that the database keeps its rules by itself.
import keys
import sql
import server/scenarios { move_clock }
import server/test_db
import ./center { add_child, add_guardian, director, with_open_center }
import ./main
import ./steps { Person }
import ./deeds { entry, must_correct, send_correction }
import ./times { moment }

with scenarios
with Keys, keys.KeyChecks = center.fake_keys()

// Returns the name of the rule, check or index that refused the statement, or none if it was saved.
fn refuser(statement: sql.Statement) -> Text? {
  with db.Pool = db.new_pool(), db.Db = test_db.of_scene() {
    _ = db.execute(statement) catch e {
      if e.cause is :duplicate(index) { return index }
      message = e.operator_message()
      if message.strip_prefix("a value is invalid (violates ") is some(name) {
        return name.trim_suffix(")")
      }

      return message.trim_prefix("it broke the rule ")
    }
  }

  none
}

fn release_to(guardian_id: Int) -> Text? {
  refuser("""
    insert into entry (child_id, action, guardian_id, at, recorded_by)
    select 1, 'pickup', {guardian_id}, last_turn_at, 1 from desk
    """)
}

test "the database refuses a pickup by someone who isn't authorized" {
  with_open_center(open => {
    (ada, cy) = (open.admit(center.baby, open.ducks), open.admit(center.baby, open.ducks))
    (mae, former, neighbor) =
      (add_guardian("Mae", ada), add_guardian("Lee", ada), add_guardian("Sam", cy))
    _ = director().delete("/children/{ada}/guardians/{former}")
    expect release_to(former) == "pickup_is_permitted"
    expect release_to(neighbor) == "pickup_is_permitted"
    expect release_to(mae) is none
  })
}

fn add_exit(person: Person, added_in: Int?, guardian_id: Int? = none) -> Text? {
  refuser("""
    insert into entry (child_id, staff_id, action, guardian_id, at, recorded_by, added_in)
    select {person.id_as(:child)}::bigint, {person.id_as(:adult)}::bigint, 'unauthorized_exit',
      {guardian_id}::bigint, last_turn_at, 1, {added_in}::bigint
    from desk
    """)
}

test "the database takes an unauthorized exit only for a child, in a correction, with no guardian" {
  with_open_center(open => {
    ada = open.admit(center.baby, open.ducks)
    mae = add_guardian("Mae", ada)
    must_correct("/staff/{open.bo.id}", void: [2])
    expect add_exit(Person.child(ada), added_in: none) == "entry_check1"
    expect add_exit(Person.adult(open.ann.id), added_in: 1) == "entry_check2"
    expect add_exit(Person.child(ada), added_in: 1, guardian_id: mae) == "entry_check4"
    expect add_exit(Person.child(ada), added_in: 1) is none
  })
}

test "the database refuses two rooms at one moment" {
  with_open_center(open => {
    _ = open.admit(center.baby, open.ducks)
    for (id, index) in [(1, "one_place_for_adult"), (3, "one_place_for_child")] {
      expect refuser("""
        insert into entry (child_id, staff_id, action, room_id, at, recorded_by)
        select child_id, staff_id, 'move', 2, at, 1 from entry where id = {id}
        """)
        == index
    }
  })
}

test "the database refuses to lose or rewrite the past" {
  with_open_center(_ => {
    expect refuser("delete from entry") == "entry_is_kept"
    expect refuser("delete from ratio_band") == "ratio_band_is_kept"
    expect refuser("update ratio_band set children_per_adult = 9") == "ratio_band_is_final"
    _ = center.set_birth_date(add_child("Ada", center.baby), "2026-08-01")
    expect refuser("delete from correction") == "correction_is_kept"
  })
}

test "the database lets an entry be voided once, and changed in no other way" {
  with_open_center(_ => {
    must_correct("/staff/2", void: [1])
    expect refuser("update entry set voided_in = null where id = 1") == "entry_is_only_voided"
    expect refuser("update entry set room_id = 1 where id = 2") == "entry_is_only_voided"
    expect refuser("update correction set reason = 'None'") == "correction_is_final"
  })
}

fn revoke_after_last_turn(by: Duration) -> Text? {
  refuser("update permit set revoked_at = (select last_turn_at from desk) + {by}, revoked_by = 1")
}

test "the database lets an authorization be revoked once, and never deleted or given to someone else" {
  with_open_center(open => {
    ada = open.admit(center.baby, open.ducks)
    _ = add_guardian("Mae", ada)
    _ = add_child("Cy", center.baby)
    expect refuser("delete from permit") == "permit_is_kept"
    expect refuser("truncate permit") == "it failed"  // This refusal doesn't name its rule.
    expect refuser("""
      update permit set child_id = 2, revoked_at = (select last_turn_at from desk), revoked_by = 1
      """)
      == "permit_is_only_revoked"
    expect revoke_after_last_turn(0s - 1us) == "permit_is_revoked_now"
    expect revoke_after_last_turn(1us) == "permit_is_revoked_now"
    expect revoke_after_last_turn(0s) is none

    _ = center.add_room("A later turn")
    expect revoke_after_last_turn(0s) == "permit_is_only_revoked"
    expect refuser("update permit set revoked_at = null, revoked_by = null")
      == "permit_is_only_revoked"
    expect refuser("delete from permit") == "permit_is_kept"
  })
}

test "the database refuses a revocation that would leave a pickup unauthorized" {
  with_open_center(open => {
    ada = open.admit(center.baby, open.ducks)
    _ = open.ann.release(ada, add_guardian("Mae", ada))
    expect revoke_after_last_turn(0s) == "revocation_follows_pickups"
  })
}

fn end_after_last_turn(by: Duration) -> Text? {
  refuser(
    "update permit set last_day = '2027-03-01', ends_at = (select last_turn_at from desk) + {by}"
  )
}

fn authorize_again() -> Text? {
  refuser("""
    insert into permit (child_id, guardian_id, granted_at, granted_by)
    select 1, 1, last_turn_at, 1 from desk
    """)
}

test "the database treats an authorization like a revoked one from the moment that it ends" {
  with_open_center(open => {
    mae = add_guardian("Mae", open.admit(center.baby, open.ducks))
    expect authorize_again() == "one_permit_at_a_time"
    expect refuser("update permit set last_day = '2027-03-01'") == "last_day_has_an_end"
    expect end_after_last_turn(1us) is none
    expect authorize_again() == "one_permit_at_a_time"

    expect refuser("update desk set last_turn_at = (select ends_at from permit)") is none
    expect release_to(mae) == "pickup_is_permitted"
    expect end_after_last_turn(1h) == "ended_permit_is_final"
    expect refuser("update permit set last_day = null, ends_at = null") == "ended_permit_is_final"
    expect revoke_after_last_turn(0s) == "ended_permit_is_final"
    expect authorize_again() is none
    expect release_to(mae) is none
  })
}

test "the database refuses an end that would leave a pickup unauthorized, unless that's void" {
  with_open_center(open => {
    ada = open.admit(center.baby, open.ducks)
    pickup = open.ann.release(ada, add_guardian("Mae", ada))
    expect end_after_last_turn(0s) == "last_day_follows_pickups"
    expect end_after_last_turn(1us) is none and end_after_last_turn(1h) is none

    must_correct("/children/{ada}", void: [pickup.int_at("id")])
    expect end_after_last_turn(0s - 1h) is none
  })
}

test "the database refuses to backdate an authorization or a ratio table" {
  with_open_center(open => {
    _ = add_guardian("Mae", open.admit(center.baby, open.ducks))
    _ = add_child("Cy", center.baby)
    expect refuser("""
      insert into permit (child_id, guardian_id, granted_at, granted_by)
      select 2, 1, last_turn_at - interval '1 microsecond', 1 from desk
      """)
      == "permit_begins_now"
    expect refuser("insert into ratio_band select since, 1, 99, 9 from ratio_band limit 1")
      == "ratio_band_begins_now"
    expect refuser("update desk set last_turn_at = 'epoch'") == "turns_run_forward"
  })
}

// Saves a step in a turn of its own, as a route that skipped `cover.approve` would.
fn force(person: Person, action: Str, room_id: Int? = none, day: Str? = "2027-03-01") -> Text? {
  refuser("""
    with turn as (
      update desk set last_turn_at = last_turn_at + interval '1 microsecond' returning last_turn_at)
    insert into entry (child_id, staff_id, action, room_id, at, recorded_by, local_day)
    select {person.id_as(:child)}::bigint, {person.id_as(:adult)}::bigint, {action}, {room_id}::bigint,
      last_turn_at, 1, {day}::text::date
    from turn
    """)
}

const short: Text = "step_is_covered"

test "the database refuses to let an adult leave a room short" {
  with_open_center(open => {
    (ann, bo) = (Person.adult(open.ann.id), Person.adult(open.bo.id))
    _ = open.admit(center.baby, open.ducks)
    expect force(ann, "break_start") == short and force(ann, "departure") == short
    expect force(ann, "move", open.bears) == short

    expect force(bo, "move", open.ducks) is none
    expect force(ann, "break_start") is none
    expect force(bo, "break_start") == short
  })
}

test "the database refuses one child too many, by the limit for the youngest" {
  with_open_center(open => {
    for _ in 0..2 { _ = open.admit(center.toddler, open.ducks) }
    baby = Person.child(open.admit(center.baby, open.bears))
    third = Person.child(add_child("Cy", center.toddler))
    fourth = Person.child(add_child("Di", center.toddler))
    expect force(baby, "move", open.ducks) == short
    expect force(third, "arrival", open.ducks) is none
    expect force(fourth, "arrival", open.ducks) == short

    _ = center.set_ratios([(25, 9)])
    expect force(fourth, "arrival", open.ducks) == short
    _ = center.set_ratios([(0, 1), (24, Int.max_value())])
    _ = open.bo.step("move", open.ducks)
    expect force(fourth, "arrival", open.ducks) is none
  })
}

test "the database counts no voided entry, and lets a short room be helped" {
  with_open_center(open => {
    (ann, bo) = (Person.adult(open.ann.id), Person.adult(open.bo.id))
    for _ in 0..2 { _ = open.admit(center.baby, open.ducks) }
    mistake = open.bo.step("move", open.ducks).int_at("id")
    must_correct("/staff/{bo.id}", void: [mistake])
    expect force(ann, "break_start") == short

    cy = "/children/{add_child("Cy", center.baby)}"
    arrival = center.send("{cy}/arrival", open.bears).int_at("id")
    expect force(bo, "break_start") == short
    must_correct(cy, void: [arrival])
    expect force(bo, "break_start") is none

    _ = center.set_ratios([(7, 1)])
    expect force(bo, "break_end", open.ducks) is none
  })
}

// Makes the next step that's forced fall at this moment.
fn force_next_at(at: Moment) {
  expect refuser("update desk set last_turn_at = {at - 1us}") is none
}

test "the database counts an adult for 14 hours from their latest arrival, and then lets them go" {
  with_open_center(open => {
    (ann, bo) = (Person.adult(open.ann.id), Person.adult(open.bo.id))
    (ada, cy) =
      (Person.child(add_child("Ada", center.baby)), Person.child(add_child("Cy", center.baby)))
    move_clock(1h)
    _ = open.ann.step("departure")
    ends_at = center.moment_of(open.ann.step("arrival", open.bears)) + 14h

    // Neither a move nor an arrival that's been voided starts her hours again.
    move_clock(1h)
    mistakes = [open.ann.step("departure"), open.ann.step("arrival", open.bears)]
    for mistake in reverse mistakes {
      must_correct("/staff/{ann.id}", void: [mistake.int_at("id")])
    }

    _ = open.ann.step("move", open.ducks)

    force_next_at(ends_at - 1us)
    expect force(ada, "arrival", open.bears) == short  // Bo came an hour before her.
    expect force(ada, "arrival", open.ducks) is none
    expect force(cy, "arrival", open.ducks) == short
    expect force(ann, "departure") is none and force(bo, "departure") is none

    expect force(ann, "arrival", open.ducks) is none and force(cy, "arrival", open.ducks) is none
    expect force(ann, "departure") == short
  })
}

test "the database works out ages by the step's date, as the service does" {
  (born_on, too_young, old_enough) = each(
    ("2026-03-02", "2027-03-01", "2027-03-02"),
    ("2024-02-29", "2025-02-28", "2025-03-01"),
    ("2025-12-31", "2026-12-30", "2026-12-31"),
  )
  with_open_center(open => {
    for _ in 0..2 { _ = open.admit("2020-01-01", open.ducks) }
    ada = Person.child(add_child("Ada", born_on))
    expect force(ada, "arrival", open.ducks, too_young) == short
    expect force(ada, "arrival", open.ducks, old_enough) is none
  })
}

test "a step is saved with the center's date, and an older build's step needs none" {
  with_open_center(open => {
    move_clock(18h)  // It's March 2 in UTC.
    center.begin_new_shifts(open.ducks)
    for _ in 0..2 { _ = open.admit(center.toddler, open.ducks) }
    expect test_db.rows("select distinct local_day from entry") == [[some("2027-03-01")]]
    expect force(Person.child(add_child("Cy", "2026-03-03")), "arrival", open.ducks, none) == short
    expect force(Person.child(add_child("Di", "2026-03-02")), "arrival", open.ducks, none) is none
    expect refuser("update entry set local_day = null") == "entry_keeps_its_day"
  })
}

test "the database refuses a step at any time but the latest turn's" {
  with_open_center(open => {
    expect refuser("""
      insert into entry (staff_id, action, room_id, at, recorded_by)
      select 1, 'arrival', {open.ducks}, last_turn_at + {each(0s - 1us, 1us)}, 1 from desk
      """)
      == "step_is_recorded_now"
  })
}

// Ann and Ben have been in the Ducks' room since yesterday morning.
const old_rows: Sql = """
  insert into room (name) values ('Ducks');
  insert into staff (name, role) values ('Ann', 'teacher');
  insert into child (name, born_on) values ('Ben', '2026-02-01');
  update desk set last_turn_at = '2027-02-28T14:00:00Z';
  insert into ratio_band select last_turn_at, 1, 0, 4 from desk;
  insert into entry (staff_id, child_id, action, room_id, at, recorded_by)
  select staff_id, child_id, 'arrival', 1, last_turn_at, 1
  from desk, (values (2, null), (null, 1)) person (staff_id, child_id)
  """

test "entries from before adults could be overdue are judged by that rule, and can be put right" {
  test_db.run(
    main.main,
    first_desk,
    settings: ["TIME_ZONE=America/Chicago"],
    inserts: [old_rows],
    () => {
      ducks = director().get("/rooms/1")
      expect center.ids_in(ducks, "overdue") == [2] and ducks.text_at("ratio.status") == "short"
      expect director().post("/staff/2/departure", "").status() == 201

      exit = entry(moment("2027-02-28T21:00:00Z"), :unauthorized_exit)
      expect send_correction("/children/1", add: [exit]).json_at("shortages") == "[]"
    },
  )
}

// Mae is authorized for Ben, and Lee was for an hour.
const old_authorizations: Sql = """
  insert into guardian (name) values ('Mae'), ('Lee');
  insert into permit (child_id, guardian_id, granted_at, granted_by)
  select 1, guardian.id, last_turn_at, 1 from desk, guardian
  """

const old_revocation: Sql = """
  update desk set last_turn_at = '2027-02-28T15:00:00Z';
  update permit set revoked_at = '2027-02-28T15:00:00Z', revoked_by = 1 where guardian_id = 2
  """

test "an authorization from before there were last days has none, and can be given one" {
  test_db.run(
    main.main,
    first_desk + overdue_adults_and_exits,
    settings: ["TIME_ZONE=America/Chicago"],
    inserts: [old_rows, old_authorizations, old_revocation],
    () => {
      move_clock(24h * 365)
      expect director().get("/children/1/guardians").json_at("items")
        == `[{"id":1,"name":"Mae","last_day":null}]`
      expect center.outcome(director().post("/children/1/pickup", `{"guardian_id":2}`))
        == "not_authorized"
      expect director().post("/children/1/pickup", `{"guardian_id":1}`).status() == 201
      expect director().put("/children/1/guardians/1", `{"last_day":"2028-03-01"}`).status() == 204
      expect director().get("/children/1/guardians").text_at("items.0.last_day") == "2028-03-01"
    },
  )
}
