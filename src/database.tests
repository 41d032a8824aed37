// These go around the routes, to show that the database keeps its rules by itself.
import keys
import sql
import server/scenarios
import server/test_db
import ./center { add_guardian, director, with_open_center }

with scenarios
with Keys, keys.KeyChecks = center.fake_keys()

// Returns the name of the rule or index that refused the statement, or none if it was saved.
fn refuser(statement: sql.Statement) -> Text? {
  with db.Pool = db.new_pool(), db.Db = test_db.of_scene() {
    _ = db.execute(statement) catch e {
      if e.cause is :duplicate(index) { return index }
      return e.operator_message().trim_prefix("it broke the rule ")
    }
  }

  none
}

fn release_to(guardian_id: Int) -> Text? {
  refuser("""
    insert into entry (child_id, action, guardian_id, at, recorded_by)
    values (1, 'pickup', {guardian_id}, now() + interval '1 second', 1)
    """)
}

test "the database refuses a pickup by someone who isn't authorized" {
  with_open_center(open => {
    (ada, cy) = (open.admit(center.baby, open.ducks), open.admit(center.baby, open.ducks))
    (mae, former, neighbor) =
      (add_guardian("Mae", ada), add_guardian("Lee", ada), add_guardian("Sam", cy))
    _ = director().delete("/children/{ada}/guardians/{former}")
    expect release_to(former) == "pickup_is_authorized"
    expect release_to(neighbor) == "pickup_is_authorized"
    expect release_to(mae) is none
  })
}

test "the database refuses two rooms at one moment" {
  with_open_center(open => {
    _ = open.admit(center.baby, open.ducks)
    for (id, index) in [(1, "one_place_for_adult"), (3, "one_place_for_child")] {
      expect refuser("""
        insert into entry (child_id, staff_id, action, room_id, at, recorded_by)
        select child_id, staff_id, 'move', 2, at, 1 from entry where id = {id}
        """)
        == index
    }
  })
}

test "the database refuses to lose or rewrite the past" {
  with_open_center(_ => {
    expect refuser("delete from entry") == "entry_is_kept"
    expect refuser("delete from ratio_band") == "ratio_band_is_kept"
    expect refuser("update ratio_band set children_per_adult = 9") == "ratio_band_is_final"
  })
}

test "the database lets an entry be voided once, and changed in no other way" {
  with_open_center(_ => {
    _ = director().post("/staff/2/corrections", `{"reason":"She was out sick","void":[1]}`)
    expect refuser("update entry set voided_in = null where id = 1") == "entry_is_only_voided"
    expect refuser("update entry set room_id = 1 where id = 2") == "entry_is_only_voided"
    expect refuser("update correction set reason = 'None'") == "correction_is_final"
  })
}

fn revoke_after_last_turn(by: Duration) -> Text? {
  refuser("update permit set revoked_at = (select last_turn_at from desk) + {by}, revoked_by = 1")
}

test "the database lets a permit be revoked once, and changed in no other way" {
  with_open_center(open => {
    ada = open.admit(center.baby, open.ducks)
    _ = add_guardian("Mae", ada)
    _ = center.add_child("Cy", center.baby)
    expect refuser("delete from permit") == "permit_is_kept"
    expect refuser("truncate permit") == "it failed"  // This refusal doesn't name its rule.
    expect refuser("""
      update permit set child_id = 2, revoked_at = (select last_turn_at from desk), revoked_by = 1
      """)
      == "permit_is_only_revoked"
    expect revoke_after_last_turn(0s - 1us) == "permit_ends_now"
    expect revoke_after_last_turn(1us) == "permit_ends_now"
    expect revoke_after_last_turn(0s) is none

    _ = center.add_room("A later turn")
    expect revoke_after_last_turn(0s) == "permit_is_only_revoked"
    expect refuser("update permit set revoked_at = null, revoked_by = null")
      == "permit_is_only_revoked"
    expect refuser("delete from permit") == "permit_is_kept"
  })
}

test "the database refuses a revocation that would leave a pickup unauthorized" {
  with_open_center(open => {
    ada = open.admit(center.baby, open.ducks)
    _ = open.ann.release(ada, add_guardian("Mae", ada))
    expect revoke_after_last_turn(0s) == "revocation_follows_pickups"
  })
}

test "the database refuses to backdate a permit or a ratio table" {
  with_open_center(open => {
    _ = add_guardian("Mae", open.admit(center.baby, open.ducks))
    _ = center.add_child("Cy", center.baby)
    expect refuser("""
      insert into permit (child_id, guardian_id, granted_at, granted_by)
      select 2, 1, last_turn_at - interval '1 microsecond', 1 from desk
      """)
      == "permit_begins_now"
    expect refuser("insert into ratio_band select since, 1, 99, 9 from ratio_band limit 1")
      == "ratio_band_begins_now"
    expect refuser("update desk set last_turn_at = 'epoch'") == "turns_run_forward"
  })
}
