import keys
import sql
import server/idempotency_sql
import server/scenarios
import server/test_db
import ./center
import ./database
import ./main

with scenarios
with Keys, keys.KeyChecks = center.fake_keys()

const tables: Sql = embed "schema.sql"

// Today's database in one go, with each rule of src/schema.stet.
const today: List<db.Step> = [
  idempotency_sql.create_table,
  db.step("tables", tables),
  turns_run_forward,
  ratio_band_begins_now,
  ratio_band_is_final,
  ratio_band_is_kept,
  permit_begins_now,
  one_permit_at_a_time,
  permit_is_kept,
  permit_is_only_revoked,
  ended_permit_is_final,
  permit_is_revoked_now,
  revocation_follows_pickups,
  last_day_follows_pickups,
  correction_is_final,
  correction_is_kept,
  entry_is_kept,
  entry_is_only_voided,
  entry_keeps_its_day,
  step_is_recorded_now,
  pickup_is_permitted,
  step_is_covered,
  keep_keys_for_31_days,
]

// Every column, constraint, index, trigger and function that these steps leave, in Postgres's
// words.
fn made_by(steps: [db.Step]) -> Set<Text> {
  var made = Set<Text>()
  test_db.run(main.main, steps, autostart: false, () => {
    rows = test_db.rows("""
      select concat_ws(' ', table_name, column_name, data_type, is_nullable, column_default)
      from information_schema.columns where table_schema = 'public'
      union all
      select concat_ws(' ', conname, pg_get_constraintdef(oid))
      from pg_constraint where connamespace = 'public'::regnamespace
      union all
      select indexdef from pg_indexes where schemaname = 'public'
      union all
      select pg_get_triggerdef(oid) from pg_trigger where not tgisinternal
      union all
      select pg_get_functiondef(oid) from pg_proc where pronamespace = 'public'::regnamespace
      """)
    made = Set.of(rows.map(row => row[0] else panic("each has a definition")))
  })

  made
}

test "the migrations leave exactly the tables and rules that the schema shows" {
  (migrated, shown) = (made_by(database.Migrations.steps), made_by(today))
  expect migrated.any(one => one.contains("step_is_covered"))
  expect migrated.difference(shown).keys() == [] and shown.difference(migrated).keys() == []
}
