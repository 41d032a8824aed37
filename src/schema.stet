// Every rule that the database checks today, beyond the constraints of its tables in
// src/schema.sql.
//
// Each is also a migration in src/database.stet, so it can't be edited. To change one, move it to
// the dropped rules there, and add another under a new name.
import server/db
import server/db_rules

// ## Turns and ratio tables

// Steps, authorizations and ratio tables are dated by the latest turn, so none can change what was
// allowed before it.
pub const turns_run_forward =
  db_rules.on_update("turns_run_forward", "desk", "new.last_turn_at > old.last_turn_at")

pub const ratio_band_begins_now = db_rules.on_insert(
  "ratio_band_begins_now",
  "ratio_band",
  "new.since = (select last_turn_at from desk)",
)

pub const ratio_band_is_final = db_rules.on_update("ratio_band_is_final", "ratio_band", "false")

pub const ratio_band_is_kept = db_rules.on_delete("ratio_band_is_kept", "ratio_band", "false")

// ## Authorizations
// A pickup is only checked as it's added, so no change to an authorization may leave one out.

pub const permit_begins_now = db_rules.on_insert(
  "permit_begins_now",
  "permit",
  "new.granted_at = (select last_turn_at from desk) and new.revoked_at is null",
)

// An index can't tell that an authorization has ended, and would refuse the next one.
pub const one_permit_at_a_time = db_rules.on_insert(
  "one_permit_at_a_time",
  "permit",
  """
    not exists (
      select 1 from permit other
      where other.child_id = new.child_id and other.guardian_id = new.guardian_id
        and other.id <> new.id and other.revoked_at is null
        and (other.ends_at is null or new.granted_at < other.ends_at))
    """,
)

pub const permit_is_kept = db_rules.on_delete("permit_is_kept", "permit", "false")

// Despite its name, this lets the last day change too. Nothing else may, and nothing at all once
// the authorization is revoked.
pub const permit_is_only_revoked = db_rules.on_update(
  "permit_is_only_revoked",
  "permit",
  """
    old.revoked_at is null
    and (new.id, new.child_id, new.guardian_id, new.granted_at, new.granted_by)
      = (old.id, old.child_id, old.guardian_id, old.granted_at, old.granted_by)
    """,
)

pub const ended_permit_is_final = db_rules.on_update(
  "ended_permit_is_final",
  "permit",
  "old.ends_at is null or (select last_turn_at from desk) < old.ends_at",
)

// An update either changes the last day, or revokes as of the latest turn.
pub const permit_is_revoked_now = db_rules.on_update(
  "permit_is_revoked_now",
  "permit",
  """
    new.revoked_at is null or (
      new.revoked_at = (select last_turn_at from desk)
      and (new.last_day, new.ends_at) is not distinct from (old.last_day, old.ends_at))
    """,
)

pub const revocation_follows_pickups = db_rules.on_update(
  "revocation_follows_pickups",
  "permit",
  """
    not exists (
      select 1 from entry
      where entry.child_id = new.child_id and entry.guardian_id = new.guardian_id
        and entry.at >= new.revoked_at)
    """,
)

// A pickup from before this authorization began was allowed by another.
pub const last_day_follows_pickups = db_rules.on_update(
  "last_day_follows_pickups",
  "permit",
  """
    not exists (
      select 1 from entry
      where entry.child_id = new.child_id and entry.guardian_id = new.guardian_id
        and entry.voided_in is null and entry.at >= new.granted_at and entry.at >= new.ends_at)
    """,
)

// ## Corrections

pub const correction_is_final = db_rules.on_update("correction_is_final", "correction", "false")

pub const correction_is_kept = db_rules.on_delete("correction_is_kept", "correction", "false")

// ## Entries

pub const entry_is_kept = db_rules.on_delete("entry_is_kept", "entry", "false")

pub const entry_is_only_voided = db_rules.on_update(
  "entry_is_only_voided",
  "entry",
  """
    old.voided_in is null
    and (new.id, new.child_id, new.staff_id, new.action, new.room_id, new.guardian_id, new.at,
      new.recorded_by, new.added_in)
    is not distinct from
      (old.id, old.child_id, old.staff_id, old.action, old.room_id, old.guardian_id, old.at,
      old.recorded_by, old.added_in)
    """,
)

pub const entry_keeps_its_day = db_rules.on_update(
  "entry_keeps_its_day",
  "entry",
  "new.local_day is not distinct from old.local_day",
)

pub const step_is_recorded_now = db_rules.on_insert(
  "step_is_recorded_now",
  "entry",
  "new.added_in is not null or new.at = (select last_turn_at from desk)",
)

// The handler asks first, to give the reason. This stops any code that forgets to.
pub const pickup_is_permitted = db_rules.on_insert(
  "pickup_is_permitted",
  "entry",
  """
    new.guardian_id is null or exists (
      select 1 from permit
      where permit.child_id = new.child_id and permit.guardian_id = new.guardian_id
        and permit.granted_at <= new.at
        and (permit.revoked_at is null or new.at < permit.revoked_at)
        and (permit.ends_at is null or new.at < permit.ends_at))
    """,
)

// Each room that a child entered or an adult left at this moment has enough adults. It counts from
// the saved entries, so it doesn't rely on `floor.occupants`, `cover.approve` or `entries.record`.
// Only an adult who arrived in the last 14 hours counts, or is missed on leaving.
//
// It doesn't ask whose entry this is, so a group that moves together is checked just once. An older
// build saves no date, and gets the latest one that it could be anywhere.
pub const step_is_covered = db_rules.on_insert(
  "step_is_covered",
  "entry",
  """
    new.added_in is not null or not exists (
      with live as not materialized (
        select child_id, staff_id, action, room_id, at, added_in from entry where voided_in is null),
      on_shift as not materialized (
        select began.staff_id from live began
        where began.action = 'arrival'
          and began.at > new.at - interval '14 hours' and began.at <= new.at)
      select 1
      from (
        select array_agg(strained.room_id) as room_ids
        from (
          select case
            when step.child_id is not null then step.room_id
            when exists (select 1 from on_shift where on_shift.staff_id = step.staff_id) then (
              select earlier.room_id from live earlier
              where earlier.staff_id = step.staff_id and earlier.at < step.at
              order by earlier.at desc limit 1) end as room_id
          from live step where step.at = new.at and step.added_in is null) strained
        having count(strained.room_id) > 0) at_risk
      cross join lateral (
        select count(present.born_on) as children, count(*) - count(present.born_on) as adults,
          age(
            coalesce(new.local_day, (new.at at time zone 'UTC' + interval '14 hours')::date)::timestamp,
            max(present.born_on)::timestamp) as youngest
        from (
          select child.born_on, latest.room_id from child cross join lateral (
            select own.room_id from live own
            where own.child_id = child.id and own.at <= new.at
            order by own.at desc limit 1) latest
          union all
          select null, latest.room_id from staff cross join lateral (
            select own.room_id from live own
            where own.staff_id = staff.id and own.at <= new.at
            order by own.at desc limit 1) latest
          where exists (select 1 from on_shift where on_shift.staff_id = staff.id)) present
        where present.room_id = any(at_risk.room_ids)
        group by present.room_id) headcount
      where headcount.children > headcount.adults::numeric * coalesce((
        select band.children_per_adult from ratio_band band
        where band.since = (select max(made.since) from ratio_band made where made.since <= new.at)
          and band.from_months
            <= (extract(year from headcount.youngest) * 12 + extract(month from headcount.youngest))::bigint
        order by band.from_months desc limit 1), 0))
    """,
)

// ## Idempotency keys

// The library gives an idempotency key 24 hours, and has no setting for that. The 31st day is to
// spare, since 30 days at the center may be an hour longer than 720.
pub const keep_keys_for_31_days = db.step(
  "keep_keys_for_31_days",
  """
    create function keep_key() returns trigger language plpgsql as $$
    begin
      new.until_ms := floor(extract(epoch from new.at + interval '744 hours') * 1000);
      return new;
    end $$;
    create trigger keep_key before insert on acted_once for each row execute function keep_key()
    """,
)
