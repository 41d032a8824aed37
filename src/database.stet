// The migrations, which are the database's history. To learn what it holds and checks today, read
// src/schema.sql and src/schema.stet.
import server/db
import server/db_rules
import server/idempotency_sql
import ./schema

pub type Migrations {}

// To change the database, add a step at the end, and make the schema agree. Never edit a step
// that has run.
pub Migrations is db.Schema {
  steps = first_desk + overdue_adults_and_exits + last_days + [
    schema.keep_keys_for_31_days,
    db.step(
      "index_step_by_time",
      "create index concurrently if not exists step_by_time on entry (at) where added_in is null",
    ),
    db.step("drop_entry_by_time", "drop index concurrently if exists entry_by_time"),
  ]
}

// ## Earlier stages
// A test of an upgrade starts from the stages before it.

const first_desk: List<db.Step> = [
  db.app_id("4c97722fc59085f1"),
  idempotency_sql.create_table,
  db.step(
    "create_staff",
    """
      create table staff (
        id bigserial primary key,
        name text not null,
        role text not null check (role in ('teacher', 'director')),
        token_hash bytea unique,
        token_version bigint not null default 0);
      insert into staff (name, role) values ('Director', 'director')
      """,
  ),
  db.step(
    "create_desk",
    """
      create table desk (id bigint primary key check (id = 1), last_turn_at timestamptz not null);
      insert into desk values (1, 'epoch')
      """,
  ),
  db.step(
    "create_ratio_band",
    """
      create table ratio_band (
        since timestamptz not null,
        set_by bigint not null references staff,
        from_months bigint not null check (from_months >= 0),
        children_per_adult bigint not null check (children_per_adult >= 1),
        primary key (since, from_months))
      """,
  ),
  schema.ratio_band_is_final,
  schema.ratio_band_is_kept,
  db.step(
    "create_room_and_child",
    """
      create table room (id bigserial primary key, name text not null unique);
      create table child (id bigserial primary key, name text not null, born_on date not null)
      """,
  ),
  // `one_open_permit` is dropped by a later step.
  db.step(
    "create_guardian_and_permit",
    """
      create table guardian (id bigserial primary key, name text not null);
      create table permit (
        id bigserial primary key,
        child_id bigint not null references child,
        guardian_id bigint not null references guardian,
        granted_at timestamptz not null,
        granted_by bigint not null references staff,
        revoked_at timestamptz check (revoked_at > granted_at),
        revoked_by bigint references staff,
        check ((revoked_at is null) = (revoked_by is null)));
      create index permit_by_child on permit (child_id, guardian_id);
      create unique index one_open_permit on permit (child_id, guardian_id) where revoked_at is null
      """,
  ),
  db.step(
    "create_entry",
    """
      create table entry (
        id bigserial primary key,
        child_id bigint references child,
        staff_id bigint references staff,
        action text not null,
        room_id bigint references room,
        guardian_id bigint references guardian,
        at timestamptz not null,
        recorded_by bigint not null references staff,
        check (num_nonnulls(child_id, staff_id) = 1),
        check (child_id is null or action in ('arrival', 'move', 'pickup')),
        check (staff_id is null or action in ('arrival', 'move', 'break_start', 'break_end', 'departure')),
        check ((room_id is not null) = (action in ('arrival', 'move', 'break_end'))),
        check ((guardian_id is not null) = (action = 'pickup')));
      create unique index one_place_for_child on entry (child_id, at);
      create unique index one_place_for_adult on entry (staff_id, at)
      """,
  ),
  schema.entry_is_kept,
  pickup_is_authorized,  // Since dropped.
  db.step(
    "create_correction",
    """
      create table correction (
        id bigserial primary key,
        child_id bigint references child,
        staff_id bigint references staff,
        reason text not null,
        made_at timestamptz not null,
        made_by bigint not null references staff,
        check (num_nonnulls(child_id, staff_id) = 1));
      alter table entry
        add added_in bigint references correction,
        add voided_in bigint references correction;
      drop index one_place_for_child, one_place_for_adult;
      create unique index one_place_for_child on entry (child_id, at) where voided_in is null;
      create unique index one_place_for_adult on entry (staff_id, at) where voided_in is null
      """,
  ),
  schema.correction_is_final,
  schema.correction_is_kept,
  schema.entry_is_only_voided,
  db.step(
    "index_every_entry",
    """
      create index entry_by_child on entry (child_id, at, id) where child_id is not null;
      create index entry_by_adult on entry (staff_id, at, id) where staff_id is not null
      """,
  ),
  db.step(
    "correct_birth_dates",
    "alter table correction add old_born_on date, add new_born_on date",
  ),
  schema.permit_is_kept,
  schema.permit_is_only_revoked,
  schema.revocation_follows_pickups,
  schema.turns_run_forward,
  schema.permit_begins_now,
  permit_ends_now,  // Since dropped.
  schema.ratio_band_begins_now,
  db.step("add_entry_local_day", "alter table entry add local_day date"),
  schema.entry_keeps_its_day,
  index_entry_by_time,  // Since dropped.
  schema.step_is_recorded_now,
  step_keeps_the_ratio,  // Since dropped.
]

const overdue_adults_and_exits: List<db.Step> = [
  schema.step_is_covered,
  db_rules.drop("step_keeps_the_ratio"),
  // entry_check1 is the name that Postgres gave to the check of a child's actions.
  db.step(
    "allow_unauthorized_exit",
    """
      alter table entry
        drop constraint entry_check1,
        add constraint entry_check1 check (
          child_id is null or action in ('arrival', 'move', 'pickup')
          or (action = 'unauthorized_exit' and added_in is not null)) not valid
      """,
  ),
  db.step("validate_child_actions", "alter table entry validate constraint entry_check1"),
]

const last_days: List<db.Step> = [
  // An older build would go on listing a guardian after their last day, so it mustn't start.
  db.step(
    "add_permit_last_day",
    """
      alter table permit
        add last_day date,
        add ends_at timestamptz,
        add constraint last_day_has_an_end check ((last_day is null) = (ends_at is null))
      """,
  ).block_rollback(),
  schema.pickup_is_permitted,
  db_rules.drop("pickup_is_authorized"),
  schema.ended_permit_is_final,
  schema.last_day_follows_pickups,
  schema.permit_is_revoked_now,
  db_rules.drop("permit_ends_now"),
  schema.one_permit_at_a_time,
  db.step("drop_one_open_permit", "drop index concurrently if exists one_open_permit"),
]

// ## Dropped
// None of these is in force. They're kept because their migrations have run.

// This knew of no last day. `schema.pickup_is_permitted` replaced it.
const pickup_is_authorized = db_rules.on_insert(
  "pickup_is_authorized",
  "entry",
  """
    new.guardian_id is null or exists (
      select 1 from permit
      where permit.child_id = new.child_id and permit.guardian_id = new.guardian_id
        and permit.granted_at <= new.at and (permit.revoked_at is null or new.at < permit.revoked_at))
    """,
)

// This let no last day change. `schema.permit_is_revoked_now` replaced it.
const permit_ends_now = db_rules.on_update(
  "permit_ends_now",
  "permit",
  "new.revoked_at = (select last_turn_at from desk)",
)

// This slowed the search for one person's latest entry. The index `step_by_time` replaced it.
const index_entry_by_time = db.step(
  "index_entry_by_time",
  "create index concurrently if not exists entry_by_time on entry (at)",
)

// This counted overdue adults. `schema.step_is_covered` replaced it.
const step_keeps_the_ratio = db_rules.on_insert(
  "step_keeps_the_ratio",
  "entry",
  """
    new.added_in is not null or not exists (
      with live as not materialized (
        select child_id, staff_id, room_id, at, added_in from entry where voided_in is null)
      select 1
      from (
        select array_agg(strained.room_id) as room_ids
        from (
          select case when step.child_id is not null then step.room_id else (
            select earlier.room_id from live earlier
            where earlier.staff_id = step.staff_id and earlier.at < step.at
            order by earlier.at desc limit 1) end as room_id
          from live step where step.at = new.at and step.added_in is null) strained
        having count(strained.room_id) > 0) at_risk
      cross join lateral (
        select count(present.born_on) as children, count(*) - count(present.born_on) as adults,
          age(
            coalesce(new.local_day, (new.at at time zone 'UTC' + interval '14 hours')::date)::timestamp,
            max(present.born_on)::timestamp) as youngest
        from (
          select child.born_on, latest.room_id from child cross join lateral (
            select own.room_id from live own
            where own.child_id = child.id and own.at <= new.at
            order by own.at desc limit 1) latest
          union all
          select null, latest.room_id from staff cross join lateral (
            select own.room_id from live own
            where own.staff_id = staff.id and own.at <= new.at
            order by own.at desc limit 1) latest) present
        where present.room_id = any(at_risk.room_ids)
        group by present.room_id) headcount
      where headcount.children > headcount.adults::numeric * coalesce((
        select band.children_per_adult from ratio_band band
        where band.since = (select max(made.since) from ratio_band made where made.since <= new.at)
          and band.from_months
            <= (extract(year from headcount.youngest) * 12 + extract(month from headcount.youngest))::bigint
        order by band.from_months desc limit 1), 0))
    """,
)
