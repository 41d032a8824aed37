// The tables, and the rules that the database itself keeps.
import server/db
import server/db_rules
import server/idempotency_sql

pub type Migrations {}

// To change a table, add a step at the end, and never edit one that has run.
pub Migrations is db.Schema {
  steps = [
    db.app_id("4c97722fc59085f1"),
    idempotency_sql.create_table,
    db.step(
      "create_staff",
      """
        create table staff (
          id bigserial primary key,
          name text not null,
          role text not null check (role in ('teacher', 'director')),
          token_hash bytea unique,
          token_version bigint not null default 0);
        insert into staff (name, role) values ('Director', 'director')
        """,
    ),
    db.step(
      "create_desk",
      """
        create table desk (id bigint primary key check (id = 1), last_turn_at timestamptz not null);
        insert into desk values (1, 'epoch')
        """,
    ),
    db.step(
      "create_ratio_band",
      """
        create table ratio_band (
          since timestamptz not null,
          set_by bigint not null references staff,
          from_months bigint not null check (from_months >= 0),
          children_per_adult bigint not null check (children_per_adult >= 1),
          primary key (since, from_months))
        """,
    ),
    db_rules.on_update("ratio_band_is_final", "ratio_band", "false"),
    db_rules.on_delete("ratio_band_is_kept", "ratio_band", "false"),
    db.step(
      "create_room_and_child",
      """
        create table room (id bigserial primary key, name text not null unique);
        create table child (id bigserial primary key, name text not null, born_on date not null)
        """,
    ),
    // A permit authorizes a guardian to pick up a child.
    db.step(
      "create_guardian_and_permit",
      """
        create table guardian (id bigserial primary key, name text not null);
        create table permit (
          id bigserial primary key,
          child_id bigint not null references child,
          guardian_id bigint not null references guardian,
          granted_at timestamptz not null,
          granted_by bigint not null references staff,
          revoked_at timestamptz check (revoked_at > granted_at),
          revoked_by bigint references staff,
          check ((revoked_at is null) = (revoked_by is null)));
        create index permit_by_child on permit (child_id, guardian_id);
        create unique index one_open_permit on permit (child_id, guardian_id) where revoked_at is null
        """,
    ),
    // An entry holds until the same person's next. The unique indexes leave no tie for the latest,
    // so nobody is ever in two rooms at once.
    db.step(
      "create_entry",
      """
        create table entry (
          id bigserial primary key,
          child_id bigint references child,
          staff_id bigint references staff,
          action text not null,
          room_id bigint references room,
          guardian_id bigint references guardian,
          at timestamptz not null,
          recorded_by bigint not null references staff,
          check (num_nonnulls(child_id, staff_id) = 1),
          check (child_id is null or action in ('arrival', 'move', 'pickup')),
          check (staff_id is null or action in ('arrival', 'move', 'break_start', 'break_end', 'departure')),
          check ((room_id is not null) = (action in ('arrival', 'move', 'break_end'))),
          check ((guardian_id is not null) = (action = 'pickup')));
        create unique index one_place_for_child on entry (child_id, at);
        create unique index one_place_for_adult on entry (staff_id, at)
        """,
    ),
    db_rules.on_delete("entry_is_kept", "entry", "false"),
    // The handler asks first, to give the reason. This stops any code that forgets to.
    db_rules.on_insert(
      "pickup_is_authorized",
      "entry",
      """
        new.guardian_id is null or exists (
          select 1 from permit
          where permit.child_id = new.child_id and permit.guardian_id = new.guardian_id
            and permit.granted_at <= new.at and (permit.revoked_at is null or new.at < permit.revoked_at))
        """,
    ),
    db.step(
      "create_correction",
      """
        create table correction (
          id bigserial primary key,
          child_id bigint references child,
          staff_id bigint references staff,
          reason text not null,
          made_at timestamptz not null,
          made_by bigint not null references staff,
          check (num_nonnulls(child_id, staff_id) = 1));
        alter table entry
          add added_in bigint references correction,
          add voided_in bigint references correction;
        drop index one_place_for_child, one_place_for_adult;
        create unique index one_place_for_child on entry (child_id, at) where voided_in is null;
        create unique index one_place_for_adult on entry (staff_id, at) where voided_in is null
        """,
    ),
    db_rules.on_update("correction_is_final", "correction", "false"),
    db_rules.on_delete("correction_is_kept", "correction", "false"),
    db_rules.on_update(
      "entry_is_only_voided",
      "entry",
      """
        old.voided_in is null
        and (new.id, new.child_id, new.staff_id, new.action, new.room_id, new.guardian_id, new.at,
          new.recorded_by, new.added_in)
        is not distinct from
          (old.id, old.child_id, old.staff_id, old.action, old.room_id, old.guardian_id, old.at,
          old.recorded_by, old.added_in)
        """,
    ),
    db.step(
      "index_every_entry",
      """
        create index entry_by_child on entry (child_id, at, id) where child_id is not null;
        create index entry_by_adult on entry (staff_id, at, id) where staff_id is not null
        """,
    ),
    db.step(
      "correct_birth_dates",
      "alter table correction add old_born_on date, add new_born_on date",
    ),
    // A pickup is only checked as it's added, so the permit that allowed it has to stay as it was.
    db_rules.on_delete("permit_is_kept", "permit", "false"),
    db_rules.on_update(
      "permit_is_only_revoked",
      "permit",
      """
        old.revoked_at is null
        and (new.id, new.child_id, new.guardian_id, new.granted_at, new.granted_by)
          = (old.id, old.child_id, old.guardian_id, old.granted_at, old.granted_by)
        """,
    ),
    db_rules.on_update(
      "revocation_follows_pickups",
      "permit",
      """
        not exists (
          select 1 from entry
          where entry.child_id = new.child_id and entry.guardian_id = new.guardian_id
            and entry.at >= new.revoked_at)
        """,
    ),
    // Permits and ratio tables are dated by the latest turn, so none can change what was allowed
    // before it.
    db_rules.on_update("turns_run_forward", "desk", "new.last_turn_at > old.last_turn_at"),
    db_rules.on_insert(
      "permit_begins_now",
      "permit",
      "new.granted_at = (select last_turn_at from desk) and new.revoked_at is null",
    ),
    db_rules.on_update(
      "permit_ends_now",
      "permit",
      "new.revoked_at = (select last_turn_at from desk)",
    ),
    db_rules.on_insert(
      "ratio_band_begins_now",
      "ratio_band",
      "new.since = (select last_turn_at from desk)",
    ),
    // A step has the center's date, so that the database can work out ages without its time zone.
    db.step("add_entry_local_day", "alter table entry add local_day date"),
    db_rules.on_update(
      "entry_keeps_its_day",
      "entry",
      "new.local_day is not distinct from old.local_day",
    ),
    db.step(
      "index_entry_by_time",
      "create index concurrently if not exists entry_by_time on entry (at)",
    ),
    db_rules.on_insert(
      "step_is_recorded_now",
      "entry",
      "new.added_in is not null or new.at = (select last_turn_at from desk)",
    ),
    db_rules.on_insert("step_keeps_the_ratio", "entry", step_keeps_the_ratio),
    db_rules.on_insert("step_is_covered", "entry", step_is_covered),
    db_rules.drop("step_keeps_the_ratio"),
    // entry_check1 is the name that Postgres gave to the check of a child's actions.
    db.step(
      "allow_unauthorized_exit",
      """
        alter table entry
          drop constraint entry_check1,
          add constraint entry_check1 check (
            child_id is null or action in ('arrival', 'move', 'pickup')
            or (action = 'unauthorized_exit' and added_in is not null)) not valid
        """,
    ),
    db.step("validate_child_actions", "alter table entry validate constraint entry_check1"),
    // `ends_at` is the first moment after the last day, since the database lacks the time zone. An
    // older build would go on listing a guardian after that, so it mustn't start.
    db.step(
      "add_permit_last_day",
      """
        alter table permit
          add last_day date,
          add ends_at timestamptz,
          add constraint last_day_has_an_end check ((last_day is null) = (ends_at is null))
        """,
    ).block_rollback(),
    db_rules.on_insert(
      "pickup_is_permitted",
      "entry",
      """
        new.guardian_id is null or exists (
          select 1 from permit
          where permit.child_id = new.child_id and permit.guardian_id = new.guardian_id
            and permit.granted_at <= new.at
            and (permit.revoked_at is null or new.at < permit.revoked_at)
            and (permit.ends_at is null or new.at < permit.ends_at))
        """,
    ),
    db_rules.drop("pickup_is_authorized"),
    db_rules.on_update(
      "ended_permit_is_final",
      "permit",
      "old.ends_at is null or (select last_turn_at from desk) < old.ends_at",
    ),
    // A pickup from before this permit began was allowed by another.
    db_rules.on_update(
      "last_day_follows_pickups",
      "permit",
      """
        not exists (
          select 1 from entry
          where entry.child_id = new.child_id and entry.guardian_id = new.guardian_id
            and entry.voided_in is null and entry.at >= new.granted_at and entry.at >= new.ends_at)
        """,
    ),
    // An update may now change the last day, and revoke nothing.
    db_rules.on_update(
      "permit_is_revoked_now",
      "permit",
      """
        new.revoked_at is null or (
          new.revoked_at = (select last_turn_at from desk)
          and (new.last_day, new.ends_at) is not distinct from (old.last_day, old.ends_at))
        """,
    ),
    db_rules.drop("permit_ends_now"),
    // An index can't tell that a permit has ended, and would refuse the next one.
    db_rules.on_insert(
      "one_permit_at_a_time",
      "permit",
      """
        not exists (
          select 1 from permit other
          where other.child_id = new.child_id and other.guardian_id = new.guardian_id
            and other.id <> new.id and other.revoked_at is null
            and (other.ends_at is null or new.granted_at < other.ends_at))
        """,
    ),
    db.step("drop_one_open_permit", "drop index concurrently if exists one_open_permit"),
    // The library gives an idempotency key 24 hours, and has no setting for that. The 31st day is
    // to spare, since 30 days at the center may be an hour longer than 720.
    db.step(
      "keep_keys_for_31_days",
      """
        create function keep_key() returns trigger language plpgsql as $$
        begin
          new.until_ms := floor(extract(epoch from new.at + interval '744 hours') * 1000);
          return new;
        end $$;
        create trigger keep_key before insert on acted_once for each row execute function keep_key()
        """,
    ),
    // Given an index of all entries by time, Postgres may walk it to find one person's latest, and
    // read everyone's if they have none. This one suits only `step_is_covered`'s search for steps.
    db.step(
      "index_step_by_time",
      "create index concurrently if not exists step_by_time on entry (at) where added_in is null",
    ),
    db.step("drop_entry_by_time", "drop index concurrently if exists entry_by_time"),
  ]
}

// Each room that a child entered or an adult left at this moment has enough adults. It counts from
// the saved entries, so it doesn't rely on `floor.occupants`, `cover.approve` or `entries.record`.
// Only an adult who arrived in the last 14 hours counts, or is missed on leaving.
//
// It doesn't ask whose entry this is, so a group that moves together is checked just once. An older
// build saves no date, and gets the latest one that it could be anywhere.
const step_is_covered: Literal = """
  new.added_in is not null or not exists (
    with live as not materialized (
      select child_id, staff_id, action, room_id, at, added_in from entry where voided_in is null),
    on_shift as not materialized (
      select began.staff_id from live began
      where began.action = 'arrival'
        and began.at > new.at - interval '14 hours' and began.at <= new.at)
    select 1
    from (
      select array_agg(strained.room_id) as room_ids
      from (
        select case
          when step.child_id is not null then step.room_id
          when exists (select 1 from on_shift where on_shift.staff_id = step.staff_id) then (
            select earlier.room_id from live earlier
            where earlier.staff_id = step.staff_id and earlier.at < step.at
            order by earlier.at desc limit 1) end as room_id
        from live step where step.at = new.at and step.added_in is null) strained
      having count(strained.room_id) > 0) at_risk
    cross join lateral (
      select count(present.born_on) as children, count(*) - count(present.born_on) as adults,
        age(
          coalesce(new.local_day, (new.at at time zone 'UTC' + interval '14 hours')::date)::timestamp,
          max(present.born_on)::timestamp) as youngest
      from (
        select child.born_on, latest.room_id from child cross join lateral (
          select own.room_id from live own
          where own.child_id = child.id and own.at <= new.at
          order by own.at desc limit 1) latest
        union all
        select null, latest.room_id from staff cross join lateral (
          select own.room_id from live own
          where own.staff_id = staff.id and own.at <= new.at
          order by own.at desc limit 1) latest
        where exists (select 1 from on_shift where on_shift.staff_id = staff.id)) present
      where present.room_id = any(at_risk.room_ids)
      group by present.room_id) headcount
    where headcount.children > headcount.adults::numeric * coalesce((
      select band.children_per_adult from ratio_band band
      where band.since = (select max(made.since) from ratio_band made where made.since <= new.at)
        and band.from_months
          <= (extract(year from headcount.youngest) * 12 + extract(month from headcount.youngest))::bigint
      order by band.from_months desc limit 1), 0))
  """

// `step_is_covered` has replaced this, which is kept because its migration has run.
const step_keeps_the_ratio: Literal = """
  new.added_in is not null or not exists (
    with live as not materialized (
      select child_id, staff_id, room_id, at, added_in from entry where voided_in is null)
    select 1
    from (
      select array_agg(strained.room_id) as room_ids
      from (
        select case when step.child_id is not null then step.room_id else (
          select earlier.room_id from live earlier
          where earlier.staff_id = step.staff_id and earlier.at < step.at
          order by earlier.at desc limit 1) end as room_id
        from live step where step.at = new.at and step.added_in is null) strained
      having count(strained.room_id) > 0) at_risk
    cross join lateral (
      select count(present.born_on) as children, count(*) - count(present.born_on) as adults,
        age(
          coalesce(new.local_day, (new.at at time zone 'UTC' + interval '14 hours')::date)::timestamp,
          max(present.born_on)::timestamp) as youngest
      from (
        select child.born_on, latest.room_id from child cross join lateral (
          select own.room_id from live own
          where own.child_id = child.id and own.at <= new.at
          order by own.at desc limit 1) latest
        union all
        select null, latest.room_id from staff cross join lateral (
          select own.room_id from live own
          where own.staff_id = staff.id and own.at <= new.at
          order by own.at desc limit 1) latest) present
      where present.room_id = any(at_risk.room_ids)
      group by present.room_id) headcount
    where headcount.children > headcount.adults::numeric * coalesce((
      select band.children_per_adult from ratio_band band
      where band.since = (select max(made.since) from ratio_band made where made.since <= new.at)
        and band.from_months
          <= (extract(year from headcount.youngest) * 12 + extract(month from headcount.youngest))::bigint
      order by band.from_months desc limit 1), 0))
  """
