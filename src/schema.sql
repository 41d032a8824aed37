-- The tables, constraints and indexes as they are today. The rules that are in force on them are in
-- src/schema.stet. Only src/schema.tests runs this, to show that the migrations come to the same.

create table staff (
  id bigserial primary key,
  name text not null,
  role text not null check (role in ('teacher', 'director')),
  token_hash bytea unique,
  token_version bigint not null default 0);

create table room (id bigserial primary key, name text not null unique);
create table child (id bigserial primary key, name text not null, born_on date not null);
create table guardian (id bigserial primary key, name text not null);

-- A change takes its turn by locking this table's only row.
create table desk (id bigint primary key check (id = 1), last_turn_at timestamptz not null);

-- The bands of one ratio table have the same `since`.
create table ratio_band (
  since timestamptz not null,
  set_by bigint not null references staff,
  from_months bigint not null check (from_months >= 0),
  children_per_adult bigint not null check (children_per_adult >= 1),
  primary key (since, from_months));

-- A permit is an authorization, which lets a guardian pick up a child. `ends_at` is the first
-- moment after its last day, since the database lacks the time zone.
create table permit (
  id bigserial primary key,
  child_id bigint not null references child,
  guardian_id bigint not null references guardian,
  granted_at timestamptz not null,
  granted_by bigint not null references staff,
  revoked_at timestamptz check (revoked_at > granted_at),
  revoked_by bigint references staff,
  last_day date,
  ends_at timestamptz,
  check ((revoked_at is null) = (revoked_by is null)),
  constraint last_day_has_an_end check ((last_day is null) = (ends_at is null)));
create index permit_by_child on permit (child_id, guardian_id);

create table correction (
  id bigserial primary key,
  child_id bigint references child,
  staff_id bigint references staff,
  reason text not null,
  made_at timestamptz not null,
  made_by bigint not null references staff,
  old_born_on date,
  new_born_on date,
  check (num_nonnulls(child_id, staff_id) = 1));

-- An entry holds until the same person's next. A step is one that no correction added. It has the
-- center's date in `local_day`, so that the database can work out ages without the time zone.
create table entry (
  id bigserial primary key,
  child_id bigint references child,
  staff_id bigint references staff,
  action text not null,
  room_id bigint references room,
  guardian_id bigint references guardian,
  at timestamptz not null,
  recorded_by bigint not null references staff,
  added_in bigint references correction,
  voided_in bigint references correction,
  local_day date,
  constraint entry_check check (num_nonnulls(child_id, staff_id) = 1),
  constraint entry_check1 check (
    child_id is null or action in ('arrival', 'move', 'pickup')
    or (action = 'unauthorized_exit' and added_in is not null)),
  constraint entry_check2 check (
    staff_id is null or action in ('arrival', 'move', 'break_start', 'break_end', 'departure')),
  constraint entry_check3 check ((room_id is not null) = (action in ('arrival', 'move', 'break_end'))),
  constraint entry_check4 check ((guardian_id is not null) = (action = 'pickup')));

-- These leave no tie for someone's latest entry, so nobody is ever in two rooms at once.
create unique index one_place_for_child on entry (child_id, at) where voided_in is null;
create unique index one_place_for_adult on entry (staff_id, at) where voided_in is null;

create index entry_by_child on entry (child_id, at, id) where child_id is not null;
create index entry_by_adult on entry (staff_id, at, id) where staff_id is not null;

-- Given an index of all entries by time, Postgres may walk it to find one person's latest, and
-- read everyone's if they have none. This one suits only `step_is_covered`'s search for steps.
create index step_by_time on entry (at) where added_in is null;
