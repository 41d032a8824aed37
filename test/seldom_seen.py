#!/usr/bin/env python3
"""People with few or no entries may cost a call only a few more rows each.

It counts the entries that Postgres reads, which a busy machine doesn't change. Postgres may plan a
statement for its values or, after five calls, for any, so each call is tried both ways.
"""
import time

from center import running
from postgres import sql
from records import REPORTS, load_weekdays

CHILDREN, ADULTS = 60, 15
EACH_KIND = 10
ROWS_EACH = 10


def at_the_desk(child, adult):
    return [
        ("POST", f"/staff/{adult}/arrival", {"room_id": 1}),
        ("POST", f"/staff/{adult}/break_start"),
        ("POST", f"/staff/{adult}/break_end", {"room_id": 2}),
        ("POST", f"/children/{child}/arrival", {"room_id": 2}),
        ("POST", "/moves", {"children": [{"id": child, "room_id": 1}], "staff": [{"id": adult, "room_id": 1}]}),
        ("PUT", f"/children/{child}/guardians/1"),
        ("POST", f"/children/{child}/pickup", {"guardian_id": 1}),
        ("POST", f"/staff/{adult}/departure"),
    ]


def in_the_office(child, adult, day):
    arrival = {"at": f"{day}T14:00:00Z", "action": "arrival", "room_id": 1}
    visit = [arrival, {"at": f"{day}T15:00:00Z", "action": "unauthorized_exit"}]
    shift = [arrival, {"at": f"{day}T15:00:00Z", "action": "departure"}]
    return [
        ("POST", f"/children/{child}/birth_date", {"reason": "Typo", "born_on": "2022-06-02"}),
        ("POST", f"/children/{child}/corrections", {"reason": "Paper", "add": visit}),
        ("POST", f"/staff/{adult}/corrections", {"reason": "Paper", "add": shift}),
        ("PUT", f"/children/{child}/guardians/1", {"last_day": "9000-01-01"}),
        ("DELETE", f"/children/{child}/guardians/1"),
        ("GET", f"/children/{child}/entries"),
        ("GET", f"/staff/{adult}/entries"),
    ]


def rows_read():
    """A connection reports what it has read as it closes."""
    while sql("""
        select count(*) from pg_stat_activity
        where datname = current_database() and usename = user and backend_type = 'client backend'
        """) != "1":
        time.sleep(0.02)
    return int(sql("""
        select seq_tup_read + (select sum(idx_tup_read) from pg_stat_user_indexes where relid = entry.relid)
        from pg_stat_user_tables entry where relname = 'entry'
        """))


def plan_as(kind):
    database = sql("select current_database()")
    sql(f"alter role current_user in database {database} set plan_cache_mode = force_{kind}_plan")


def costs(child, adult, saturdays):
    """The rows that each kind of call reads on average. Corrections go on days when nobody came."""
    found = {}
    for plan, saturday in zip(["custom", "generic"], saturdays):
        plan_as(plan)
        for name, calls in {
            "the desk": at_the_desk(child, adult),
            "the office": in_the_office(child, adult, saturday),
            "the present": [("GET", "/rooms/1"), ("GET", "/shortages")],
            "the history": [("GET", "/rooms/1/history?at=2025-06-02T18:00:00Z")],
            "an early month": [("GET", "/attendance?from=2024-02-01&to=2024-02-29")],
            **{path: [("GET", path)] for path in REPORTS},
        }.items():
            before = rows_read()
            with running() as server:
                for call in calls:
                    server.must(*call)
            found[name, plan] = (rows_read() - before) // len(calls)
    return found


with running() as server:
    load_weekdays(CHILDREN, ADULTS, as_steps=True)
    server.must("PUT", "/ratios", {"bands": [{"from_months": 0, "children_per_adult": 12}]})
usual = costs(CHILDREN * 4, 2, ["2025-03-01", "2025-03-08"])

# Some children and adults have never come, and others came once: long ago, midway or lately.
sql(f"""
    create temporary view kind as select name from generate_series(1, {EACH_KIND}),
      unnest(array['Never', '2023-12-02', '2025-06-07', '2026-12-26']) name;
    insert into staff (name, role) select name, 'teacher' from kind;
    insert into child (name, born_on) select name, '2022-06-01' from kind;
    insert into entry (child_id, staff_id, action, room_id, at, recorded_by, added_in)
      select child_id, staff_id, action, room_id, name::date + hour * interval '1 hour', 1, 1
      from (
        select id, null::bigint, name, 'unauthorized_exit' from child
        union all select null, id, name, 'departure' from staff
      ) person (child_id, staff_id, name, way_out),
        lateral (values ('arrival', 1, 14), (way_out, null, 15)) visit (action, room_id, hour)
      where name like '2%';
    analyze staff, child, entry
    """)
newcomers = [int(sql(f"select min(id) from {table} where name = 'Never'")) for table in ["child", "staff"]]
crowded = costs(*newcomers, ["2025-03-15", "2025-03-22"])

added = EACH_KIND * 4 * 2
costly = {call: (usual[call], rows) for call, rows in crowded.items() if rows > usual[call] + ROWS_EACH * added}
assert min(usual.values()) > 0, usual
assert not costly, f"rows read without and with {added} more people: {costly}"

# Many more of them may not slow a report in any other way. The best of several tries hides the noise.
plan_as("custom")
with running() as server:

    def best_times():
        return [min(server.timed("GET", path)[1] for _ in range(8)) for path in REPORTS]

    few = best_times()
    sql("insert into staff (name, role) select 'Never', 'teacher' from generate_series(1, 2000); analyze staff")
    many = best_times()
    assert sum(many) < 5 * sum(few), f"seconds without and with 2,000 more teachers: {few}, {many}"
