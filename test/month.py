#!/usr/bin/env python3
"""Times a month's reports for a center with a long past, and compares them with the history."""
import datetime
import os
import random

from center import running
from postgres import sql, sql_unchecked
from records import load_entries

SCALE = int(os.environ.get("SCALE", 1))
ROOMS, CHILDREN, ADULTS = 10 * SCALE, 150 * SCALE, 30 * SCALE
MONTH = "from=2024-03-01&to=2024-03-31"

with running() as server:

    # Everyone comes every day from March 2021 to April 2024, and each year has its own people. Only a
    # correction can give an entry a past time.
    sql(f"""
        insert into room (name) select 'Room ' || n from generate_series(1, {ROOMS}) n;
        insert into staff (name, role) select 'Teacher', 'teacher' from generate_series(2, {ADULTS * 4});
        insert into child (name, born_on)
          select 'Kid', date '2020-01-01' + n / {CHILDREN} * 365 + n % 300 from generate_series(0, {CHILDREN * 4 - 1}) n
        """)
    sql_unchecked("ratio_band", "insert into ratio_band values ('2021-01-01', 1, 0, 7), ('2021-01-01', 1, 6, 8)")
    load_entries(f"""
        select child_id, staff_id, action, (coalesce(child_id, staff_id) + next_door) % {ROOMS} + 1,
          case when action = 'pickup' then 1 end,
          (day + (hour + coalesce(child_id, staff_id) * 37 % 3571 / 3571.0) * interval '1 hour') at time zone 'America/Chicago' as at,
          1, 1
        from generate_series(timestamp '2021-03-01', '2024-04-30', '1 day') day join (
          select id, null::bigint, (id - 1) / {CHILDREN}, step.* from child,
            (values ('arrival', 0, 8), ('move', 1, 11), ('pickup', null, 16)) step
          union all
          select null, id, (id - 1) / {ADULTS}, step.* from staff,
            (values ('arrival', 0, 7), ('break_start', null, 12), ('break_end', 0, 13), ('departure', null, 17)) step
        ) daily (child_id, staff_id, cohort, action, next_door, hour) on cohort = extract(year from day) - 2021
        order by at
        """)

    def report(path):
        reply, took = server.timed("GET", f"{path}?{MONTH}")
        print(f"{path}: {took * 1000:.0f} ms")
        assert took < 2 * SCALE
        return reply

    def history(room_id, at, microseconds=0):
        moment = datetime.datetime.fromisoformat(at[:-1]) + datetime.timedelta(microseconds=microseconds)
        return server.must("GET", f"/rooms/{room_id}/history?at={moment.isoformat()}Z")

    random.seed(1)
    for stretch in random.sample(report("/rooms/1/log")["stretches"], 20):
        for then in [history(1, stretch["start"]), history(1, stretch["end"], -1)]:
            assert then["ratio"] == stretch["ratio"]
            for key in ["children", "adults", "overdue"]:
                assert [one["id"] for one in then[key]] == stretch[key]

    # A room's teachers take their breaks together, so it has a lapse each day.
    lapses = report("/lapses")["lapses"]
    assert len(lapses) == ROOMS * 31
    for lapse in random.sample(lapses, 10):
        edges = [history(lapse["room_id"], lapse[edge], off) for edge in ["start", "end"] for off in [-1, 0]]
        assert [then["ratio"]["status"] for then in edges] == ["covered", "short", "short", "covered"]

    attendance = report("/attendance")
    assert [one["seconds"] for one in attendance["children"]] == [31 * 8 * 3600] * CHILDREN
    assert [one["seconds"] for one in attendance["staff"]] == [31 * 9 * 3600] * ADULTS
