#!/usr/bin/env python3
"""Runs the largest requests that fit in a body, on a center with a long past."""
import datetime
import os

from center import running
from postgres import sql, sql_unchecked

DAYS = int(os.environ.get("DAYS", 300))
CHILDREN = 7500
MOVERS = 2500

with running() as server:

    def show_time(label, *request):
        reply, took = server.timed(*request)
        print(f"{label}: {took * 1000:.0f} ms")
        return reply

    # Two hundred teachers have each worked a shift a day, and every child has arrived in room 1.
    # Two hundred more have taken a break a day, and never signed out. Only a correction can give an
    # entry a past time.
    sql(f"""
        insert into room (name) values ('Ducks'), ('Bears');
        insert into staff (name, role) select 'Teacher', 'teacher' from generate_series(1, 200);
        insert into child (name, born_on) select repeat('n', 200), '2020-01-01' from generate_series(1, {CHILDREN});
        insert into correction (staff_id, reason, made_at, made_by) values (1, 'Paper records', now(), 1);
        insert into entry (staff_id, action, room_id, at, recorded_by, added_in)
          select id, action, room_id, now() - day * interval '24 hours' + hour * interval '1 hour', 1, 1
          from staff, generate_series(1, {DAYS}) day,
            (values ('arrival', 1, 0), ('departure', null, 8)) shift (action, room_id, hour);
        insert into entry (staff_id, action, room_id, at, recorded_by, added_in)
          select id, 'arrival', id % 2 + 1, now() - interval '1 hour', 1, 1 from staff;
        insert into entry (child_id, action, room_id, at, recorded_by, added_in)
          select id, 'arrival', 1, now() - interval '1 hour', 1, 1 from child;
        insert into staff (name, role) select 'Forgetful', 'teacher' from generate_series(1, 200);
        insert into entry (staff_id, action, room_id, at, recorded_by, added_in)
          select id, 'arrival', 2, now() - {DAYS + 1} * interval '24 hours', 1, 1 from staff where name = 'Forgetful';
        insert into entry (staff_id, action, room_id, at, recorded_by, added_in)
          select id, action, room_id, now() - day * interval '24 hours' + hour * interval '1 hour', 1, 1
          from staff, generate_series(1, {DAYS}) day,
            (values ('break_start', null, 4), ('break_end', 2, 5)) rest (action, room_id, hour)
          where name = 'Forgetful';
        analyze staff, child, entry
        """)

    bands = [{"from_months": months, "children_per_adult": 99} for months in range(1450)]
    assert show_time("the largest table", "PUT", "/ratios", {"bands": bands})["shortages"] == []
    show_time("a break", "POST", "/staff/2/break_start")

    moves = [{"id": child, "room_id": 2} for child in range(1, MOVERS + 1)]
    assert len(show_time("the largest move", "POST", "/moves", {"children": moves})["entries"]) == MOVERS
    full = show_time("a full room", "GET", "/rooms/2")
    assert [len(full[key]) for key in ["children", "adults", "overdue"]] == [MOVERS, 101, 200]
    show_time("an overdue departure", "POST", f"/staff/{full['overdue'][0]['id']}/departure")

    now = datetime.datetime.now(datetime.timezone.utc)

    def ago(**span):
        return (now - datetime.timedelta(**span)).strftime("%Y-%m-%dT%H:%M:%SZ")

    assert len(show_time("a past moment", "GET", f"/rooms/1/history?at={ago(days=DAYS, hours=-4)}")["adults"]) == 201

    # This reaches from before a teacher's first shift to after her last.
    added = [{"at": ago(minutes=30), "action": "departure"}]
    for day in range(DAYS + 1, DAYS + 550):
        added.append({"at": ago(days=day, hours=8), "action": "arrival", "room_id": 1})
        added.append({"at": ago(days=day), "action": "departure"})
    corrected = show_time("the largest correction", "POST", "/staff/3/corrections", {"reason": "Paper records", "add": added})
    assert len(corrected["added"]) == len(added)
    assert len(show_time("a page of entries", "GET", "/staff/3/entries")["items"]) == 200

    # A month that ends today or tomorrow, and one in the middle of the forgetful teachers' visits.
    for back in [0, DAYS // 2]:
        month = f"from={ago(days=back + 30)[:10]}&to={ago(days=back)[:10]}"
        assert len(show_time("a month's log", "GET", f"/rooms/2/log?{month}")["stretches"]) > 50
        assert len(show_time("a month's lapses", "GET", f"/lapses?{month}")["lapses"]) == (back == 0)
        attendance = show_time("a month's attendance", "GET", f"/attendance?{month}")
        assert [len(attendance[key]) for key in ["children", "staff"]] == [0 if back else CHILDREN, 401]

    # Each of 250 neighbors has had a one-day authorization for child 1 on every day of the past.
    # They're written behind the rules, since none can be backdated.
    sql_unchecked("permit", f"""
        insert into guardian (name) select repeat('n', 200) from generate_series(1, 250);
        insert into permit (child_id, guardian_id, granted_at, granted_by, last_day, ends_at)
          select 1, id, current_date - day, 1, current_date - day, current_date - day + 1
          from guardian, generate_series(1, {DAYS}) day;
        analyze guardian, permit
        """)
    tomorrow = {"last_day": ago(days=-1)[:10]}
    for guardian in range(1, 250):
        server.must("PUT", f"/children/1/guardians/{guardian}", tomorrow)
    show_time("an authorization", "PUT", "/children/1/guardians/250")
    show_time("a new last day", "PUT", "/children/1/guardians/250", tomorrow)
    page = show_time("a page of guardians", "GET", "/children/1/guardians")
    listed = page["items"] + server.must("GET", f"/children/1/guardians?after={page['next']}")["items"]
    assert listed == [{"id": guardian, "name": "n" * 200, **tomorrow} for guardian in range(1, 251)]
    show_time("a pickup", "POST", "/children/1/pickup", {"guardian_id": 250})
    show_time("a revocation", "DELETE", "/children/1/guardians/250")
