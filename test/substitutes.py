#!/usr/bin/env python3
"""Times the desk and the reports of a center with a long past, once it has 20 teachers who haven't come in."""
from center import running
from postgres import sql
from records import REPORTS, load_weekdays

for children, adults in [(60, 15), (150, 30)]:
    sql("drop schema public cascade; create schema public")
    with running() as server:
        load_weekdays(children, adults)
        server.must("PUT", "/ratios", {"bands": [{"from_months": 0, "children_per_adult": 12}]})
        without = {path: server.must("GET", path) for path in REPORTS}
        for _ in range(20):
            server.must("POST", "/staff", {"name": "Substitute", "role": "teacher"})
        sql("vacuum analyze staff, child, entry")

        arrivals, reports = [], []
        server.must("POST", "/staff/2/arrival", {"room_id": 1})
        for child in range(12):
            _, took = server.timed("POST", f"/children/{children * 4 - child}/arrival", {"room_id": 1})
            arrivals.append(took)
        for path in REPORTS * 12:
            reply, took = server.timed("GET", path)
            assert reply == without[path], path
            reports.append(took)

        slowest = f"{children} children: the slowest arrival took {max(arrivals):.2f} s, and report {max(reports):.2f} s"
        print(slowest)
        assert max(arrivals) < 0.3 and max(reports) < 1, slowest
