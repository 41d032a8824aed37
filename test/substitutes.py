#!/usr/bin/env python3
"""Times the desk and the reports of a center with a long past, once it has 20 teachers who haven't come in."""
import time

from center import running
from records import REPORTS, load, sql


def timed(times, *request):
    began = time.monotonic()
    reply = server.must(*request)
    times.append(time.monotonic() - began)
    return reply


for children, adults in [(60, 15), (150, 30)]:
    sql("drop schema public cascade; create schema public")
    with running() as server:
        load(children, adults)
        server.must("PUT", "/ratios", {"bands": [{"from_months": 0, "children_per_adult": 12}]})
        without = {path: server.must("GET", path) for path in REPORTS}
        for _ in range(20):
            server.must("POST", "/staff", {"name": "Substitute", "role": "teacher"})
        sql("vacuum analyze staff, child, entry")

        arrivals, reports = [], []
        server.must("POST", "/staff/2/arrival", {"room_id": 1})
        for child in range(12):
            timed(arrivals, "POST", f"/children/{children * 4 - child}/arrival", {"room_id": 1})
        for path in REPORTS * 12:
            assert timed(reports, "GET", path) == without[path], path

        slowest = f"{children} children: the slowest arrival took {max(arrivals):.2f} s, and report {max(reports):.2f} s"
        print(slowest)
        assert max(arrivals) < 0.3 and max(reports) < 1, slowest
