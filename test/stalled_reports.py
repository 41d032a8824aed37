#!/usr/bin/env python3
"""Shows that reports and the desk don't wait for each other."""
import time
from concurrent.futures import ThreadPoolExecutor

from center import running
from postgres import holding, sql

DAY = "from=2021-03-02&to=2021-03-02"
REPORTS = 40  # The server has 16 connections.

with running() as server, ThreadPoolExecutor(REPORTS) as pool:

    def ada_arrived(at, void):
        added = [{"at": at, "action": "arrival", "room_id": 1}]
        server.must("POST", "/children/1/corrections", {"reason": "Paper records", "void": void, "add": added})

    server.must("POST", "/rooms", {"name": "Ducks"})
    server.must("POST", "/children", {"name": "Ada", "born_on": "2020-01-01"})
    ada_arrived("2021-03-02T14:00:00Z", void=[])

    # This lock allows only plain reads, so a report that took a turn or wrote a row would hang.
    tables = sql("select string_agg(tablename, ',') from pg_tables where schemaname = 'public'")
    with holding(f"lock {tables} in exclusive mode"):
        for path in ["/rooms/1/log", "/lapses", "/attendance"]:
            server.must("GET", f"{path}?{DAY}")

    # The attendance stalls at the guardians, after it has read where the children were. A lock on
    # their table would stall steps too, at an entry's foreign key.
    before = server.must("GET", f"/attendance?{DAY}")
    with holding("reindex index guardian_pkey"):
        sent = [pool.submit(server.must, "GET", f"/attendance?{DAY}") for _ in range(REPORTS)]
        while sql("select count(*) from pg_stat_activity where datname = current_database() and wait_event = 'relation'") == "0":
            assert not sent[0].done(), sent[0].result()
        time.sleep(0.5)  # The rest take any connections that they can.

        server.must("POST", "/staff/1/arrival", {"room_id": 1})
        ada_arrived("2021-03-02T12:00:00Z", void=[1])
        assert not any(report.done() for report in sent)

    after = server.must("GET", f"/attendance?{DAY}")
    shown = [report.result() for report in sent]
    assert before != after and before in shown
    assert all(report in [before, after] for report in shown), shown
