#!/usr/bin/env python3
"""Makes changes wait for their turn, as behind a large move or a stalled copy of the server."""
import time
from concurrent.futures import ThreadPoolExecutor

from center import running
from postgres import holding, sql

with running() as server, ThreadPoolExecutor(1) as pool:

    def shown_while_waiting(*change):
        """Sends the change while the desk is held, and returns room 1 as it was shown meanwhile."""
        with holding("select id from desk for update") as holder:
            sent = pool.submit(server.must, *change)
            while sql(f"select count(*) from pg_locks where {holder} = any(pg_blocking_pids(pid))") == "0":
                assert not sent.done(), (change, sent.result())
                time.sleep(0.01)
            shown = server.must("GET", "/rooms/1")
        sent.result()
        return shown

    server.must("POST", "/rooms", {"name": "Ducks"})
    server.must("POST", "/staff/1/arrival", {"room_id": 1})

    # An adult is still in her room while her break waits, and the history has to say so afterward.
    shown = shown_while_waiting("POST", "/staff/1/break_start")
    assert len(shown["adults"]) == 1
    then = server.must("GET", f"/rooms/1/history?at={shown['at']}")
    assert then == shown, (then, shown)

    def dated_by(at):
        return sql(f"""
            select dated from (
              select at from entry union all select since from ratio_band
              union all select granted_at from permit union all select revoked_at from permit
              union all select made_at from correction) record (dated)
            where dated <= '{at}' order by dated""")

    # No kind of record is dated within its wait.
    server.must("POST", "/children", {"name": "Ada", "born_on": "2020-01-01"})
    server.must("POST", "/guardians", {"name": "Mae"})
    for change in [
        ("PUT", "/ratios", {"bands": [{"from_months": 0, "children_per_adult": 2}]}),
        ("POST", "/staff/1/break_end", {"room_id": 1}),
        ("POST", "/children/1/arrival", {"room_id": 1}),
        ("PUT", "/children/1/guardians/1"),
        ("POST", "/children/1/pickup", {"guardian_id": 1}),
        ("DELETE", "/children/1/guardians/1"),
        ("POST", "/children/1/birth_date", {"reason": "Typo", "born_on": "2020-02-02"}),
    ]:
        before = dated_by("infinity")
        shown = shown_while_waiting(*change)
        assert dated_by(shown["at"]) == before != dated_by("infinity"), change
