#!/usr/bin/env python3
"""Races requests through two copies of the server that share a database."""
from concurrent.futures import ThreadPoolExecutor

from center import running

with running(0) as first, running(1) as second, ThreadPoolExecutor(8) as pool:

    def race(calls):
        """Sends the calls at once, and returns each one's refusal code, or "ok"."""
        def send(i):
            status, reply = [first, second][i % 2].call("POST", *calls[i])
            return "ok" if status == 201 else reply["code"]
        return list(pool.map(send, range(len(calls))))

    def add(path, **fields):
        return first.must("POST", path, fields)["id"]

    first.must("PUT", "/ratios", {"bands": [{"from_months": 0, "children_per_adult": 2}]})
    room, other_room = add("/rooms", name="Ducks"), add("/rooms", name="Bears")
    teachers = [add("/staff", name="Teacher", role="teacher") for _ in range(8)]
    for teacher in teachers:
        add(f"/staff/{teacher}/arrival", room_id=room)
    for _ in range(5):
        child = add("/children", name="Kid", born_on="2020-01-01")
        add(f"/children/{child}/arrival", room_id=room)

    # Five children need three adults, so exactly five of the eight get their break.
    for _ in range(25):
        outcomes = race([(f"/staff/{teacher}/break_start",) for teacher in teachers])
        assert sorted(outcomes) == ["ok"] * 5 + ["short_of_adults"] * 3, outcomes
        assert second.must("GET", f"/rooms/{room}")["ratio"]["adult_count"] == 3
        for teacher, outcome in zip(teachers, outcomes):
            if outcome == "ok":
                add(f"/staff/{teacher}/break_end", room_id=room)

    for _ in range(25):
        outcomes = race([("/staff/1/arrival", {"room_id": to}) for to in [room, other_room] * 2])
        assert sorted(outcomes) == ["ok"] + ["out_of_place"] * 3, outcomes
        first.must("POST", "/staff/1/departure")
