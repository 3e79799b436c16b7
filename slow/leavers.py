#!/usr/bin/env python3
"""Piles up a million leavers. Run it on an empty database, after `stet build`:

    DATA=$(mktemp -d) PORT=8080 PROGRAM=tmp/main kit/bin/with-database slow/leavers.py
"""
import sys
import time
from pathlib import Path

sys.path.insert(0, str(Path(__file__).parent.parent / "test"))
from server import PORTS, call, start, upload

ROWS = 100_000


def row(batch, n):
    return {
        "id": f"{batch}-{n}",
        "name": f"Person {n}",
        "email": f"p{batch}-{n}@example.test",
        "title": "Temp",
        "groups": ["everyone", f"team-{n % 1000}"],
    }


def counts(source, rows):
    return {name: count for name, count in upload(source, rows)["counts"].items() if count}


def time_small_changes(label):
    """The best of ten times for personnel to add someone, have a row held, and have that decided."""
    times = []
    for n in range(10):
        began = time.monotonic()
        assert counts("personnel", [row(label, n)])["created"] == 1
        assert counts("personnel", [{**row(label, n), "id": f"{label}{n}", "name": "Other"}]) == {"held": 1}
        call("POST", f"/holds/{call('GET', '/holds')['items'][-1]['id']}/create")
        times.append(time.monotonic() - began)
    return min(times)


def check():
    without_leavers = time_small_changes("early")
    for batch in range(10):
        expected = {"created": ROWS, "deactivated": ROWS} if batch else {"created": ROWS}
        assert counts("contractor", [row(batch, n) for n in range(ROWS)]) == expected

    # The oldest leavers are still found by their ids and their emails.
    returning = [row(0, 0), {**row(0, 1), "id": "new"}]
    assert counts("contractor", returning) == {"reactivated": 1, "deactivated": ROWS, "held": 1}
    assert [hold["doubt"] for hold in call("GET", "/holds")["items"]] == ["former_email"]
    assert time_small_changes("late") < without_leavers + 0.5


server = start(PORTS[0])
try:
    check()
finally:
    server.terminate()
    server.wait()
