#!/usr/bin/env python3
"""Has the contractor list give everyone the longest groups, a batch at a time, before personnel uploads.
Run it on an empty database, after `stet build`:

    DATA=$(mktemp -d) PORT=8080 PROGRAM=tmp/main kit/bin/with-database slow/long_groups.py
"""
import sys
from pathlib import Path

sys.path.insert(0, str(Path(__file__).parent.parent / "test"))
from server import PORTS, call, serving, upload

# This character takes 4 bytes as it's sent, and 12 once it's tidied.
GROUPS = [f"{n:02}" + "\U0001d160" * 198 for n in range(100)]
TWO_DROPPED = {"created": 0, "updated": 0, "deactivated": 2, "reactivated": 0, "held": 0}


def row(prefix, n):
    return {"id": f"{prefix}{n}", "name": f"Name {n}", "email": f"u{n}@example.com"}


with serving(PORTS[:1]):
    staff = [row("p", n) for n in range(10_000)]
    upload("personnel", staff)
    for batch in range(22):
        upload("contractor", [{**row("c", n), "groups": GROUPS} for n in range(400 * batch, 400 * (batch + 1))])
    upload("contractor", [])

    assert call("POST", "/sources/personnel/previews", {"rows": staff[:-2]})["report"]["counts"] == TWO_DROPPED
    assert upload("personnel", staff[:-2])["counts"] == TWO_DROPPED
