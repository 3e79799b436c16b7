#!/usr/bin/env python3
"""Runs the largest snapshot through the built program, with two copies on one database."""
import json
from concurrent.futures import ThreadPoolExecutor

from server import PORTS, ROWS, call, large_row as row, serving, upload

MAX_BODY = 32 << 20


def email_of(person_id):
    return call("GET", f"/people/{person_id}")["fields"]["email"]["value"]


def check():
    staff = [row(n) for n in range(ROWS)]
    assert 0.9 * MAX_BODY < len(json.dumps(staff, separators=(",", ":"))) < MAX_BODY
    upload("personnel", staff + [row(ROWS)], status=400)

    # Both copies get the same snapshot at once, and only one has anything to do.
    with ThreadPoolExecutor() as pool:
        receipts = pool.map(lambda port: upload("personnel", staff, port=port), PORTS)
    assert sorted(receipt["counts"]["created"] for receipt in receipts) == [0, ROWS]

    # Everyone takes the next person's email.
    rotated = upload("personnel", [row(n, shift=1) for n in range(ROWS)])
    assert rotated["counts"] == {"created": 0, "updated": ROWS, "deactivated": 0, "reactivated": 0, "held": 0}
    assert email_of(1) == "p000001@example.test"
    managers = [shown["manager"]["name"]["value"] for shown in call("GET", "/people")["items"]]
    assert managers == [f"Person {n + ROWS // 2}" for n in range(100)]
    call("POST", f"/sources/personnel/uploads/{rotated['upload_id']}/reverse")
    assert email_of(1) == "p000000@example.test"

    # The other list has the same emails, and half have another name.
    counts = upload("contractor", [row(n, "Other" if n % 2 else "Person") for n in range(ROWS)])["counts"]
    assert (counts["updated"], counts["held"]) == (ROWS // 2, ROWS // 2)
    hold = call("GET", "/holds")["items"][0]
    assert call("POST", f"/holds/{hold['id']}/match", {"person_id": 2}) == {"person_id": 2}

    assert call("GET", "/groups")["items"][0] == {"name": "everyone", "members": ROWS}
    assert len(call("GET", "/people")["items"]) == 100
    assert len(call("GET", "/people?group=team-7")["items"]) == 100
    assert len(call("GET", "/people?email=p099999@example.test")["items"]) == 1
    assert call("GET", "/people?is_active=false")["items"] == []
    assert upload("personnel", [])["counts"]["deactivated"] == ROWS // 2 - 1


with serving(PORTS):
    check()
