#!/usr/bin/env python3
"""Previews and brakes the largest snapshot on one copy of the built program, and approves it on another."""
from server import PORTS, ROWS, call, large_row, serving, upload

PENDING = "/sources/personnel/pending"

with serving(PORTS):
    call("PUT", "/sources/personnel/limit", {"limit": ROWS - 1})
    upload("personnel", [large_row(n) for n in range(ROWS)])

    # Each id has the next person's name and email.
    shifted = [{**large_row((n + 1) % ROWS), "id": f"{n:06}"} for n in range(ROWS)]
    preview = call("POST", "/sources/personnel/previews", {"rows": shifted})
    assert upload("personnel", shifted, status=202) == {"at_risk": ROWS, "limit": ROWS - 1}
    sealed = call("GET", PENDING)
    assert preview == {"report": sealed["report"], "needs_approval": True}
    assert [change["after"]["id"] for change in sealed["report"]["changes"]] == [row["id"] for row in shifted]
    assert {change["risk"] for change in sealed["report"]["changes"]} == {"replaced"}

    receipt = call("POST", f"{PENDING}/approve", {"seal": sealed["seal"]}, port=PORTS[1])
    assert call("GET", f"/sources/personnel/uploads/{receipt['upload_id']}")["report"] == sealed["report"]
    call("GET", PENDING, status=404)
