#!/usr/bin/env python3
"""Replaces tokens while the largest uploads are queued or arriving. Run it on an empty database, after `stet build`:

    DATA=$(mktemp -d) PORT=8080 PROGRAM=tmp/main kit/bin/with-database slow/tokens.py
"""
import http.client
import json
import sys
import time
from concurrent.futures import ThreadPoolExecutor
from pathlib import Path

sys.path.insert(0, str(Path(__file__).parent.parent / "test"))
from server import PORTS, ROWS, TOKEN, call, large_row, serving, upload

LISTS = ["personnel", "contractor"]


def snapshot(batch):
    rows = [{**large_row(n), "id": f"{batch}{n:05}", "email": f"{batch}{n:06}@example.test"} for n in range(ROWS)]
    return json.dumps({"rows": rows}, separators=(",", ":")).encode()


def send(source, body, token, port=PORTS[0], seconds=0):
    """Uploads a body that's spread over some seconds, and returns the status."""
    link = http.client.HTTPConnection("127.0.0.1", port, timeout=300)
    link.putrequest("POST", f"/sources/{source}/uploads")
    link.putheader("Authorization", f"Bearer {token}")
    link.putheader("Content-Type", "application/json")
    link.putheader("Content-Length", len(body))
    link.endheaders()
    size = len(body) // 100 + 1
    try:
        for at in range(0, len(body), size):
            link.send(body[at : at + size])
            time.sleep(seconds / 100)
    except OSError:
        pass  # It has been refused without being read.
    return link.getresponse().status


def new_token(source):
    return call("POST", f"/sources/{source}/token", status=201)["token"]


def saved(source):
    return len(call("GET", f"/sources/{source}/uploads")["items"])


def replace_during(leaked, senders, after):
    """Replaces the contractor list's token while each of `senders` runs."""
    with ThreadPoolExecutor(len(senders)) as pool:
        running = [pool.submit(sender) for sender in senders]
        time.sleep(after)
        before = saved("contractor")
        new_token("contractor")
        at_reply = saved("contractor")
        assert send("contractor", b'{"rows":[]}', leaked) == 401
        assert {sender.result() for sender in running} <= {200, 401}
    assert saved("contractor") == at_reply <= before + 1


def send_until_refused(body, token, port):
    for _ in range(10):
        status = send("contractor", body, token, port)
        if status != 200:
            return status
    raise AssertionError("the old token still works")


bodies = [snapshot(batch) for batch in "abcd"]
with serving(PORTS):
    upload("personnel", [{"id": "p1", "name": "Ann", "email": "ann@example.com"}])
    with ThreadPoolExecutor() as pool:
        arriving = [pool.submit(send, source, body, TOKEN, seconds=60) for source, body in zip(LISTS, bodies)]
        time.sleep(4)
        began = time.monotonic()
        call("POST", "/people/1/token", status=201)
        assert time.monotonic() - began < 30
        assert [sent.result() for sent in arriving] == [200, 200]

    tokens = {source: new_token(source) for source in LISTS}
    sent = zip(LISTS * 2, [bodies[2], bodies[3], bodies[0], bodies[1]])
    replace_during(tokens["contractor"], [lambda s=s, b=b: send(s, b, tokens[s]) for s, b in sent], after=4)

    leaked = new_token("contractor")
    sent = zip(PORTS * 2, [snapshot(batch) for batch in "efgh"])
    replace_during(leaked, [lambda p=p, b=b: send_until_refused(b, leaked, p) for p, b in sent], after=10)
