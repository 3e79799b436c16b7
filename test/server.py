"""Starts the built program and calls it, for the scripts."""
import contextlib
import json
import os
import subprocess
import time
import urllib.error
import urllib.request

TOKEN = "the-admin-token-for-this-script"
PORTS = [int(os.environ["PORT"]), int(os.environ["PORT"]) + 1]
ROWS = 100_000


def call(method, path, body=None, port=PORTS[0], status=200):
    data = None if body is None else json.dumps(body, separators=(",", ":"), ensure_ascii=False).encode()
    headers = {"Authorization": f"Bearer {TOKEN}", "Content-Type": "application/json"}
    request = urllib.request.Request(f"http://127.0.0.1:{port}{path}", data, headers, method=method)
    began = time.monotonic()
    try:
        reply = urllib.request.urlopen(request, timeout=300)
    except urllib.error.HTTPError as refusal:
        reply = refusal
    text = reply.read()
    print(f"{time.monotonic() - began:6.2f} s  {method} {path} ({len(data or '')} bytes)", flush=True)
    assert reply.status == status, (reply.status, text[:300])
    return json.loads(text)


def start(port):
    server = subprocess.Popen([os.environ["PROGRAM"]], env={**os.environ, "PORT": str(port), "ADMIN_TOKEN": TOKEN})
    for _ in range(600):
        try:
            urllib.request.urlopen(f"http://127.0.0.1:{port}/healthz", timeout=5)
            return server
        except OSError:
            time.sleep(0.1)
    server.kill()
    raise SystemExit("the server didn't start")


@contextlib.contextmanager
def serving(ports):
    servers = []
    try:
        for port in ports:
            servers.append(start(port))
        yield
    finally:
        for server in servers:
            server.terminate()
            server.wait()


def upload(source, rows, **options):
    return call("POST", f"/sources/{source}/uploads", {"rows": rows}, **options)


def large_row(n, name="Person", shift=0):
    """ROWS of these nearly fill a snapshot's 32 MiB, and have its million memberships."""
    return {
        "id": f"{n:06}",
        "name": f"{name} {n}",
        "email": f"p{(n + shift) % ROWS:06}@example.test",
        "title": "t" * 80,
        "department": "d" * 60,
        "manager": f"{(n + ROWS // 2) % ROWS:06}",
        "groups": ["everyone", f"team-{n % 1000}", *"stuvwxyz"],
    }
