"""What the scripts share. They drive the built server, on the empty database that each is given."""
import json
import os
import subprocess
import sys
import time
import urllib.error
import urllib.request
from contextlib import contextmanager

TOKEN = "the-admin-token-for-this-script"
PORTS = [int(os.environ["PORT"]), int(os.environ["PORT"]) + 1]
RATE = 1_000_000_000
slowest = {}


def call(method, path, body=None, port=PORTS[0], token=TOKEN):
    data = None if body is None else json.dumps(body).encode()
    headers = {"authorization": f"Bearer {token}", "content-type": "application/json"}
    request = urllib.request.Request(f"http://127.0.0.1:{port}{path}", data, headers, method=method)
    started = time.monotonic()
    try:
        reply = urllib.request.urlopen(request, timeout=60)
    except urllib.error.HTTPError as refusal:
        reply = refusal
    text = reply.read()
    route = method + " " + "".join(c for c in path.split("?")[0] if not c.isdigit())
    slowest[route] = max(slowest.get(route, 0), time.monotonic() - started)
    return reply.status, json.loads(text)


def ok(method, path, body=None):
    status, reply = call(method, path, body)
    assert status in (200, 201), (method, path, status, reply)
    return reply


def sql(statements):
    command = ["psql", "-XqAt", os.environ["DATABASE_URL"], "-c", statements]
    return subprocess.run(command, check=True, stdout=subprocess.PIPE, text=True).stdout.strip()


def listed(path):
    page = ok("GET", path)
    items = page["items"]
    while "next" in page:
        page = ok("GET", f"{path}&after={page['next']}")
        items += page["items"]
    return items


def wait_until_up(port):
    for _ in range(300):
        try:
            return urllib.request.urlopen(f"http://127.0.0.1:{port}/healthz", timeout=5)
        except OSError:
            time.sleep(0.1)
    sys.exit("the server didn't start")


@contextmanager
def serving(ports=PORTS[:1]):
    """Runs a copy of the server on each port."""
    servers = [
        subprocess.Popen([os.environ["PROGRAM"]], env={**os.environ, "PORT": str(port), "ADMIN_TOKEN": TOKEN})
        for port in ports
    ]
    try:
        for port in ports:
            wait_until_up(port)
        yield
    finally:
        for server in servers:
            server.terminate()
            server.wait()


def deliver(ids, batches, accept):
    delivery = ok("POST", "/deliveries", {"piece_ids": ids, **batches})
    rework = [{"piece_id": id, "reason": "é" * 300} for id in ids]
    ok("POST", f"/deliveries/{delivery['id']}/inspection", {"accepted": ids} if accept else {"rework": rework})


def open_workshop():
    """Returns a new workshop, and a pair of batches for it."""
    workshop = ok("POST", "/accounts", {"name": "Pak Slamet", "role": "workshop"})["id"]
    batches = {
        f"{kind}_batch_id": ok("POST", "/batches", {"kind": kind, "code": str(workshop)})["id"]
        for kind in ["timber", "finish"]
    }
    return workshop, batches


def make(order, kind, quantity, workshop, batches):
    work = {"kind": kind, "workshop_ids": [workshop], "rate": RATE, "due_on": "2027-05-01", "quantity": quantity}
    [given] = ok("POST", f"/orders/{order}/assignments", work)["assignments"]
    ids = [piece["id"] for piece in listed(f"/pieces?assignment_id={given['id']}")]
    for start in range(0, len(ids), 1000):
        deliver(ids[start : start + 1000], batches, accept=True)


def place(sets, **per_set):
    parts = [{"kind": kind, "per_set": count} for kind, count in per_set.items()]
    return ok("POST", "/orders", {"buyer": "Teak Huis", "due_on": "2027-06-01", "sets": sets, "parts": parts})["id"]


def print_slowest():
    for route, seconds in slowest.items():
        print(f"{seconds:6.2f} s  {route}")
