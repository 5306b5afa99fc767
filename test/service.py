"""What the scripts share. They drive the built server, on the empty database that each is given."""
import json
import os
import subprocess
import sys
import time
import urllib.error
import urllib.request
from contextlib import contextmanager

TOKEN = "the-admin-token-for-this-script"
PORTS = [int(os.environ["PORT"]), int(os.environ["PORT"]) + 1]
RATE = 1_000_000_000
slowest = {}


def call(method, path, body=None, port=PORTS[0], token=TOKEN):
    data = None if body is None else json.dumps(body).encode()
    headers = {"authorization": f"Bearer {token}", "content-type": "application/json"}
    request = urllib.request.Request(f"http://127.0.0.1:{port}{path}", data, headers, method=method)
    started = time.monotonic()
    try:
        reply = urllib.request.urlopen(request, timeout=60)
    except urllib.error.HTTPError as refusal:
        reply = refusal
    text = reply.read()
    route = method + " " + "".join(c for c in path.split("?")[0] if not c.isdigit())
    slowest[route] = max(slowest.get(route, 0), time.monotonic() - started)
    return reply.status, json.loads(text)


def ok(method, path, body=None):
    status, reply = call(method, path, body)
    assert status in (200, 201), (method, path, status, reply)
    return reply


def sql(statements):
    command = ["psql", "-XqAt", os.environ["DATABASE_URL"], "-c", statements]
    return subprocess.run(command, check=True, stdout=subprocess.PIPE, text=True).stdout.strip()


def listed(path):
    page = ok("GET", path)
    items = page["items"]
    while "next" in page:
        page = ok("GET", f"{path}&after={page['next']}")
        items += page["items"]
    return items


def wait_until_up(port):
    for _ in range(300):
        try:
            return urllib.request.urlopen(f"http://127.0.0.1:{port}/healthz", timeout=5)
        except OSError:
            time.sleep(0.1)
    sys.exit("the server didn't start")


@contextmanager
def serving(ports=PORTS[:1]):
    """Runs a copy of the server on each port."""
    servers = [
        subprocess.Popen([os.environ["PROGRAM"]], env={**os.environ, "PORT": str(port), "ADMIN_TOKEN": TOKEN})
        for port in ports
    ]
    try:
        for port in ports:
            wait_until_up(port)
        yield
    finally:
        for server in servers:
            server.terminate()
            server.wait()


def deliver(ids, batches, accept):
    delivery = ok("POST", "/deliveries", {"piece_ids": ids, **batches})
    rework = [{"piece_id": id, "reason": "é" * 300} for id in ids]
    ok("POST", f"/deliveries/{delivery['id']}/inspection", {"accepted": ids} if accept else {"rework": rework})


def accept_all(ids, batches):
    for start in range(0, len(ids), 1000):
        deliver(ids[start : start + 1000], batches, accept=True)


def piece_ids(query):
    return [piece["id"] for piece in listed(f"/pieces?{query}")]


def add_workshop():
    return ok("POST", "/accounts", {"name": "Pak Slamet", "role": "workshop"})["id"]


def open_workshop():
    """Returns a new workshop, and a pair of batches for it."""
    workshop = add_workshop()
    batches = {
        f"{kind}_batch_id": ok("POST", "/batches", {"kind": kind, "code": str(workshop)})["id"]
        for kind in ["timber", "finish"]
    }
    return workshop, batches


def give_out(order, kind, workshops, **terms):
    """Returns the new assignments. `terms` has any other fields of the request, or another rate."""
    work = {"kind": kind, "workshop_ids": workshops, "rate": RATE, "due_on": "2027-05-01", **terms}
    return ok("POST", f"/orders/{order}/assignments", work)["assignments"]


def scatter(order, kind, workshop, assignments, quantity=1):
    """Gives out many small assignments, at rates of 1, 2, 3 and so on. That would take as many
    requests, so they're written directly."""
    sql(f"""
        with given as (
          insert into assignment (order_id, workshop_id, kind, quantity, rate, due_on)
          select {order}, {workshop}, '{kind}', {quantity}, rate, '2027-05-01'
          from generate_series(1, {assignments}) rate returning *)
        insert into piece (assignment_id, order_id, workshop_id, kind)
        select id, order_id, workshop_id, kind from given, generate_series(1, quantity)""")


def make(order, kind, quantity, workshop, batches):
    [given] = give_out(order, kind, [workshop], quantity=quantity)
    accept_all(piece_ids(f"assignment_id={given['id']}"), batches)


def place(sets, **per_set):
    parts = [{"kind": kind, "per_set": count} for kind, count in per_set.items()]
    return ok("POST", "/orders", {"buyer": "Teak Huis", "due_on": "2027-06-01", "sets": sets, "parts": parts})["id"]


def freeze_sample():
    """Postgres plans by its last sample of a table. It takes one by itself within a minute of a large
    change, and then not again for a while. This has it take one now, and no more."""
    for table in ["piece", "assignment", "delivery", "delivery_line", "teak_set", "statement"]:
        sql(f"alter table {table} set (autovacuum_enabled = false); analyze {table}")


def begin_with_small_orders():
    """Postgres plans by its last sample of a table, so a large order can find it expecting small ones."""
    workshop, batches = open_workshop()
    for _ in range(9):
        order = place(1, table=1, chair=6)
        make(order, "table", 1, workshop, batches)
        make(order, "chair", 6, workshop, batches)
        ok("POST", f"/orders/{order}/releases", {})
    freeze_sample()


def outlook_totals(order):
    """Returns the sets that are expected, and how many pieces are undecided and to give out."""
    shown = ok("GET", f"/orders/{order}/outlook")
    return shown["sets_expected"], *(sum(line["count"] for line in shown[name]) for name in ["undecided", "to_give_out"])


def read_quickly(path, token):
    started = time.monotonic()
    status, reply = call("GET", path, token=token)
    seconds = time.monotonic() - started
    assert status == 200 and seconds < 1, (path, status, seconds)
    return reply


def check_no_read_was_slow():
    slow_reads = [route for route, seconds in slowest.items() if route.startswith("GET") and seconds > 5]
    assert not slow_reads, slow_reads


def print_slowest():
    for route, seconds in slowest.items():
        print(f"{seconds:6.2f} s  {route}")
