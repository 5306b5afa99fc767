#!/usr/bin/env python3
"""A new workshop reads its own pay for the largest order, while Postgres's sample of the tables
still has only another workshop's work."""
import time

from service import call, deliver, listed, ok, open_workshop, place, print_slowest, serving, sql

PARTS = {"table": (1, 900_000), "chair": (6, 150_000)}


def make_sets(sets, at_a_time, workshop, batches):
    order = place(sets, table=1, chair=6)
    for kind, (per_set, rate) in PARTS.items():
        work = {"kind": kind, "workshop_ids": [workshop], "rate": rate, "due_on": "2027-05-01"}
        for _ in range(sets // at_a_time):
            ok("POST", f"/orders/{order}/assignments", {**work, "quantity": at_a_time * per_set})
    ids = [piece["id"] for piece in listed(f"/pieces?limit=1000&order_id={order}")]
    for start in range(0, len(ids), 1000):
        deliver(ids[start : start + 1000], batches, accept=True)
    ok("POST", f"/orders/{order}/releases", {})


def take_the_last_sample():
    """Postgres does this by itself within a minute, and then not again for a while."""
    for table in ["piece", "assignment", "statement", "delivery", "delivery_line"]:
        sql(f"alter table {table} set (autovacuum_enabled = false); analyze {table}")


def read_quickly(path, token):
    started = time.monotonic()
    status, reply = call("GET", path, token=token)
    seconds = time.monotonic() - started
    assert status == 200 and seconds < 1, (path, status, seconds)
    return reply


def read_a_large_statement():
    other, batches = open_workshop()
    for _ in range(60):
        make_sets(20, 20, other, batches)
        ok("POST", f"/workshops/{other}/statements")
    workshop, batches = open_workshop()
    token = ok("POST", f"/accounts/{workshop}/token")["token"]
    take_the_last_sample()

    make_sets(2850, 5, workshop, batches)
    earnings = read_quickly(f"/workshops/{workshop}/earnings", token)
    assert len(earnings["lines"]) == 1140 and earnings["total"] == 5_130_000_000

    statement = ok("POST", f"/workshops/{workshop}/statements")
    assert read_quickly(f"/statements/{statement['id']}", token) == statement
    assert earnings.items() <= statement.items()


try:
    with serving():
        read_a_large_statement()
finally:
    print_slowest()
