#!/usr/bin/env python3
"""New workshops read their own work and pay for the largest orders, while Postgres's sample of the
tables is out of date. Each read has to come within a second, whenever that sample was taken.

To draw other orders, pass a seed."""
import random
import sys
import time

from service import call, deliver, listed, ok, open_workshop, place, print_slowest, serving, sql

PARTS = {"table": (1, 900_000), "chair": (6, 150_000)}
rng = random.Random(sys.argv[1] if sys.argv[1:] else 0)


def accept_all(order, batches):
    ids = [piece["id"] for piece in listed(f"/pieces?limit=1000&order_id={order}")]
    for start in range(0, len(ids), 1000):
        deliver(ids[start : start + 1000], batches, accept=True)


def make_sets(sets, at_a_time, workshop, batches):
    order = place(sets, table=1, chair=6)
    for kind, (per_set, rate) in PARTS.items():
        work = {"kind": kind, "workshop_ids": [workshop], "rate": rate, "due_on": "2027-05-01"}
        for _ in range(sets // at_a_time):
            ok("POST", f"/orders/{order}/assignments", {**work, "quantity": at_a_time * per_set})
    accept_all(order, batches)
    ok("POST", f"/orders/{order}/releases", {})


def take_the_last_sample():
    """Postgres does this by itself within a minute, and then not again for a while."""
    for table in ["piece", "assignment", "statement", "delivery", "delivery_line"]:
        sql(f"alter table {table} set (autovacuum_enabled = false); analyze {table}")


def read_quickly(path, token):
    started = time.monotonic()
    status, reply = call("GET", path, token=token)
    seconds = time.monotonic() - started
    assert status == 200 and seconds < 1, (path, status, seconds)
    return reply


def read_a_large_statement():
    other, batches = open_workshop()
    for _ in range(60):
        make_sets(20, 20, other, batches)
        ok("POST", f"/workshops/{other}/statements")
    workshop, batches = open_workshop()
    token = ok("POST", f"/accounts/{workshop}/token")["token"]
    take_the_last_sample()

    make_sets(2850, 5, workshop, batches)
    earnings = read_quickly(f"/workshops/{workshop}/earnings", token)
    assert len(earnings["lines"]) == 1140 and earnings["total"] == 5_130_000_000

    statement = ok("POST", f"/workshops/{workshop}/statements")
    assert read_quickly(f"/statements/{statement['id']}", token) == statement
    assert earnings.items() <= statement.items()

    canceled = ok("POST", f"/statements/{statement['id']}/cancellation")
    assert read_quickly(f"/statements/{statement['id']}", token) == canceled
    assert statement.items() < canceled.items()
    assert read_quickly(f"/workshops/{workshop}/earnings", token) == earnings


def read_everything(workshop, token, order):
    """Tries each route that a workshop may read, and expects what the coordinator is shown of it."""
    own = f"limit=1000&workshop_id={workshop}"
    paths = [f"/workshops/{workshop}/earnings", f"/statements?{own}", f"/assignments?{own}&order_id={order}"]
    paths += [f"/pieces?{own}&{filter}" for filter in [f"order_id={order}", "status=accepted", "status=rework"]]
    for statement in read_quickly("/statements", token)["items"]:
        paths += [f"/statements/{statement['id']}", f"/pieces?{own}&statement_id={statement['id']}"]
    paths += [f"/deliveries/{delivery['id']}" for delivery in read_quickly("/deliveries", token)["items"][-1:]]
    for path in paths:
        assert read_quickly(path, token) == ok("GET", path), path


def read_at_each_stage(sampled_at):
    """Giving out so many assignments would take as many requests, so they're written directly."""
    (workshop, batches), order = open_workshop(), place(20_000, stool=1)
    token = ok("POST", f"/accounts/{workshop}/token")["token"]
    quantity = rng.choice([1, 2, 5, 20])

    def reach(stage):
        if stage == sampled_at:
            take_the_last_sample()
        read_everything(workshop, token, order)

    reach("new")
    sql(f"""
        with given as (
          insert into assignment (order_id, workshop_id, kind, quantity, rate, due_on)
          select {order}, {workshop}, 'stool', {quantity}, rate, '2027-05-01'
          from generate_series(1, {20_000 // quantity}) rate returning *)
        insert into piece (assignment_id, order_id, workshop_id, kind)
        select id, order_id, workshop_id, kind from given, generate_series(1, quantity)""")
    reach("given out")
    accept_all(order, batches)
    reach("accepted")
    statement = ok("POST", f"/workshops/{workshop}/statements")
    reach("on a statement")
    ok("POST", f"/statements/{statement['id']}/cancellation")
    reach("canceled")


try:
    with serving():
        read_a_large_statement()
        for stage in ["new", "given out", "accepted"]:
            read_at_each_stage(sampled_at=stage)
finally:
    print_slowest()
