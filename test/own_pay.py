#!/usr/bin/env python3
"""New workshops read their own work and pay for the largest orders, while Postgres's sample of the
tables is out of date. Each read has to come within a second, whenever that sample was taken.

To draw other orders, pass a seed."""
import random
import sys
import time

from service import (
    accept_all, call, freeze_sample, give_out, ok, open_workshop, piece_ids, place, print_slowest, scatter, serving,
)

PARTS = {"table": (1, 900_000), "chair": (6, 150_000)}
rng = random.Random(sys.argv[1] if sys.argv[1:] else 0)


def make_sets(sets, at_a_time, workshop, batches):
    order = place(sets, table=1, chair=6)
    for kind, (per_set, rate) in PARTS.items():
        for _ in range(sets // at_a_time):
            give_out(order, kind, [workshop], rate=rate, quantity=at_a_time * per_set)
    accept_all(piece_ids(f"order_id={order}"), batches)
    ok("POST", f"/orders/{order}/releases", {})


def read_quickly(path, token):
    started = time.monotonic()
    status, reply = call("GET", path, token=token)
    seconds = time.monotonic() - started
    assert status == 200 and seconds < 1, (path, status, seconds)
    return reply


def read_a_large_statement():
    other, batches = open_workshop()
    for _ in range(60):
        make_sets(20, 20, other, batches)
        ok("POST", f"/workshops/{other}/statements")
    workshop, batches = open_workshop()
    token = ok("POST", f"/accounts/{workshop}/token")["token"]
    freeze_sample()

    make_sets(2850, 5, workshop, batches)
    earnings = read_quickly(f"/workshops/{workshop}/earnings", token)
    assert len(earnings["lines"]) == 1140 and earnings["total"] == 5_130_000_000

    statement = ok("POST", f"/workshops/{workshop}/statements")
    assert read_quickly(f"/statements/{statement['id']}", token) == statement
    assert earnings.items() <= statement.items()

    canceled = ok("POST", f"/statements/{statement['id']}/cancellation")
    assert read_quickly(f"/statements/{statement['id']}", token) == canceled
    assert statement.items() < canceled.items()
    assert read_quickly(f"/workshops/{workshop}/earnings", token) == earnings


def read_everything(workshop, token, order):
    """Tries each route that a workshop may read, and expects what the coordinator is shown of it."""
    own = f"limit=1000&workshop_id={workshop}"
    paths = [f"/workshops/{workshop}/earnings", f"/statements?{own}", f"/assignments?{own}&order_id={order}"]
    paths += [f"/pieces?{own}&{filter}" for filter in [f"order_id={order}", "status=accepted", "status=rework"]]
    for statement in read_quickly("/statements", token)["items"]:
        paths += [f"/statements/{statement['id']}", f"/pieces?{own}&statement_id={statement['id']}"]
    paths += [f"/deliveries/{delivery['id']}" for delivery in read_quickly("/deliveries", token)["items"][-1:]]
    for path in paths:
        assert read_quickly(path, token) == ok("GET", path), path


def read_at_each_stage(sampled_at):
    (workshop, batches), order = open_workshop(), place(20_000, stool=1)
    token = ok("POST", f"/accounts/{workshop}/token")["token"]
    quantity = rng.choice([1, 2, 5, 20])

    def reach(stage):
        if stage == sampled_at:
            freeze_sample()
        read_everything(workshop, token, order)

    reach("new")
    scatter(order, "stool", workshop, 20_000 // quantity, quantity)
    reach("given out")
    accept_all(piece_ids(f"order_id={order}"), batches)
    reach("accepted")
    statement = ok("POST", f"/workshops/{workshop}/statements")
    reach("on a statement")
    ok("POST", f"/statements/{statement['id']}/cancellation")
    reach("canceled")


try:
    with serving():
        read_a_large_statement()
        for stage in ["new", "given out", "accepted"]:
            read_at_each_stage(sampled_at=stage)
finally:
    print_slowest()
