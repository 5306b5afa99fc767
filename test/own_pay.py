#!/usr/bin/env python3
"""New workshops read their own work and pay for the largest orders, while Postgres's sample of the
tables is out of date. Each read has to come within a second, whenever that sample was taken.

To draw other orders, pass a seed."""
import random
import sys

from service import (
    accept_all, freeze_sample, make, ok, open_workshop, piece_ids, place, print_slowest, read_quickly, scatter,
    serving,
)

rng = random.Random(sys.argv[1] if sys.argv[1:] else 0)


def pay_another_workshop():
    """Even the first sample then has work in it, and none of it is the reader's."""
    other, batches = open_workshop()
    for _ in range(60):
        make(place(140, stool=1), "stool", 140, other, batches)
        ok("POST", f"/workshops/{other}/statements")


def read_everything(workshop, token, order):
    """Tries each route that a workshop may read, and expects what the coordinator is shown of it."""
    own = f"limit=1000&workshop_id={workshop}"
    paths = [f"/workshops/{workshop}/earnings", f"/statements?{own}", f"/assignments?{own}&order_id={order}"]
    paths += [f"/pieces?{own}&{filter}" for filter in [f"order_id={order}", "status=accepted", "status=rework"]]
    for statement in read_quickly("/statements", token)["items"]:
        paths += [f"/statements/{statement['id']}", f"/pieces?{own}&statement_id={statement['id']}"]
    paths += [f"/deliveries/{delivery['id']}" for delivery in read_quickly("/deliveries", token)["items"][-1:]]
    for path in paths:
        assert read_quickly(path, token) == ok("GET", path), path


def read_at_each_stage(sampled_at):
    (workshop, batches), order = open_workshop(), place(20_000, stool=1)
    token = ok("POST", f"/accounts/{workshop}/token")["token"]
    quantity = rng.choice([1, 2, 5, 20])

    def reach(stage):
        if stage == sampled_at:
            freeze_sample()
        read_everything(workshop, token, order)

    reach("new")
    scatter(order, "stool", workshop, 20_000 // quantity, quantity)
    reach("given out")
    accept_all(piece_ids(f"order_id={order}"), batches)
    reach("accepted")
    statement = ok("POST", f"/workshops/{workshop}/statements")
    reach("on a statement")
    ok("POST", f"/statements/{statement['id']}/cancellation")
    reach("canceled")


try:
    with serving():
        pay_another_workshop()
        for stage in ["new", "given out", "accepted"]:
            read_at_each_stage(sampled_at=stage)
finally:
    print_slowest()
