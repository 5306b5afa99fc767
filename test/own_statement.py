#!/usr/bin/env python3
"""A workshop that Postgres's sample of the tables doesn't have reads its own earnings and statement
for the largest order. Each read has to come within a second."""
from service import (
    accept_all, freeze_sample, give_out, ok, open_workshop, piece_ids, place, print_slowest, read_quickly, serving,
)

PARTS = {"table": (1, 900_000), "chair": (6, 150_000)}


def make_sets(sets, at_a_time, workshop, batches):
    order = place(sets, table=1, chair=6)
    for kind, (per_set, rate) in PARTS.items():
        for _ in range(sets // at_a_time):
            give_out(order, kind, [workshop], rate=rate, quantity=at_a_time * per_set)
    accept_all(piece_ids(f"order_id={order}"), batches)
    ok("POST", f"/orders/{order}/releases", {})


def read_a_large_statement():
    other, batches = open_workshop()
    for _ in range(60):
        make_sets(20, 20, other, batches)
        ok("POST", f"/workshops/{other}/statements")
    workshop, batches = open_workshop()
    token = ok("POST", f"/accounts/{workshop}/token")["token"]
    freeze_sample()

    make_sets(2850, 5, workshop, batches)
    earnings = read_quickly(f"/workshops/{workshop}/earnings", token)
    assert len(earnings["lines"]) == 1140 and earnings["total"] == 5_130_000_000

    statement = ok("POST", f"/workshops/{workshop}/statements")
    assert read_quickly(f"/statements/{statement['id']}", token) == statement
    assert earnings.items() <= statement.items()

    canceled = ok("POST", f"/statements/{statement['id']}/cancellation")
    assert read_quickly(f"/statements/{statement['id']}", token) == canceled
    assert statement.items() < canceled.items()
    assert read_quickly(f"/workshops/{workshop}/earnings", token) == earnings


try:
    with serving():
        read_a_large_statement()
finally:
    print_slowest()
