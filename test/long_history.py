#!/usr/bin/env python3
"""A new order has no need of the work that was paid for before it. This takes one through every
write, after histories of several shapes, and counts the pieces that Postgres reads meanwhile. That
covers what its rules and foreign keys read, and doesn't hang on the machine's speed.

To draw other histories, pass a seed."""
import random
import sys
import time

from service import RATE, deliver, give_out, make, ok, open_workshop, piece_ids, place, serving, sql

CHAIRS_EACH = 4  # two for a set, one that's written off and one that's withdrawn
READS_PER_PIECE = 40  # It takes about 30.
rng = random.Random(sys.argv[1] if sys.argv[1:] else 0)


def pieces_read():
    """A connection reports its counts as it ends, so call this when no server is running."""
    for _ in range(300):
        if sql("select count(*) from pg_stat_activity where datname = current_database() and usename = user") == "1":
            return int(sql("select seq_tup_read + idx_tup_fetch from pg_stat_user_tables where relname = 'piece'"))
        time.sleep(0.1)
    sys.exit("the server's connections didn't end")


def take_an_order_through(workshops, batches):
    order = place(len(workshops), chair=2)
    for given in give_out(order, "chair", workshops, quantity=CHAIRS_EACH * len(workshops), is_extra=True):
        ids = piece_ids(f"assignment_id={given['id']}")
        deliver(ids[:2], batches, accept=False)
        deliver(ids[:3], batches, accept=True)
        ok("PATCH", f"/assignments/{given['id']}", {"rate": RATE // 2})
        ok("POST", "/write-offs", {"piece_ids": ids[:1], "reason": "cracked"})
        ok("POST", f"/assignments/{given['id']}/withdrawal", {})
        ok("POST", f"/orders/{order}/releases", {})
        statement = ok("POST", f"/workshops/{given['workshop_id']}/statements")
        ok("POST", f"/statements/{statement['id']}/payment", {"reference": "BRI 1"})
        ok("POST", f"/statements/{statement['id']}/reversal", {"reference": "BRI 1", "reason": "slip"})
        ok("POST", f"/statements/{statement['id']}/cancellation")
        ok("POST", f"/workshops/{given['workshop_id']}/statements")


with serving():
    workshops, pairs = zip(*(open_workshop() for _ in range(10)))

for statements, pieces in [(1, 3000), (2, 3000), (40, 200), (200, 10)]:
    with serving():
        for _ in range(statements):
            maker, quantity = rng.choice(workshops), rng.randint(pieces // 2, pieces)
            make(place(quantity, chair=1), "chair", quantity, maker, pairs[0])
            ok("POST", f"/workshops/{maker}/statements")
    sql("analyze piece, assignment, statement, delivery, delivery_line, teak_set, export_order")

    before = pieces_read()
    with serving():
        take_an_order_through(workshops, pairs[0])
    read = pieces_read() - before
    print(f"{read:7} pieces read, after {statements} more statements of up to {pieces}")
    assert 0 < read <= READS_PER_PIECE * CHAIRS_EACH * len(workshops)
