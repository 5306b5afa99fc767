#!/usr/bin/env python3
"""Divides a new order among 1,000 workshops after each of five statements of 20,000 pieces."""
from service import RATE, add_workshop, give_out, make, ok, open_workshop, place, print_slowest, serving, slowest, sql

try:
    with serving():
        maker, batches = open_workshop()
        workshops = [add_workshop() for _ in range(1000)]
        for _ in range(5):
            make(place(20_000, chair=1), "chair", 20_000, maker, batches)
            assert ok("POST", f"/workshops/{maker}/statements")["total"] == 20_000 * RATE
            sql("analyze piece, assignment, statement")  # as Postgres would by itself, sooner or later

            given = give_out(place(1000, chair=6), "chair", workshops)
            assert [(one["workshop_id"], one["quantity"]) for one in given] == [(id, 6) for id in workshops]
            assert slowest["POST /orders//assignments"] < 5
finally:
    print_slowest()
