#!/usr/bin/env python3
"""Corrects the largest assignment to the highest rate, and expects it to keep its named batches."""
from service import call, deliver, give_out, listed, ok, open_workshop, piece_ids, place, print_slowest, serving


def correct_the_largest_assignment():
    (workshop, batches), order = open_workshop(), place(20_000, stool=1)
    [given] = give_out(order, "stool", [workshop], rate=1000, **batches)
    ids = piece_ids(f"order_id={order}")
    assert len(ids) == 20_000
    deliver(ids[:1000], batches, accept=True)

    path = f"/assignments/{given['id']}"
    corrected = {**given, "rate": 1_000_000_000, "first_rate": 1000}
    assert call("PATCH", path, {"rate": 1_000_000_000}) == (200, corrected)
    assert ok("GET", f"/workshops/{workshop}/earnings")["total"] == 1_000_000_000_000
    assert listed(f"/assignments?order_id={order}") == [corrected] and batches.items() <= corrected.items()

    finish = ok("POST", "/batches", {"kind": "finish", "code": "another"})["id"]
    status, refusal = call("POST", "/deliveries", {"piece_ids": ids[-1:], **batches, "finish_batch_id": finish})
    assert (status, refusal["code"]) == (409, "wrong_batches")


try:
    with serving():
        correct_the_largest_assignment()
finally:
    print_slowest()
