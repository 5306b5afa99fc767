#!/usr/bin/env python3
"""Corrects the largest assignment to the highest rate. Then it corrects and pays it while its late
pieces are locked, and prepares and cancels a statement of 20,000 assignments."""
import os
import subprocess
from contextlib import contextmanager

from service import (
    RATE, accept_all, call, deliver, give_out, listed, ok, open_workshop, piece_ids, place, print_slowest, scatter,
    serving,
)


@contextmanager
def recording_late_work():
    """Holds the pieces that aren't accepted, as a request that's stuck would. Any that waits times out."""
    command = ["psql", "-XqAt", "-v", "ON_ERROR_STOP=1", os.environ["DATABASE_URL"]]
    with subprocess.Popen(command, stdin=subprocess.PIPE, stdout=subprocess.PIPE, text=True) as psql:
        late = "select from piece where status <> 'accepted' for no key update"
        print(f"begin; select count(*) from ({late}) late;", file=psql.stdin, flush=True)
        assert int(psql.stdout.readline()) > 0
        yield


def correct_the_largest_assignment():
    (workshop, batches), order = open_workshop(), place(20_000, stool=1)
    [given] = give_out(order, "stool", [workshop], rate=1000, **batches)
    ids = piece_ids(f"order_id={order}")
    assert len(ids) == 20_000
    deliver(ids[:1000], batches, accept=True)

    path = f"/assignments/{given['id']}"
    corrected = {**given, "rate": 1_000_000_000, "first_rate": 1000}
    assert call("PATCH", path, {"rate": 1_000_000_000}) == (200, corrected)
    assert ok("GET", f"/workshops/{workshop}/earnings")["total"] == 1_000_000_000_000
    assert listed(f"/assignments?order_id={order}") == [corrected] and batches.items() <= corrected.items()

    finish = ok("POST", "/batches", {"kind": "finish", "code": "another"})["id"]
    status, refusal = call("POST", "/deliveries", {"piece_ids": ids[-1:], **batches, "finish_batch_id": finish})
    assert (status, refusal["code"]) == (409, "wrong_batches")

    # If a correction waited for late work, it could hold up a release, and that another workshop's pay.
    with recording_late_work():
        ok("PATCH", path, {"rate": 7})
        assert len(ok("POST", f"/orders/{order}/releases", {})["sets"]) == 1000
        statement = ok("POST", f"/workshops/{workshop}/statements")
        assert statement["total"] == 7000
        ok("POST", f"/statements/{statement['id']}/cancellation")


def pay_for_scattered_work():
    """Each piece has an assignment and a rate of its own."""
    (workshop, batches), order = open_workshop(), place(20_000, stool=1)
    scatter(order, "stool", workshop, 20_000)
    pieces = listed(f"/pieces?order_id={order}")
    accept_all([piece["id"] for piece in pieces], batches)

    first = f"/assignments/{pieces[0]['assignment_id']}"
    assert ok("PATCH", first, {"rate": RATE})["first_rate"] == 1
    rates = [RATE, *range(2, 20_001)]
    assert ok("GET", f"/workshops/{workshop}/earnings")["total"] == sum(rates)
    statement = ok("POST", f"/workshops/{workshop}/statements")
    assert [line["rate"] for line in statement["lines"]] == rates and statement["total"] == sum(rates)

    ok("PATCH", first, {"rate": 1})
    assert ok("GET", f"/statements/{statement['id']}") == statement
    assert statement.items() < ok("POST", f"/statements/{statement['id']}/cancellation").items()
    assert ok("GET", f"/workshops/{workshop}/earnings")["total"] == sum(range(1, 20_001))


try:
    with serving():
        correct_the_largest_assignment()
        pay_for_scattered_work()
finally:
    print_slowest()
