#!/usr/bin/env python3
"""Takes the largest order from assignment to payment, on two copies of the built server that share
a database. Both are asked at once to release the sets and to prepare the statement, while another
workshop's rework goes on, and then to pay, reverse and cancel it, and to write off the same spares.

To try another design, pass a number of sets and then each part's count, as in `20000 1`."""
import sys
import threading
from concurrent.futures import ThreadPoolExecutor
from contextlib import contextmanager

from service import (
    PORTS, RATE, accept_all, add_workshop, begin_with_small_orders, call, check_no_read_was_slow, deliver, give_out,
    listed, ok, open_workshop, outlook_totals, piece_ids, place, print_slowest, scatter, serving, slowest,
)

DESIGNS = [[int(arg) for arg in sys.argv[1:]]] if sys.argv[1:] else [[2857, 1, 6], [10_000, 1, 1]]


def race(path, body, status=201):
    """Posts to both copies at once, and returns the reply of the one that has to win."""
    with ThreadPoolExecutor() as pool:
        replies = sorted(pool.map(lambda port: call("POST", path, body, port), PORTS), key=lambda r: r[0])
    assert [reply[0] for reply in replies] == [status, 409], (path, str(replies)[-500:])
    return replies[0][1]


@contextmanager
def beside_late_work(order, kind, batches):
    """Another workshop keeps handing in an extra piece of this order, and having it sent back."""
    late = add_workshop()
    [given] = give_out(order, kind, [late], rate=1, due_on="2027-01-01", quantity=1, is_extra=True)
    ids = piece_ids(f"workshop_id={late}")
    done = threading.Event()

    def rework():
        while not done.wait(0.05):
            deliver(ids, batches, accept=False)

    with ThreadPoolExecutor() as pool:
        reworking = pool.submit(rework)
        try:
            yield
        finally:
            done.set()
        reworking.result()
    ok("POST", f"/assignments/{given['id']}/withdrawal", {})


def give_out_every_part(order, sets, parts, workshop, batches):
    """The last part's work names its batches, and the rest is undecided. Returns the pieces."""
    *unnamed, named = parts
    pieces, undecided = sets * sum(parts.values()), sets * sum(parts[kind] for kind in unnamed)
    assert outlook_totals(order) == (0, 0, pieces)

    for kind in unnamed:
        give_out(order, kind, [workshop])
    give_out(order, named, [workshop], **batches)
    assert outlook_totals(order) == (0 if undecided else sets, undecided, undecided)
    assert ok("GET", "/shortages?pieces=2000")["sets_freed"] == min(sets, 2000 // sum(parts.values()))

    ids = piece_ids(f"order_id={order}")
    assert len(ids) == pieces
    return ids


def accept_after_rework(order, sets, ids, batches):
    deliver(ids[:1000], batches, accept=False)
    accept_all(ids, batches)
    assert ok("GET", "/shortages")["ready"] == [{"order_id": order, "sets": sets}]
    assert outlook_totals(order) == (sets, 0, 0)


def release_every_set(order, sets, ids):
    released = race(f"/orders/{order}/releases", {})["sets"]
    assert len(released) == sets and sorted(id for one in released for id in one["piece_ids"]) == ids
    assert listed(f"/orders/{order}/sets?limit=1000") == released


def prepare_statement(workshop, ids):
    statement = race(f"/workshops/{workshop}/statements", None)
    assert statement["total"] == len(ids) * RATE
    assert ok("GET", f"/statements/{statement['id']}") == statement
    return statement


def pay_reverse_and_cancel(workshop, statement):
    path = f"/statements/{statement['id']}"
    race(f"{path}/payment", {"reference": "BRI 1"})
    race(f"{path}/reversal", {"reference": "BRI 1", "reason": "🪑" * 300}, 200)
    assert statement.items() < race(f"{path}/cancellation", None, 200).items()
    assert ok("GET", f"/workshops/{workshop}/earnings")["total"] == statement["total"]


def write_off_spares(order, kind, workshop, batches):
    """It's the largest write-off, with the longest reason."""
    [given] = give_out(order, kind, [workshop], quantity=1000, is_extra=True)
    ids = piece_ids(f"assignment_id={given['id']}")
    accept_all(ids, batches)
    reason = "🪑" * 300
    assert race("/write-offs", {"piece_ids": ids[::-1], "reason": reason}) == {"piece_ids": ids}
    shown = listed(f"/pieces?limit=1000&assignment_id={given['id']}")
    assert [piece["write_off_reason"] for piece in shown] == [reason] * 1000


def withdraw_the_most_extras(order, kind, workshop):
    """There's room for them, since the spares that were written off don't count toward the limit."""
    [extra] = give_out(order, kind, [workshop], quantity=20_000, is_extra=True)
    assert len(ok("POST", f"/assignments/{extra['id']}/withdrawal", {})["piece_ids"]) == 20_000


def take_an_order_through(sets, *per_set):
    parts = {f"part {at}": count for at, count in enumerate(per_set)}
    kinds, (workshop, batches), order = list(parts), open_workshop(), place(sets, **parts)
    ids = give_out_every_part(order, sets, parts, workshop, batches)
    accept_after_rework(order, sets, ids, batches)
    with beside_late_work(order, kinds[0], batches):
        release_every_set(order, sets, ids)
        statement = prepare_statement(workshop, ids)
    pay_reverse_and_cancel(workshop, statement)
    write_off_spares(order, kinds[-1], workshop, batches)
    withdraw_the_most_extras(order, kinds[-1], workshop)


def outgrow_the_sample():
    """Fills the tables with the work of an order that's then called off."""
    order = place(20_000, stool=1)
    scatter(order, "stool", add_workshop(), 40_000)
    ok("PATCH", f"/orders/{order}", {"sets": 0})


try:
    with serving(PORTS):
        begin_with_small_orders()
        outgrow_the_sample()
        for design in DESIGNS:
            take_an_order_through(*design)
    check_no_read_was_slow()
finally:
    print_slowest()
