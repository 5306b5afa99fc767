#!/usr/bin/env python3
"""Takes the largest order from assignment to payment, on two copies of the built server that share
a database. Both are asked at once to release the sets and to prepare each statement, while another
workshop's rework goes on, and then to pay, reverse and cancel it, and to write off the same spares.
It also asks for the order's outlook along the way, and for the shortages of scattered work and of
thousands of orders.

To try another design, pass a number of sets and then each part's count, as in `20000 1`."""
import sys
import threading
from concurrent.futures import ThreadPoolExecutor
from contextlib import contextmanager

from service import (
    PORTS, RATE, accept_all, add_workshop, call, deliver, freeze_sample, give_out, listed, make, ok, open_workshop,
    piece_ids, place, print_slowest, scatter, serving, slowest,
)

DESIGNS = [[int(arg) for arg in sys.argv[1:]]] if sys.argv[1:] else [[2857, 1, 6], [10_000, 1, 1]]


def race(path, body, status=201):
    """Posts to both copies at once, and returns the reply of the one that has to win."""
    with ThreadPoolExecutor() as pool:
        replies = sorted(pool.map(lambda port: call("POST", path, body, port), PORTS), key=lambda r: r[0])
    assert [reply[0] for reply in replies] == [status, 409], (path, str(replies)[-500:])
    return replies[0][1]


@contextmanager
def beside_late_work(order, kind, batches):
    """Another workshop keeps handing in an extra piece of this order, and having it sent back."""
    late = add_workshop()
    [given] = give_out(order, kind, [late], rate=1, due_on="2027-01-01", quantity=1, is_extra=True)
    ids = piece_ids(f"workshop_id={late}")
    done = threading.Event()

    def rework():
        while not done.wait(0.05):
            deliver(ids, batches, accept=False)

    with ThreadPoolExecutor() as pool:
        reworking = pool.submit(rework)
        try:
            yield
        finally:
            done.set()
        reworking.result()
    ok("POST", f"/assignments/{given['id']}/withdrawal", {})


def write_off_spares(order, kind, workshop, batches):
    """It's the largest write-off, with the longest reason."""
    [given] = give_out(order, kind, [workshop], quantity=1000, is_extra=True)
    ids = piece_ids(f"assignment_id={given['id']}")
    accept_all(ids, batches)
    reason = "🪑" * 300
    assert race("/write-offs", {"piece_ids": ids[::-1], "reason": reason}) == {"piece_ids": ids}
    shown = listed(f"/pieces?limit=1000&assignment_id={given['id']}")
    assert [piece["write_off_reason"] for piece in shown] == [reason] * 1000


def outlook(path):
    """Returns the sets that are expected, and how many pieces are undecided and to give out."""
    shown = ok("GET", f"{path}/outlook")
    return shown["sets_expected"], *(sum(line["count"] for line in shown[name]) for name in ["undecided", "to_give_out"])


def run(ordered, *per_set):
    workshop, batches = open_workshop()
    kinds = [f"part {at}" for at in range(len(per_set))]
    order = place(ordered, **dict(zip(kinds, per_set)))
    path = f"/orders/{order}"
    assert outlook(path) == (0, 0, ordered * sum(per_set))

    # The last part's work names its batches, and the rest is undecided.
    for kind in kinds:
        give_out(order, kind, [workshop], **(batches if kind == kinds[-1] else {}))
    undecided = ordered * sum(per_set[:-1])
    assert outlook(path) == (0 if undecided else ordered, undecided, undecided)

    ids = piece_ids(f"order_id={order}")
    assert len(ids) == ordered * sum(per_set)
    assert ok("GET", "/shortages?pieces=2000")["sets_freed"] == min(ordered, 2000 // sum(per_set))

    deliver(ids[:1000], batches, accept=False)
    accept_all(ids, batches)
    assert ok("GET", "/shortages")["ready"] == [{"order_id": order, "sets": ordered}]
    assert outlook(path) == (ordered, 0, 0)

    with beside_late_work(order, kinds[0], batches):
        sets = race(f"{path}/releases", {})["sets"]
        statement = race(f"/workshops/{workshop}/statements", None)

    assert len(sets) == ordered and sorted(id for one in sets for id in one["piece_ids"]) == ids
    assert listed(f"{path}/sets?limit=1000") == sets

    assert statement["total"] == len(ids) * RATE
    assert ok("GET", f"/statements/{statement['id']}") == statement
    race(f"/statements/{statement['id']}/payment", {"reference": "BRI 1"})
    race(f"/statements/{statement['id']}/reversal", {"reference": "BRI 1", "reason": "🪑" * 300}, 200)
    assert statement.items() < race(f"/statements/{statement['id']}/cancellation", None, 200).items()
    assert ok("GET", f"/workshops/{workshop}/earnings")["total"] == statement["total"]

    write_off_spares(order, kinds[-1], workshop, batches)

    # Those don't count toward the order's limit.
    [extra] = give_out(order, kinds[-1], [workshop], quantity=20_000, is_extra=True)
    withdrawn = ok("POST", f"/assignments/{extra['id']}/withdrawal", {})
    assert len(withdrawn["piece_ids"]) == 20_000


def begin_with_small_orders():
    """Postgres plans by its last sample of a table, so a large order can find it expecting small ones."""
    workshop, batches = open_workshop()
    for _ in range(9):
        order = place(1, table=1, chair=6)
        make(order, "table", 1, workshop, batches)
        make(order, "chair", 6, workshop, batches)
        ok("POST", f"/orders/{order}/releases", {})
    freeze_sample()


def ask_about_scattered_work():
    """2,000 sets lack a chair, and none of the order's 38,000 other assignments is for one."""
    table, chair = "é" * 99 + "t", "é" * 99 + "c"
    (workshop, batches), order = open_workshop(), place(10_000, **{table: 1, chair: 1})
    make(order, table, 2000, workshop, batches)
    scatter(order, table, workshop, 38_000)
    shown = ok("GET", f"/shortages?pieces=2000&order_id={order}")
    assert shown["sets_freed"] == 2000 and shown["outstanding"] == []
    assert outlook(f"/orders/{order}") == (0, 38_000, 2000 + 8000 * 2)
    ok("PATCH", f"/orders/{order}", {"sets": 0})


def ask_about_many_orders():
    """The first have far fewer sets than the largest question could free, and the rest as many."""
    for orders, sets in [(3000, 5), (2000, 2000)]:
        for _ in range(orders):
            place(sets, bench=1)
        assert ok("GET", "/shortages?pieces=2000")["sets_freed"] == 2000


try:
    with serving(PORTS):
        begin_with_small_orders()
        ask_about_scattered_work()
        for design in DESIGNS:
            run(*design)
        ask_about_many_orders()
    slow_reads = [route for route, seconds in slowest.items() if route.startswith("GET") and seconds > 5]
    assert not slow_reads, slow_reads
finally:
    print_slowest()
