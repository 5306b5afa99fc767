#!/usr/bin/env python3
"""Prepares and cancels a statement of 20,000 assignments, and corrects one of them before and after."""
from service import RATE, accept_all, listed, ok, open_workshop, place, print_slowest, scatter, serving


def pay_for_scattered_work():
    """Each piece has an assignment and a rate of its own."""
    (workshop, batches), order = open_workshop(), place(20_000, stool=1)
    scatter(order, "stool", workshop, 20_000)
    pieces = listed(f"/pieces?order_id={order}")
    accept_all([piece["id"] for piece in pieces], batches)

    first = f"/assignments/{pieces[0]['assignment_id']}"
    assert ok("PATCH", first, {"rate": RATE})["first_rate"] == 1
    rates = [RATE, *range(2, 20_001)]
    assert ok("GET", f"/workshops/{workshop}/earnings")["total"] == sum(rates)
    statement = ok("POST", f"/workshops/{workshop}/statements")
    assert [line["rate"] for line in statement["lines"]] == rates and statement["total"] == sum(rates)

    ok("PATCH", first, {"rate": 1})
    assert ok("GET", f"/statements/{statement['id']}") == statement
    assert statement.items() < ok("POST", f"/statements/{statement['id']}/cancellation").items()
    assert ok("GET", f"/workshops/{workshop}/earnings")["total"] == sum(range(1, 20_001))


try:
    with serving():
        pay_for_scattered_work()
finally:
    print_slowest()
