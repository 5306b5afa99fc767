#!/usr/bin/env python3
"""Asks for the shortages of an order whose work is scattered, and then of thousands of orders."""
from service import (
    begin_with_small_orders, check_no_read_was_slow, make, ok, open_workshop, outlook_totals, place, print_slowest,
    scatter, serving,
)


def ask_about_scattered_work():
    """2,000 sets lack a chair, and none of the order's 38,000 other assignments is for one."""
    table, chair = "é" * 99 + "t", "é" * 99 + "c"
    (workshop, batches), order = open_workshop(), place(10_000, **{table: 1, chair: 1})
    make(order, table, 2000, workshop, batches)
    scatter(order, table, workshop, 38_000)
    shown = ok("GET", f"/shortages?pieces=2000&order_id={order}")
    assert shown["sets_freed"] == 2000 and shown["outstanding"] == []
    assert outlook_totals(order) == (0, 38_000, 2000 + 8000 * 2)
    ok("PATCH", f"/orders/{order}", {"sets": 0})


def ask_about_many_orders():
    """The first have far fewer sets than the largest question could free, and the rest as many."""
    for orders, sets in [(3000, 5), (2000, 2000)]:
        for _ in range(orders):
            place(sets, bench=1)
        assert ok("GET", "/shortages?pieces=2000")["sets_freed"] == 2000


try:
    with serving():
        begin_with_small_orders()
        ask_about_scattered_work()
        ask_about_many_orders()
    check_no_read_was_slow()
finally:
    print_slowest()
