#!/usr/bin/env python3
"""Asks for the shortages and the outlook of the largest design with the longest names, and with all
the stock that an order can have."""
from service import accept_all, give_out, ok, open_workshop, piece_ids, place, print_slowest, serving, sql

KINDS = ["🪑" * 99 + chr(0x1F600 + at) for at in range(20)]


def stock_in_40_pairs():
    order = place(1000, **{kind: 1 for kind in KINDS})
    for _ in range(40):
        workshop, batches = open_workshop()
        give_out(order, KINDS[0], [workshop], quantity=1000, is_extra=True)
        accept_all(piece_ids(f"workshop_id={workshop}"), batches)
    return order


def stock_in_40_000_pairs():
    """That would take 80,000 requests, so each piece's delivery and verdict are written directly."""
    order, (workshop, batches) = place(1000, **{kind: 1 for kind in KINDS}), open_workshop()
    for _ in range(2):
        give_out(order, KINDS[0], [workshop], quantity=20_000, is_extra=True)
    sql(f"""
        create temporary table own as select id, {order} * 1000000 + id as number from piece where order_id = {order};
        insert into batch (id, kind, code, code_key) select number, 'timber', number, number from own;
        insert into delivery (id, workshop_id, timber_batch_id, finish_batch_id, inspected_at, inspector_id)
          select number, {workshop}, number, {batches['finish_batch_id']}, now(), 1 from own;
        insert into delivery_line (delivery_id, piece_id, verdict) select number, id, 'accepted' from own;
        update piece set status = 'delivered', timber_batch_id = number, finish_batch_id = {batches['finish_batch_id']}
          from own where piece.id = own.id;
        update piece set status = 'accepted' where order_id = {order}""")
    return order


def check_shortages(order):
    for query, sets, pieces in [("", 1, 19), ("&pieces=2000", 105, 1995)]:
        shown = ok("GET", f"/shortages?order_id={order}{query}")
        assert (shown["sets_freed"], shown["pieces_missing"]) == (sets, pieces)
        assert [one["missing"] for one in shown["sets"]] == sets * [[{"kind": kind, "count": 1} for kind in KINDS[1:]]]


def check_outlook(order, pairs):
    """Every set lacks as much as another, so the lowest pairs are completed."""
    shown = ok("GET", f"/orders/{order}/outlook")
    held = [{name: line[name] for name in ["timber_batch_id", "finish_batch_id"]} for line in shown["pieces"]]
    timbers = [pair["timber_batch_id"] for pair in held]
    assert len(held) == pairs and timbers == sorted(set(timbers))
    each = 40_000 // pairs
    assert shown == {
        "pieces": [{**pair, "kind": KINDS[0], "in_stock": each, "coming": 0} for pair in held],
        "undecided": [],
        "sets_expected": 0,
        "to_give_out": [{**pair, "kind": kind, "count": each} for pair in held[: 1000 // each] for kind in KINDS[1:]],
    }


try:
    with serving():
        for stock, pairs in [(stock_in_40_pairs, 40), (stock_in_40_000_pairs, 40_000)]:
            order = stock()
            check_shortages(order)
            check_outlook(order, pairs)
finally:
    print_slowest()
