#!/usr/bin/env python3
"""Corrects, releases, pays for and cancels the finished part of the largest assignment, while its
late pieces are locked. If a correction waited for late work, it could hold up a release, and that
another workshop's pay."""
import os
import subprocess
from contextlib import contextmanager

from service import accept_all, give_out, ok, open_workshop, piece_ids, place, print_slowest, serving


@contextmanager
def recording_late_work():
    """Holds the pieces that aren't accepted, as a request that's stuck would. Any that waits times out."""
    command = ["psql", "-XqAt", "-v", "ON_ERROR_STOP=1", os.environ["DATABASE_URL"]]
    with subprocess.Popen(command, stdin=subprocess.PIPE, stdout=subprocess.PIPE, text=True) as psql:
        late = "select from piece where status <> 'accepted' for no key update"
        print(f"begin; select count(*) from ({late}) late;", file=psql.stdin, flush=True)
        assert int(psql.stdout.readline()) > 0
        yield


def go_on_beside_late_work():
    (workshop, batches), order = open_workshop(), place(20_000, stool=1)
    [given] = give_out(order, "stool", [workshop], **batches)
    accept_all(piece_ids(f"order_id={order}")[:1000], batches)

    with recording_late_work():
        ok("PATCH", f"/assignments/{given['id']}", {"rate": 7})
        assert len(ok("POST", f"/orders/{order}/releases", {})["sets"]) == 1000
        statement = ok("POST", f"/workshops/{workshop}/statements")
        assert statement["total"] == 7000
        ok("POST", f"/statements/{statement['id']}/cancellation")


try:
    with serving():
        go_on_beside_late_work()
finally:
    print_slowest()
