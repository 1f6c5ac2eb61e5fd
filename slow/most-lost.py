#!/usr/bin/env python3
# Times every route for the costliest stores that owe a million batches. It takes a few minutes,
# and up to 5 GB of disk. Run it in an empty folder, with PORT set, and PROGRAM the built server.
import sys
from pathlib import Path

sys.path.append(str(Path(__file__).resolve().parent.parent / "test"))
from service import MAX_IN_ALL, MAX_LISTED, MAX_OWED, Server, slowest
from service import call, confirm, in_requests, register, report

FIRST = 10**15 - 2 * MAX_IN_ALL  # The longest numbers and ids take the most room.


def read_all(store):
    for page in "", "/ranges", "/backlog", f"/sending-order?limit={MAX_OWED}":
        call("GET", f"/stores/{store}{page}", read=len)
    call("GET", "/visits")


def all_recovered(store):
    """Every batch is listed, and headquarters confirms them all between two reports."""
    register(store, FIRST)
    oldest = FIRST + MAX_IN_ALL - MAX_OWED
    numbers = range(FIRST, oldest + 2 * MAX_OWED)
    for part in in_requests(numbers):
        report(store, part[-1], part, oldest=min(part[0], oldest))

        # These keep their rows too, since they're behind an owed batch.
        if behind := [number for number in part if oldest < number <= oldest + MAX_OWED]:
            confirm(store, behind)

    assert report(store, numbers[-1], later=1)["owed_batches"] == MAX_IN_ALL
    read_all(store)
    for part in in_requests(numbers):
        confirm(store, part)
    assert report(store, numbers[-1] + MAX_OWED, later=2)["owed_batches"] == MAX_OWED


def most_ranges(store):
    """No two owed batches are next to each other."""
    register(store, FIRST)
    last = FIRST + 2 * MAX_IN_ALL - 1
    for oldest in range(FIRST, last, 2 * MAX_OWED):
        report(store, oldest - 1, oldest=oldest)
        for part in in_requests(range(oldest + 1, oldest + 2 * MAX_OWED, 2)):
            confirm(store, part)

    listed = range(oldest, last, 2)[:MAX_LISTED]
    assert report(store, last, listed, link=10_000)["owed_batches"] == MAX_IN_ALL
    read_all(store)
    lowest = list(range(FIRST, last, 2)[:MAX_LISTED])
    assert confirm(store, lowest)["owed_batches"] == MAX_IN_ALL - MAX_LISTED


with Server():
    all_recovered("a" * 64)
    most_ranges("b" * 64)
    assert max(slowest.values()) < 2
