#!/usr/bin/env python3
# Runs the largest requests and backlogs through the built server, and kills it on the way.
import os
import random
import time
from concurrent.futures import ThreadPoolExecutor
from datetime import datetime, timedelta

from service import MAX_IN_ALL, MAX_LISTED, MAX_OWED, NOW, Server, slot, slowest
from service import all_pages, book, call, check_order, confirm, in_requests, register, report

CHAIN_SIZE = int(os.environ.get("CHAIN_SIZE", 1_500))  # enough for the list to take over 250 ms
CROWD = 600  # more than the 512 requests that the server runs at once


def seconds(text):
    return int(datetime.fromisoformat(text.replace("Z", "+00:00")).timestamp())


def can_meet(limits, now, speed):
    """Whether some order has each (time, bytes) arrive by its time."""
    sent = 0
    for limit, size in sorted(limits):
        sent += size
        if sent > speed * (limit - now):
            return False
    return True


def check_none_given_up_for_nothing(store, speed):
    """Tries to fit in the smallest batches that are lost or late, and some others."""
    reply = call("GET", f"/stores/{store}/sending-order?limit={MAX_OWED}")
    now, link_back = seconds(reply["as_of"]), int(NOW.timestamp())
    limits, lost, late = {}, [], []
    for batch in reply["batches"]:
        number, size, loss = batch["number"], batch["bytes"], seconds(batch["overwritten_at"])
        deadline = seconds(batch["deadline"])
        due = min(loss, link_back + 3600 if deadline < link_back else deadline)
        if batch["will_be_overwritten"]:
            lost.append((size, number, loss))
        elif seconds(batch["arrives_at"]) > due:
            late.append((size, number, due))
            limits[number] = (loss, size)
        else:
            limits[number] = (due, size)

    assert can_meet(limits.values(), now, speed)
    for given_up in lost, late:
        for size, number, limit in sorted(given_up)[:10] + random.sample(given_up, 10):
            assert not can_meet({**limits, number: (limit, size)}.values(), now, speed), number


def seconds_to_order(store):
    began = time.monotonic()
    call("GET", f"/stores/{store}/sending-order")
    return time.monotonic() - began


def fullest_store():
    """Every batch is listed, at the highest numbers, behind a link that can't save them all."""
    numbers = range(10**15 - MAX_OWED + 1, 10**15 + 1)
    register("full", numbers[0])
    for part in in_requests(numbers):
        report("full", numbers[-1], part, link=10_000)
    order = check_order("full", numbers)
    assert {batch["will_be_overwritten"] for batch in order} == {True, False}
    assert call("GET", "/stores/full/backlog")["visit"]["is_urgent"]
    check_none_given_up_for_nothing("full", speed=4_000)
    assert min(seconds_to_order("full") for _ in range(5)) < 1.5
    return numbers


def most_ranges():
    """Every second batch is missing, and they're confirmed from the highest down."""
    register("holes")
    assert confirm("holes", [MAX_OWED + 1])["owed_batches"] == MAX_OWED
    assert report("holes", MAX_OWED + 2, status=409)["error"] == "too_many_owed"
    for part in in_requests(range(MAX_OWED - 1, 0, -2)):
        confirm("holes", part)
    for part in in_requests(range(MAX_OWED + 3, 2 * MAX_OWED + 2, 2)):
        confirm("holes", part)
    assert report("holes", 2 * MAX_OWED + 1)["owed_batches"] == MAX_OWED


def check_most_ranges():
    ranges = call("GET", "/stores/holes/ranges")
    evens = range(2, 2 * MAX_OWED + 1, 2)
    assert ranges["missing"] == [{"first": n, "last": n} for n in evens]
    assert ranges["received"] == [{"first": n, "last": n} for n in range(1, 2 * MAX_OWED + 2, 2)]
    check_order("holes", evens)


def stuck_batch():
    """Batch 1 is never confirmed. The room behind it counts, but only so many rows are kept."""
    register("stuck")
    for part in in_requests(range(1, MAX_OWED + 2 * MAX_LISTED + 1)):
        report("stuck", part[-1], part, size=6_000)
        confirm("stuck", [number for number in part if number != 1])
    last = part[-1] + MAX_OWED - 1
    assert report("stuck", last)["owed_batches"] == MAX_OWED
    order = check_order("stuck", [1, *range(part[-1] + 1, last + 1)])
    losses = {batch["number"]: seconds(batch["overwritten_at"]) for batch in order}
    assert losses[last] - losses[1] == 1 + MAX_OWED  # Each batch takes a second to write over.


def unheard_receipts():
    """Every receipt overtakes its batch's listing, and the store has heard of none."""
    register("unheard")
    last = MAX_OWED + MAX_LISTED + 1

    def room_ahead():
        """In batches, which each take a second to write over."""
        [batch] = check_order("unheard", [last])
        return seconds(batch["overwritten_at"]) - int(NOW.timestamp())

    for part in in_requests(range(1, last)):
        confirm("unheard", part)
        report("unheard", part[-1], part, size=6_000, unconfirmed=1, free=0)
    report("unheard", last, unconfirmed=1, free=0)
    assert room_ahead() == MAX_OWED

    # A delayed report takes away only what has left the disk, and a new one frees the rest.
    report("unheard", last, oldest=11, later=-1)
    assert room_ahead() == MAX_OWED - 10
    report("unheard", last, unconfirmed=last, free=0)
    assert room_ahead() == 0
    confirm("unheard", [last])
    report("unheard", last, unconfirmed=last + 1, link=10_000)


def most_lost():
    """Ten outages each lose all that a disk may hold."""
    register("lost")
    assert report("lost", 250_000, oldest=249_001, status=409)["error"] == "too_many_owed"
    for later, last in enumerate(range(MAX_OWED, MAX_IN_ALL + 1, MAX_OWED)):
        assert report("lost", last, oldest=last + 1, later=later)["owed_batches"] == last
    assert report("lost", MAX_IN_ALL + 1, later=10, status=409)["error"] == "too_many_owed"
    assert confirm("lost", [MAX_IN_ALL + 2], status=409)["error"] == "too_many_owed"
    assert confirm("lost", [MAX_IN_ALL + 1])["owed_batches"] == MAX_IN_ALL


def check_most_lost():
    backlog = call("GET", "/stores/lost/backlog")
    assert backlog["overwritten"] == [{"first": 1, "last": MAX_IN_ALL}]
    assert backlog["owed_batches"] == MAX_IN_ALL
    check_order("lost", [])


def whole_chain():
    """Each store of a chain has a thousand batches waiting."""
    for index in range(CHAIN_SIZE):
        register(f"store-{index}")
        report(f"store-{index}", MAX_LISTED, range(1, MAX_LISTED + 1), link=6_000 + index % 2)
    assert len(call("GET", "/visits")["visits"]) == CHAIN_SIZE + 4


def longest_wait():
    until = (NOW + timedelta(days=30)).strftime("%Y-%m-%dT%H:%M:%SZ")
    cost = call("GET", f"/stores/holes/cost?until={until}")
    assert cost["late"]["unlisted"] == cost["overwritten"]["unlisted"] == MAX_OWED


def most_bookings():
    """One technician has every store of the chain, so each page projects a thousand backlogs."""
    with ThreadPoolExecutor(16) as pool:
        diary = list(pool.map(lambda at: book(f"store-{at}", "ann", 60 + at), range(CHAIN_SIZE)))
    last = f"/bookings/{diary[-1]['id']}"
    assert call("PUT", last, slot("ann", 60), status=409)["error"] == "technician_busy"
    diary.insert(0, call("PUT", last, slot("ann", 59)))
    return [{**booking, "is_needed": True} for booking in diary[:-1]]


def crowd_of_staff():
    """A crowd asks for the list at once, while stores report and headquarters confirms."""

    def count_visits():
        return call("GET", "/visits", read=lambda text: text.count(b'"needed_by"'))

    def trade(store):
        for number in range(MAX_LISTED + 1, MAX_OWED):
            assert report(store, number, [number])["owed_batches"] == MAX_LISTED + 1
            assert confirm(store, [number])["owed_batches"] == MAX_LISTED
            check_order(store, range(1, MAX_LISTED + 1))
            if all(asked.done() for asked in lists):
                return

    with ThreadPoolExecutor(CROWD + 4) as pool:
        lists = [pool.submit(count_visits) for _ in range(CROWD)]
        stores = [pool.submit(trade, f"store-{index}") for index in range(4)]

        # A list that's shared with others still has what was acknowledged before it was asked for.
        for number in range(1, 4):
            confirm("store-4", [number])
            listed = {each["store"]: each for each in call("GET", "/visits")["visits"]}
            assert listed["store-4"]["owed_batches"] == MAX_LISTED - number

        assert {asked.result() for asked in lists} == {CHAIN_SIZE + 4}
        for store in stores:
            store.result()

    assert max(slowest["POST reports"], slowest["POST receipts"]) < 10


random.seed(1)
with Server() as server:
    full_numbers = fullest_store()
    most_ranges()
    stuck_batch()
    unheard_receipts()
    most_lost()
    whole_chain()
    longest_wait()
    diary = most_bookings()
    crowd_of_staff()

    server.crash_and_restart()
    check_order("full", full_numbers)
    check_most_ranges()
    check_most_lost()
    assert all_pages("/bookings?") == diary
    assert all_pages("/bookings?technician=ann&") == diary

    # The new reading that follows the receipts clears all of the store's rows in one change.
    for part in in_requests(full_numbers):
        confirm("full", part)
    assert report("full", full_numbers[-1], link=10_001)["owed_batches"] == 0
    assert call("GET", "/stores/full/backlog")["visit"] is None
