#!/usr/bin/env python3
# Staff ask for the visit list when 3,000 stores each owe 50 hours of batches. It takes about ten
# minutes, and several GB of memory and of disk. Run it as slow/most-lost.py says.
import socket
import sys
import time
from concurrent.futures import ThreadPoolExecutor
from datetime import timedelta
from http.client import HTTPConnection
from pathlib import Path

sys.path.append(str(Path(__file__).resolve().parent.parent / "test"))
from service import NOW, PORT, STAFF, Server, call, confirm, in_requests, register

CHAIN_SIZE, OWED = 3_000, 9_000


def part_of_report(numbers):
    return {
        "taken_at": NOW.isoformat(),
        "last_number": OWED,
        "free_bytes": 1_000_000,
        "write_bytes_per_second": 250,
        "link_bytes_per_second": 450,
        "batches": [
            {
                "number": n,
                "kind": ["payment", "stock", "sales"][n % 3],
                "bytes": 1 + n * 7919 % 10_000,
                "created_at": (NOW - timedelta(seconds=(OWED - n) * 20)).isoformat(),
            }
            for n in numbers
        ],
    }


PARTS = [part_of_report(numbers) for numbers in in_requests(range(1, OWED + 1))]


def add_store(index):
    register(f"store-{index}")
    for part in PARTS:
        call("POST", f"/stores/store-{index}/reports", part)


def seconds_for_list(delay=0, path="/visits", patience=120):
    """Returns None if the caller hung up first."""
    time.sleep(delay)
    began = time.monotonic()
    connection = HTTPConnection("127.0.0.1", PORT, timeout=patience)
    connection.request("GET", path, headers={"Authorization": f"Bearer {STAFF}"})
    try:
        reply = connection.getresponse()
        assert (reply.status, reply.read().count(b'"needed_by"')) == (200, CHAIN_SIZE), reply.status
        return time.monotonic() - began
    except socket.timeout:
        return None
    finally:
        connection.close()


def check_crowd(name, callers):
    """Every caller who waits gets the list, while reports and receipts are taken."""
    with ThreadPoolExecutor(len(callers)) as pool:
        asked = [pool.submit(seconds_for_list, **caller) for caller in callers]
        while not all(each.done() for each in asked):
            began = time.monotonic()
            call("POST", "/stores/store-0/reports", PARTS[0])
            confirm("store-0", [next(unconfirmed)])
            assert time.monotonic() - began < 3
            time.sleep(1)

    waits = [each.result() for each, caller in zip(asked, callers) if "patience" not in caller]
    print(f"{name}: up to {max(waits):.1f}s", flush=True)
    return max(waits)


unconfirmed = iter(range(1, OWED))
with Server() as server:
    with ThreadPoolExecutor(8) as pool:
        list(pool.map(add_store, range(CHAIN_SIZE)))

    lone = check_crowd("a lone caller", [{}])
    quitters = [{"delay": 3 * i, "patience": lone * 0.75} for i in range(8)]
    for name, callers in [
        ("ten at once", [{}] * 10),
        ("one every 5 seconds", [{"delay": 5 * i} for i in range(24)]),
        ("behind some who hang up", [*quitters, {"delay": 10, "path": "/visits?unattended=true"}]),
    ]:
        assert check_crowd(name, callers) < 3 * lone

    # A list that's still being made doesn't hold up a shutdown.
    assert seconds_for_list(patience=1) is None
    server.process.terminate()
    assert server.process.wait(timeout=12) == 0
