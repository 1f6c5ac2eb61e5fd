#!/usr/bin/env python3
# Staff read a long visit list slowly, from a server whose memory can't hold a copy for each.
import os
import random
import re
import socket
import time
from collections import Counter
from concurrent.futures import ThreadPoolExecutor
from http.client import HTTPConnection

from service import MAX_LISTED, PORT, STAFF, Server, book, call, confirm, register, report

CHAIN_SIZE, BOOKED, CROWD = 3_000, 1_000, 600
FULL, UNATTENDED = "/visits", "/visits?unattended=true"


def for_each(indexes, write):
    """Writes that come together share their wait for the disk."""
    with ThreadPoolExecutor(16) as pool:
        list(pool.map(write, indexes))


def add_store(index):
    register(f"store-{index}", first_number=3)
    report(f"store-{index}", 3, [3], free=10**9)  # a payment


def ask(path=FULL):
    """Returns once the reply has begun. Little of it fits in the connection until it's read."""
    connection = HTTPConnection("127.0.0.1", PORT)
    connection.sock = socket.socket()
    connection.sock.setsockopt(socket.SOL_SOCKET, socket.SO_RCVBUF, 65_536)
    connection.sock.settimeout(60)
    connection.sock.connect(("127.0.0.1", PORT))
    headers = {"Authorization": f"Bearer {STAFF}", "Connection": "close"}
    connection.request("GET", path, headers=headers)
    return connection.getresponse()


def outcome(reply):
    return reply.status, reply.read().count(b'"needed_by"')


def read_after(seconds, path=FULL):
    reply = ask(path)
    time.sleep(seconds)
    return outcome(reply)


def check_writes_get_in(store):
    numbers = list(range(4, MAX_LISTED + 4))
    for write in lambda: report(store, numbers[-1], numbers), lambda: confirm(store, numbers):
        began = time.monotonic()
        write()
        assert time.monotonic() - began < 1.5


def all_at_once():
    with ThreadPoolExecutor(CROWD) as pool:
        lists = pool.map(read_after, [4] * CROWD)
        time.sleep(1)
        check_writes_get_in("store-0")
        assert set(lists) == {(200, CHAIN_SIZE)}


def half_for_each_list():
    # These come before the disks are full, in 46 hours.
    booked = range(CHAIN_SIZE - BOOKED, CHAIN_SIZE)
    for_each(booked, lambda index: book(f"store-{index}", f"technician-{index}", minutes=60))

    with ThreadPoolExecutor(CROWD) as pool:
        lists = pool.map(read_after, [4] * CROWD, [FULL, UNATTENDED] * (CROWD // 2))
        time.sleep(2)
        began = time.monotonic()
        booking = book("store-3", "ann", minutes=60)
        assert time.monotonic() - began < 1.5
        assert booking in [visit["booking"] for visit in call("GET", FULL)["visits"]]
        assert outcome(ask(UNATTENDED)) == (200, CHAIN_SIZE - BOOKED - 1)
        check_writes_get_in("store-4")
        assert list(lists) == [(200, CHAIN_SIZE), (200, CHAIN_SIZE - BOOKED)] * (CROWD // 2)


def one_after_another():
    """The list changes between callers, so no two share it. They read in a drawn order."""
    replies = []
    for last_number in range(4, CROWD + 4):
        replies.append((report("store-1", last_number)["owed_batches"], ask()))
        if random.random() < 0.1:
            ask().close()  # This one gives up.

    statuses = Counter(reply.status for _, reply in replies)
    assert statuses == {200: CROWD}, statuses
    check_writes_get_in("store-2")
    random.shuffle(replies)
    for owed, reply in replies:
        text = reply.read()
        assert text.count(b'"needed_by"') == CHAIN_SIZE
        assert int(re.search(rb'"store":"store-1".*?"owed_batches":(\d+)', text)[1]) == owed


random.seed(1)
os.environ["STET_MEMORY"] = "1G"
with Server():
    for_each(range(CHAIN_SIZE), add_store)

    # Reading a list has no time limit, so this outlasts the default one on other routes.
    with ThreadPoolExecutor(1) as pool:
        slowest_reader = pool.submit(read_after, 33)
        all_at_once()
        half_for_each_list()
        one_after_another()
        assert slowest_reader.result() == (200, CHAIN_SIZE)
