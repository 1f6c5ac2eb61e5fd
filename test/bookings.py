#!/usr/bin/env python3
# Races for bookings on all of the built server's cores, fills a store's history, hands over a long
# diary, and kills it.
from concurrent.futures import ThreadPoolExecutor

from service import Server, all_pages, book, call, register, slot, slowest


def race_to_book():
    """Fifty want one technician, and then fifty want one store."""
    for index in range(51):
        register(f"race-{index}")

    def try_to_book(store, technician):
        return call("POST", f"/stores/{store}/bookings", slot(technician, 30), status=(201, 409))

    won = []
    with ThreadPoolExecutor(50) as pool:
        for stores, technicians in (
            ([f"race-{index}" for index in range(50)], ["cy"] * 50),
            (["race-50"] * 50, [f"other-{index}" for index in range(50)]),
        ):
            [winner] = [each for each in pool.map(try_to_book, stores, technicians) if "id" in each]
            won.append({**winner, "is_needed": False})
    return won


def long_history():
    """It's over a page long, and each note is as large as one can be in JSON."""
    register("leeds")
    history = []
    for _ in range(1_001):
        booking = book("leeds", "bob", minutes=60)["id"]
        ending = {"outcome": "not_fixed", "note": "\1" * 500}
        history.insert(0, call("POST", f"/bookings/{booking}/end", ending))
    return history


def long_handover():
    """Ann has a thousand bookings of ten minutes, one after another, and Bob has none."""

    def book_ann(index):
        register(f"round-{index}")
        return book(f"round-{index}", "ann", minutes=60 + 10 * index, stay=10)

    with ThreadPoolExecutor(16) as pool:
        diary = [{**each, "technician": "bob"} for each in pool.map(book_ann, range(1_000))]
    assert call("POST", "/handovers", {"from": "ann", "to": "bob"}) == {"bookings": diary}
    assert slowest["POST handovers"] < 1
    return [{**each, "is_needed": False} for each in diary]


with Server() as server:
    history = long_history()
    winners = race_to_book()
    handed_over = long_handover()

    server.crash_and_restart()
    assert all_pages("/bookings?") == winners + handed_over
    assert all_pages("/stores/leeds/bookings?") == history
