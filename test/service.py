# Starts the built server and calls it, for the scripts that import this.
import http.client
import json
import os
import random
import socket
import subprocess
import time
from datetime import datetime, timedelta, timezone

PORT = int(os.environ["PORT"])
STAFF, HEADQUARTERS = "token-of-sam-for-tests", "token-of-hq-for-tests"
MAX_OWED, MAX_IN_ALL, MAX_LISTED = 100_000, 1_000_000, 1_000
NOW = datetime.now(timezone.utc)
slowest = {}


class Server:
    """Runs the built server during a `with`, and then prints each route's slowest call."""

    def __enter__(self):
        self.start()
        return self

    def __exit__(self, *_failure):
        self.kill()
        print({route: f"{seconds:.2f}s" for route, seconds in slowest.items()})

    def start(self):
        tokens = {"STAFF_TOKENS": f"sam:{STAFF}", "HEADQUARTERS_TOKENS": f"hq:{HEADQUARTERS}"}
        self.process = subprocess.Popen([os.environ["PROGRAM"]], env={**os.environ, **tokens})
        while self.process.poll() is None:
            try:
                socket.create_connection(("127.0.0.1", PORT)).close()
                return
            except ConnectionRefusedError:
                time.sleep(0.05)
        raise AssertionError("the server didn't start")

    def kill(self):
        self.process.kill()
        self.process.wait()

    def crash_and_restart(self):
        self.kill()
        self.start()


def call(method, path, body=None, token=STAFF, status=200, read=json.loads):
    headers = {"Content-Type": "application/json", "Authorization": f"Bearer {token}"}
    connection = http.client.HTTPConnection("127.0.0.1", PORT, timeout=60)
    began = time.monotonic()
    connection.request(method, path, body and json.dumps(body, indent=2), headers)
    response = connection.getresponse()
    text = response.read()
    connection.close()
    parts = path.split("?")[0].split("/")
    route = method + " " + (parts[1] if method == "PUT" else parts[-1])
    slowest[route] = max(slowest.get(route, 0), time.monotonic() - began)
    allowed = status if isinstance(status, tuple) else (status,)
    assert response.status in allowed, (method, path, response.status, text[:300])
    return read(text)


def register(store, first_number=1):
    settings = {"name": store, "first_number": first_number, "silent_after_seconds": 3600}
    call("PUT", f"/stores/{store}", settings, status=201)


def report(
    store,
    last_number,
    numbers=(),
    link=0,
    size=None,
    status=200,
    oldest=None,
    unconfirmed=None,
    later=0,
    free=10**6,
):
    batches = [
        {
            "number": number,
            "kind": ["payment", "stock", "sales"][number % 3],
            "bytes": size or random.randint(1, 10_000),
            "created_at": (NOW - timedelta(seconds=(last_number - number) // 2)).isoformat(),
        }
        for number in numbers
    ]
    body = {
        "taken_at": (NOW + timedelta(seconds=later)).isoformat(),
        "last_number": last_number,
        "oldest_on_disk": oldest,
        "oldest_unconfirmed": unconfirmed,
        "free_bytes": free,
        "write_bytes_per_second": 6_000,
        "link_bytes_per_second": link,
        "batches": batches,
    }
    return call("POST", f"/stores/{store}/reports", body, status=status)


def confirm(store, numbers, status=200):
    return call("POST", f"/stores/{store}/receipts", {"numbers": numbers}, HEADQUARTERS, status)


def slot(technician, minutes, stay=1):
    """It lasts `stay` minutes, and begins `minutes` from now."""
    arrival, leaving = (NOW + timedelta(minutes=minutes + m) for m in (0, stay))
    return {
        "technician": technician,
        "arrives_at": arrival.isoformat(),
        "leaves_at": leaving.isoformat(),
    }


def book(store, technician, minutes, stay=1, status=201):
    return call("POST", f"/stores/{store}/bookings", slot(technician, minutes, stay), status=status)


def all_pages(path):
    """Returns all of a list of bookings. The path ends in ? or &."""
    bookings, cursor = [], ""
    while cursor is not None:
        page = call("GET", f"{path}limit=1000&from={cursor}")
        bookings, cursor = bookings + page["bookings"], page["next"]
    return bookings


def in_requests(numbers):
    return [list(numbers[at : at + MAX_LISTED]) for at in range(0, len(numbers), MAX_LISTED)]


def check_order(store, numbers):
    order = call("GET", f"/stores/{store}/sending-order?limit={MAX_OWED}")["batches"]
    assert sorted(batch["number"] for batch in order) == list(numbers)
    return order
