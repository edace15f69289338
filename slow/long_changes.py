#!/usr/bin/env python3
"""A manager's change that's accepted alone is accepted however long it takes, and so is every write
that waits for it. Each change here is made alone, and then slowed down and made amid 600 writes.

It takes about six minutes. Run it in an empty folder, with PROGRAM and PORT set.
"""
import itertools
import sys
import time
from collections import Counter
from concurrent.futures import ThreadPoolExecutor
from pathlib import Path

sys.path.append(str(Path(__file__).resolve().parent.parent / "test"))
from deep_tree import CHAIN, REQUIRED, build_tree
from harness import Server, call, send, timed

CROWD = 600  # This is more than the 512 requests that a server runs at once.
SLOWED = 40  # These seconds are more than the 30 that a request usually has.
NUMBERS = itertools.count()


def wordy(letter):
    options = [" ".join(f"{letter}{(i + at) % 99}" for at in range(45)) + f" {i}" for i in range(1000)]
    return {"label": "A", "kind": {"type": "choice", "options": options}}


# Together these leave the catalog as it was.
CHANGES = [
    ("PATCH", "/categories/department", {"parent": CHAIN[-1]}, 200),
    ("PUT", f"/categories/level-1/attributes/{REQUIRED[0]}", {"required": True}, 204),
    ("DELETE", f"/categories/level-1/attributes/{REQUIRED[0]}", None, 204),
    ("PATCH", "/categories/department", {"parent": None}, 200),
    ("POST", "/attributes", {"key": "wordy", **wordy("a")}, 201),
    ("PUT", "/attributes/wordy", wordy("b"), 200),
    ("DELETE", "/attributes/wordy", None, 204),
]


def fair_write():
    """Returns the next of the other kinds of write, none of which clashes with anything."""
    n = next(NUMBERS)
    product = {"name": "P", "category": "other"}
    if n % 6 < 2:
        call("POST", "/products", {"sku": f"OLD-{n}", **product}, 201)
    return [
        ("PUT", f"/products/OLD-{n}", dict(product, name="Q"), 200),
        ("DELETE", f"/products/OLD-{n}", None, 204),
        ("PATCH", "/categories/other", {"name": f"Other {n}"}, 200),
        ("POST", "/products", {"sku": f"NEW-{n}", **product}, 201),
        ("POST", "/products", {"sku": f"NEW-{n}", **product}, 201),
        ("POST", "/categories", {"key": f"new-{n}", "name": "C"}, 201),
    ][n % 6]


def send_after(seconds, write):
    time.sleep(seconds)
    method, path, body, status = write
    got, _ = send(method, path, body)
    return "saved" if got == status else f"{method} /{path.split('/')[1]} got {got}"


def seconds_alone(change):
    began = time.monotonic()
    call(*change)
    return time.monotonic() - began


def amid_a_crowd(change, alone):
    """The server runs for 2 ms at a time. The crowd arrives during the change's first quarter."""
    writes = [fair_write() for _ in range(CROWD)]
    with ThreadPoolExecutor(CROWD + 1) as staff:
        own = staff.submit(send_after, 0, change)
        others = [staff.submit(send_after, 1 + i * SLOWED / 4 / CROWD, it) for i, it in enumerate(writes)]
        deadline = time.monotonic() + SLOWED
        while not own.done() and time.monotonic() < deadline:
            time.sleep(0.002)
            server.freeze(0.002 * SLOWED / alone)
    outcome = (own.result(), Counter(other.result() for other in others))
    print(*change[:2], *outcome, flush=True)
    return outcome == ("saved", {"saved": CROWD})


with Server() as server:
    timed("build", lambda: build_tree([f"shelf-{i}" for i in range(9_000)]))
    call("POST", "/categories", {"key": "other", "name": "Other"}, 201)
    call("DELETE", "/categories/level-1/attributes/level-1-0", status=204)  # to make room
    times = [seconds_alone(change) for change in CHANGES]
    assert all([amid_a_crowd(change, alone) for change, alone in zip(CHANGES, times)])
