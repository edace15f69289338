#!/usr/bin/env python3
"""Moves a department of 9,970 subcategories while clerks post products.

It takes about a minute. Run it in an empty folder, with PROGRAM and PORT set.
"""
import sys
import time
from concurrent.futures import ThreadPoolExecutor
from pathlib import Path

sys.path.append(str(Path(__file__).resolve().parent.parent / "test"))
from deep_tree import CHAIN, REQUIRED, build_tree
from harness import Server, call, send, timed


def begin_move(staff):
    call("PATCH", "/categories/department", {"parent": CHAIN[-1]})
    move = staff.submit(send, "PATCH", "/categories/department", {"parent": None})
    time.sleep(1)
    return move


def end_move(move):
    """It takes 6 to 16 s by itself, and this makes sure that it's long on any machine."""
    time.sleep(0.5)
    server.freeze(11)
    return move.result()[0]


def post_until_done(move, clerk):
    count = 0
    while not move.done():
        call("POST", "/products", {"sku": f"C{clerk}-{count}", "name": "P", "category": "other"}, 201)
        count += 1
    return count


def move_among_clerks():
    """Returns how many products they posted."""
    with ThreadPoolExecutor(5) as staff:
        move = begin_move(staff)
        clerks = [staff.submit(post_until_done, move, clerk) for clerk in range(4)]
        status = end_move(move)
    assert status == 200, status
    return sum(clerk.result() for clerk in clerks)


def move_against_a_clerk():
    values = {key: True for key in [*REQUIRED, "level-1-0"]}
    product = {"sku": "RIVAL", "name": "P", "category": "shelf-0", "attributes": values}
    with ThreadPoolExecutor(2) as staff:
        move = begin_move(staff)
        post = staff.submit(send, "POST", "/products", product)
        statuses = (end_move(move), post.result()[0])
    assert statuses in [(200, 400), (409, 201)], statuses


with Server() as server:
    timed("build", lambda: build_tree([f"shelf-{i}" for i in range(9_970)]))
    call("POST", "/categories", {"key": "other", "name": "Other"}, 201)
    posted = timed("move among clerks", move_among_clerks)

    server.restart()
    department = call("GET", "/categories/department")
    assert department["parent"] is None and len(department["attributes"]) == 100
    assert call("GET", "/search?category=other")["total"] == posted >= 4

    timed("move against a clerk", move_against_a_clerk)
