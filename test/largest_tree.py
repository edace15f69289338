#!/usr/bin/env python3
"""Changes a tree that's as large as the quotas allow. None of that may be refused for its size."""
import time
from concurrent.futures import ThreadPoolExecutor

from deep_tree import CHAIN, REQUIRED, build_tree
from harness import Server, call, timed

SHELVES = [f"shelf-{i}" for i in range(10_000 - len(CHAIN) - 1)]


def change(name, method, path, body=None, status=200):
    return timed(name, lambda: call(method, f"/categories/{path}", body, status))


def change_tree():
    moved = change("move in", "PATCH", "department", {"parent": CHAIN[-1]})
    assert moved["path"] == [*CHAIN, "department"] and len(moved["attributes"]) == 1900
    assert change("rename", "PATCH", "level-1", {"name": "Top"})["name"] == "Top"

    change("detach", "DELETE", "level-1/attributes/level-1-0", status=204)
    change("attach", "PUT", "level-1/attributes/department-0", {}, 204)
    change("require", "PUT", "level-1/attributes/department-0", {"required": True}, 204)

    # The last shelf to be looked at is the only one that would require 101 attributes.
    last = max(SHELVES)
    call("DELETE", f"/products/{last.upper()}", status=204)
    call("PUT", f"/categories/{last}/attributes/level-9-99", {"required": True}, 204)
    refusal = change("too many", "PUT", "level-1/attributes/level-1-1", {"required": True}, 409)
    assert refusal["error"] == "too_many_required"
    call("DELETE", f"/categories/{last}/attributes/level-9-99", status=204)

    # The last product to be looked at is the only one that's in the way.
    values = {key: True for key in [*REQUIRED, "level-9-99"]}
    product = {"sku": last.upper(), "name": "P", "category": last, "attributes": values}
    call("POST", "/products", product, 201)
    refusal = change("refuse", "DELETE", "level-9/attributes/level-9-99", status=409)
    assert refusal["field"] == f"products.{last.upper()}.attributes.level-9-99"

    call("DELETE", f"/products/{last.upper()}", status=204)
    change("delete", "DELETE", last, status=204)
    call("POST", "/categories", {"key": last, "name": "S", "parent": "department"}, 201)


def move_while_a_clerk_waits():
    product = {"sku": "LATE", "name": "P", "category": "level-1", "attributes": {REQUIRED[0]: True}}
    with ThreadPoolExecutor() as staff:
        move = staff.submit(change, "move out", "PATCH", "department", {"parent": None})
        time.sleep(0.5)
        post = staff.submit(call, "POST", "/products", product, 201)
        time.sleep(0.5)
        server.freeze(11)
    assert move.result()["path"] == ["department"] and len(move.result()["attributes"]) == 100
    assert post.result() == product


with Server() as server:
    timed("build", lambda: build_tree(SHELVES))
    change_tree()
    move_while_a_clerk_waits()
