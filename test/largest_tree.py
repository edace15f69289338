#!/usr/bin/env python3
"""Changes a tree that's as large as the quotas allow. None of that may be refused for its size."""
from harness import call, create_all, start, timed

CHAIN = [f"level-{level}" for level in range(1, 19)]
SHELVES = [f"shelf-{i}" for i in range(10_000 - len(CHAIN) - 1)]
REQUIRED = [f"department-{i}" for i in range(99)]  # A product has room for one more.


def add_full_category(key, parent, required=()):
    call("POST", "/categories", {"key": key, "name": "C", "parent": parent}, 201)
    for attribute in [f"{key}-{i}" for i in range(100)]:
        definition = {"key": attribute, "label": "A", "kind": {"type": "yes_no"}}
        call("POST", "/attributes", definition, 201)
        need = {"required": attribute in required}
        call("PUT", f"/categories/{key}/attributes/{attribute}", need, 204)


def build_tree():
    """There's a chain of 18 categories, and beside it a department with a product on each shelf."""
    for parent, key in zip([None, *CHAIN], CHAIN):
        add_full_category(key, parent)
    add_full_category("department", None, REQUIRED)
    create_all("/categories", [{"key": key, "name": "S", "parent": "department"} for key in SHELVES])
    product = {"name": "P", "attributes": {key: True for key in REQUIRED}}
    create_all("/products", [dict(product, sku=key.upper(), category=key) for key in SHELVES])


def change(name, method, path, body=None, status=200):
    return timed(name, lambda: call(method, f"/categories/{path}", body, status))


def change_tree():
    moved = change("move in", "PATCH", "department", {"parent": CHAIN[-1]})
    assert moved["path"] == [*CHAIN, "department"] and len(moved["attributes"]) == 1900
    assert change("rename", "PATCH", "level-1", {"name": "Top"})["name"] == "Top"

    change("detach", "DELETE", "level-1/attributes/level-1-0", status=204)
    change("attach", "PUT", "level-1/attributes/department-0", {}, 204)
    change("require", "PUT", "level-1/attributes/department-0", {"required": True}, 204)

    # The last shelf to be looked at is the only one that would require 101 attributes.
    last = max(SHELVES)
    call("DELETE", f"/products/{last.upper()}", status=204)
    call("PUT", f"/categories/{last}/attributes/level-9-99", {"required": True}, 204)
    refusal = change("too many", "PUT", "level-1/attributes/level-1-1", {"required": True}, 409)
    assert refusal["error"] == "too_many_required"
    call("DELETE", f"/categories/{last}/attributes/level-9-99", status=204)

    # The last product to be looked at is the only one that's in the way.
    values = {key: True for key in [*REQUIRED, "level-9-99"]}
    product = {"sku": last.upper(), "name": "P", "category": last, "attributes": values}
    call("POST", "/products", product, 201)
    refusal = change("refuse", "DELETE", "level-9/attributes/level-9-99", status=409)
    assert refusal["field"] == f"products.{last.upper()}.attributes.level-9-99"

    call("DELETE", f"/products/{last.upper()}", status=204)
    change("delete", "DELETE", last, status=204)
    call("POST", "/categories", {"key": last, "name": "S", "parent": "department"}, 201)
    moved = change("move out", "PATCH", "department", {"parent": None})
    assert moved["path"] == ["department"] and len(moved["attributes"]) == 100


server = start()
try:
    timed("build", build_tree)
    change_tree()
finally:
    server.kill()
    server.wait()
