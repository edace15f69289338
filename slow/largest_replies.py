#!/usr/bin/env python3
"""A reply of up to 120 MB is given every time, whatever it's made of and whoever else is reading.

It takes about three minutes. Run it in an empty folder, with PROGRAM and PORT set.
"""
import shutil
import sys
from collections import Counter
from concurrent.futures import ThreadPoolExecutor
from pathlib import Path

sys.path.append(str(Path(__file__).resolve().parent.parent / "test"))
from deep_tree import build_chain
from harness import Server, call, send

# Each has a number of levels and an option's text, and makes a reply of 115 to 120 MB.
SHAPES = {
    "the most options": (18, lambda i: f"{i:063}"),
    "options of a middle size": (9, lambda i: f"{i:0129}"),
    "options that JSON makes twice as long": (3, lambda i: f"{i:03}" + '"' * 195),
    "options that aren't ASCII": (6, lambda i: f"{i:03}" + "é" * 96),
}


def build(levels, options):
    """Returns requests for every reply that grows with the options, with the status that's due."""
    key = build_chain(levels, {"type": "choice", "options": options, "multiple": True})
    lowest = f"/categories/{key}"
    values = {f"{key}-{i}": options[:50] for i in range(100)}
    call("POST", "/products", {"sku": "P", "name": "P", "category": key, "attributes": values}, 201)
    reads = [lowest, "/categories?limit=200", "/attributes?limit=200", f"/attributes/{key}-0", "/products/P"]
    return [
        *[("GET", path, None, 200) for path in reads for _ in range(16)],
        ("PATCH", lowest, {"name": "Renamed"}, 200),
        ("POST", "/categories", {"key": "child", "name": "C", "parent": key}, 201),
    ]


def outcome(request):
    method, path, body, status = request
    got, text = send(method, path, body)
    if got != status:
        return f"{method} {path} got {got}"
    assert not path.startswith("/categories/") or 115e6 < len(text) <= 120e6, len(text)
    return "answered"


def check(name, levels, option):
    shutil.rmtree("data", ignore_errors=True)
    with Server():
        requests = build(levels, [option(i) for i in range(1000)])
        with ThreadPoolExecutor(8) as callers:
            outcomes = Counter(callers.map(outcome, requests))
        print(name, dict(outcomes), flush=True)
        return outcomes.keys() == {"answered"}


assert all([check(name, *shape) for name, shape in SHAPES.items()])
