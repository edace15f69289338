#!/usr/bin/env python3
"""Checks that a search is answered however long it takes, and even if it ends just at a CPU limit.

It takes about seven minutes. Run it in an empty folder, with PROGRAM and PORT set.
"""
import string
import sys
import time
from pathlib import Path

sys.path.append(str(Path(__file__).resolve().parent.parent / "test"))
from harness import Server, call, create_all

LETTERS = string.ascii_lowercase + string.digits
NAME = " ".join(letter * 2 for letter in LETTERS)
WORDS = [*LETTERS, *NAME.split()]  # Each of these finds every product, and so adds to the time.


def search_for_about(seconds):
    """Adds a word after a search that was quicker than that, and drops one after a slower one."""
    count = 1
    for _ in range(150):
        began = time.monotonic()
        call("GET", "/search?q=" + "+".join(WORDS[:count]))
        count = max(1, count + (1 if time.monotonic() - began < seconds else -1))


with Server():
    call("POST", "/categories", {"key": "all", "name": "All"}, 201)
    product = {"name": NAME, "category": "all"}
    create_all("/products", [dict(product, sku=f"P{i}") for i in range(150_000)])
    for seconds in [0.25, 2]:
        search_for_about(seconds)
