#!/usr/bin/env python3
"""Reads a category whose reply is 101 MB, which has to work every time."""
from concurrent.futures import ThreadPoolExecutor

from deep_tree import build_chain
from harness import Server, call, send, timed

with Server():
    choice = {"type": "choice", "options": [f"{i:0200}" for i in range(1000)]}
    lowest = "/categories/" + timed("build", lambda: build_chain(5, choice))
    assert len(call("GET", lowest)["attributes"]) == 500
    first = send("GET", lowest)
    assert first[0] == 200

    # These take more of the processor's time when there are several at once.
    with ThreadPoolExecutor(4) as clerks:
        assert all(clerks.map(lambda _: send("GET", lowest) == first, range(20)))
