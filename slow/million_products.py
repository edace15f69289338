#!/usr/bin/env python3
"""Searches a million products. No search may be refused for their number.

It takes about seven minutes and 3 GB. Run it in an empty folder, with PROGRAM and PORT set.
"""
import sys
from pathlib import Path
from urllib.parse import urlencode

sys.path.append(str(Path(__file__).resolve().parent.parent / "test"))
from harness import call, create_all, start, timed

PRODUCTS, AISLES = 1_000_000, 50
COLORS = ["red", "blue", "green"]
KINDS = {
    **{f"size-{i}": {"type": "number", "unit": "mm"} for i in range(5)},
    "color": {"type": "choice", "options": COLORS},
}
WORDS = "cordless hammer drill with case model sku".split()  # Every product has these.


def product(n):
    sizes = {f"size-{i}": n * (i + 1) % 1000 for i in range(5)}
    return {
        "sku": f"SKU-{n}",
        "name": f"Cordless hammer drill with case model {n}",
        "category": f"aisle-{n % AISLES}",
        "attributes": {**sizes, "color": COLORS[n % 3]},
    }


def build():
    call("POST", "/categories", {"key": "shop", "name": "Shop"}, 201)
    for key, kind in KINDS.items():
        call("POST", "/attributes", {"key": key, "label": "A", "kind": kind}, 201)
        call("PUT", f"/categories/shop/attributes/{key}", {}, 204)
    aisles = [{"key": f"aisle-{i}", "name": f"Aisle {i}", "parent": "shop"} for i in range(AISLES)]
    create_all("/categories", aisles)
    create_all("/products", [product(n) for n in range(PRODUCTS)])


def search(words, **others):
    query = urlencode({"q": " ".join(words), **others})
    return timed(query, lambda: call("GET", f"/search?{query}"))


def check_typo(words, total, **others):
    reply = search([*words, "drll"], **others)
    advice = {"drop_words": ["drll"], "q": " ".join(words), "total": total}
    kept = {"drop_filters": [], "drop_category": False, "drop_q": False}
    assert reply["total"] == 0 and reply["suggestions"] == [{**kept, **advice}], reply["suggestions"]


server = start()
try:
    timed("build", build)
    check_typo(WORDS[:2], PRODUCTS)
    check_typo(WORDS, PRODUCTS)
finally:
    server.kill()
    server.wait()
