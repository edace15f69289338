#!/usr/bin/env python3
"""Searches a million products. No search may be refused for their number.

It takes about seven minutes and 3 GB. Run it in an empty folder, with PROGRAM and PORT set.
"""
import sys
from pathlib import Path
from urllib.parse import urlencode

sys.path.append(str(Path(__file__).resolve().parent.parent / "test"))
from harness import Server, call, create_all, timed

PRODUCTS, AISLES = 1_000_000, 50
COLORS = ["red", "blue", "green"]
KINDS = {
    **{f"size-{i}": {"type": "number", "unit": "mm"} for i in range(5)},
    "color": {"type": "choice", "options": COLORS},
}
WORDS = "cordless hammer drill with case model sku".split()  # Every product has these.


def product(n):
    sizes = {f"size-{i}": n * (i + 1) % 1000 for i in range(5)}
    return {
        "sku": f"SKU-{n}",
        "name": f"Cordless hammer drill with case model {n}",
        "category": f"aisle-{n % AISLES}",
        "attributes": {**sizes, "color": COLORS[n % 3]},
    }


def build():
    call("POST", "/categories", {"key": "shop", "name": "Shop"}, 201)
    for key, kind in KINDS.items():
        call("POST", "/attributes", {"key": key, "label": "A", "kind": kind}, 201)
        call("PUT", f"/categories/shop/attributes/{key}", {}, 204)
    aisles = [{"key": f"aisle-{i}", "name": f"Aisle {i}", "parent": "shop"} for i in range(AISLES)]
    create_all("/categories", aisles)
    create_all("/products", [product(n) for n in range(PRODUCTS)])


def search(words, **others):
    query = urlencode({"q": " ".join(words), **others})
    return timed(query, lambda: call("GET", f"/search?{query}"))


def check_typo(words, total, **others):
    reply = search([*words, "drll"], **others)
    advice = {"drop_words": ["drll"], "q": " ".join(words), "total": total}
    kept = {"drop_filters": [], "drop_category": False, "drop_q": False}
    assert reply["total"] == 0 and reply["suggestions"] == [{**kept, **advice}], reply["suggestions"]


# The words match by name and SKU, and then by category, by unit and by option too.
PHRASES = [WORDS[:1], WORDS, [*WORDS, "shop", "aisle", "mm"], [*WORDS[:3], "red"]]

# Each of these has the products that it leaves in.
NARROWINGS = [
    ({}, lambda n: True),
    ({"category": "shop"}, lambda n: True),
    ({"category": "aisle-7"}, lambda n: n % AISLES == 7),
    ({"filter": "size-0:1.."}, lambda n: n % 1000 >= 1),
]


def check_every_kind():
    """Makes each search as it is, with a typo, and with a filter that nothing passes."""
    for words in PHRASES:
        for others, keeps in NARROWINGS:
            total = sum(keeps(n) for n in range(0, PRODUCTS, 3 if "red" in words else 1))
            reply = search(words, **others, offset=total - 1)
            assert reply["total"] == total and len(reply["products"]) == 1
            check_typo(words, total, **others)
        [advice] = search(words, filter="size-0:1000")["suggestions"]
        assert advice["drop_filters"] == ["size-0"] and advice["total"] == search(words)["total"]


with Server():
    timed("build", build)
    check_typo(WORDS[:2], PRODUCTS)
    check_typo(WORDS, PRODUCTS)
    check_every_kind()
