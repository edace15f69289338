#!/usr/bin/env python3
"""Fills the built server with a large catalog, checks its counts, and kills and restarts it.

PRODUCTS sets the catalog's size. It prints how long each kind of request takes.
"""
import os
import random
import string
import subprocess
from urllib.parse import urlencode

from harness import ENV, TOKEN, Server, call, create_all, timed

PRODUCTS = int(os.environ.get("PRODUCTS", 20_000))
CATEGORIES = min(PRODUCTS // 10, 9_998)  # With two roots, that's the most there may be.
BRANDS = [f"Brand {i}" for i in range(1000)]
COLORS = ["red", "green", "blue", "black", "white"]
SPECS = [f"spec-{i}" for i in range(6)]
NOUNS = ["drill", "saw", "curtain", "lamp", "hinge", "ladder"]


def build_tree():
    call("POST", "/categories", {"key": "all", "name": "All"}, 201)
    for i in range(CATEGORIES):
        # A chain of 15, and then ten children each, which at most makes 20 levels.
        parent = "all" if i == 0 else f"c{i - 1}" if i < 15 else f"c{14 + (i - 15) // 10}"
        call("POST", "/categories", {"key": f"c{i}", "name": f"C{i}", "parent": parent}, 201)
    kinds = {key: {"type": "number", "unit": "mm"} for key in SPECS}
    kinds["price"] = {"type": "number"}
    kinds["brand"] = {"type": "choice", "options": BRANDS}
    kinds["color"] = {"type": "choice", "options": COLORS, "multiple": True}
    kinds["cordless"] = {"type": "yes_no"}
    for key, kind in kinds.items():
        call("POST", "/attributes", {"key": key, "label": key, "kind": kind}, 201)
        call("PUT", f"/categories/all/attributes/{key}", {}, 204)


def make_product(i, rng):
    attributes = {key: rng.randrange(10 ** (at + 1)) for at, key in enumerate(SPECS)}
    attributes["price"] = round(rng.lognormvariate(4, 1), 2)
    attributes["brand"] = rng.choice(BRANDS)
    attributes["color"] = rng.sample(COLORS, rng.randint(1, 2))
    attributes["cordless"] = rng.random() < 0.3
    name = f"{attributes['brand']} heavy duty {rng.choice(NOUNS)}"
    return {"sku": f"P{i}", "name": name, "category": f"c{i % CATEGORIES}", "attributes": attributes}


def search(*params):
    return call("GET", "/search?" + urlencode(params))


def check_counts(products):
    found = search(("filter", "color:red"), ("filter", "price:50..100"))
    red = [p["attributes"] for p in products if "red" in p["attributes"]["color"]]
    assert found["total"] == sum(50 <= a["price"] < 100 for a in red)
    [bands] = [f["values"] for f in found["facets"] if f["attribute"] == "price"]
    assert sum(band["count"] for band in bands) == len(red)
    for band in bands:
        low, high = band["value"].split("..")
        low, high = float(low or "-inf"), float(high or "inf")
        assert band["count"] == sum(low <= a["price"] < high for a in red), band


def check_words(products):
    """A search by a few words should take under a second, even with 100,000 products."""
    def found(q, *params):
        return timed(f"search for {q}", lambda: search(("q", q), *params))

    def count(test):
        return sum(test(p["attributes"]) for p in products)

    assert found(products[-1]["sku"])["total"] == 1
    assert found("all c0 mm brand")["total"] == len(products)
    assert found("7mm")["total"] == count(lambda a: any(a[key] == 7 for key in SPECS))
    red_cordless = count(lambda a: a["cordless"] and "red" in a["color"])
    assert found("red cordless")["total"] == red_cordless
    [advice] = found("red cordless drll")["suggestions"]
    assert advice["q"] == "red cordless" and advice["total"] == red_cordless
    [advice] = found("all heavy mm brand drll", ("category", "c0"))["suggestions"]
    assert advice["drop_words"] == ["drll"] and advice["total"] == len(products)
    assert len(found("brand c0 red green blue", ("category", "c0"))["suggestions"]) == 3
    assert found("brand c0 mm", ("filter", "price:-1"))["suggestions"][0]["total"] == len(products)

    most = " ".join([*string.ascii_lowercase, *map(str, range(52))])
    [advice, *_] = timed("search by the most words", lambda: search(("q", most)))["suggestions"]
    assert search(("q", advice["q"]))["total"] == advice["total"]


def change_words(products):
    timed("rename a category", lambda: call("PATCH", "/categories/all", {"name": "Stock"}))
    battery = {"label": "Battery", "kind": {"type": "yes_no"}}
    timed("change a label", lambda: call("PUT", "/attributes/cordless", battery))
    in_cm = {"label": "Size", "kind": {"type": "number", "unit": "cm"}}
    timed("change a unit", lambda: call("PUT", "/attributes/spec-0", in_cm))
    cordless = sum(p["attributes"]["cordless"] for p in products)
    assert search(("q", "stock battery cm"))["total"] == cordless
    assert search(("q", "all"))["total"] == search(("q", "cordless"))["total"] == 0


def exercise(products):
    everything = timed("search everything", lambda: search(("facets", 99), ("limit", 200)))
    assert everything["total"] == len(products)
    # With PRODUCTS=100000, a few of these once got a 500 for ending just at their CPU limit.
    for _ in range(PRODUCTS // 500):
        assert search(("facets", 99), ("limit", 200)) == everything
    timed("search one category", lambda: search(("category", "c42")))
    timed("search by words", lambda: search(("q", "heavy drill")))
    prefixes = " ".join(w[:n] for w in ["heavy", "duty", "brand", "p"] for n in range(1, 6))
    timed("search by many words", lambda: search(("q", prefixes)))
    ranges = [("filter", f"price:{i * 3}..{i * 3 + 2}") for i in range(100)]
    timed("search with 100 ranges", lambda: search(*ranges))
    misses = [("filter", f"{key}:{-i - 1}") for key in ["price", *SPECS] for i in range(14)]
    [advice] = timed("search with 98 misses", lambda: search(*misses))["suggestions"]
    assert len(advice["drop_filters"]) == 7 and advice["total"] == len(products)

    more = {"label": "Brand", "kind": {"type": "choice", "options": BRANDS[::-1]}}
    timed("redefine an attribute", lambda: call("PUT", "/attributes/brand", more))
    required = {"required": True}
    timed("require one", lambda: call("PUT", "/categories/all/attributes/price", required, 204))
    call("DELETE", "/categories/all/attributes/price", status=409)


def set_most_bands(products):
    """Every number gets 20 bands, with a gap on each side of each."""
    before = search(("facets", 99), ("limit", 200))
    bands = [f"{low}..{low + 5}" for low in range(5, 205, 10)]
    for key in ["price", *SPECS]:
        banded = {"label": key, "kind": {"type": "number", "bands": bands[::-1]}}
        timed(f"set the bands of {key}", lambda: call("PUT", f"/attributes/{key}", banded))
    after = timed("search everything, in bands", lambda: search(("facets", 99), ("limit", 200)))
    assert after["total"] == before["total"] and after["products"] == before["products"]
    [listed] = [f["values"] for f in after["facets"] if f["attribute"] == "spec-2"]
    assert [band["value"] for band in listed[1::2]] == bands
    assert sum(band["count"] for band in listed) == len(products)
    check_counts(products)
    ranges = [("filter", f"price:{i * 3}..{i * 3 + 2}") for i in range(100)]
    timed("search with 100 ranges, in bands", lambda: search(*ranges))


def enter_largest_product():
    """It has 100 attributes, each with 50 of its 1,000 options."""
    options = [f"{i:0200}" for i in range(1000)]
    kind = {"type": "choice", "options": options, "multiple": True}
    call("POST", "/categories", {"key": "wide", "name": "Wide"}, 201)
    for i in range(100):
        call("POST", "/attributes", {"key": f"w{i}", "label": "W", "kind": kind}, 201)
        call("PUT", f"/categories/wide/attributes/w{i}", {"required": True}, 204)
    attributes = {f"w{i}": options[-50:] for i in range(100)}
    product = {"sku": "W", "name": "w" * 200, "category": "wide", "attributes": attributes}
    assert timed("enter the largest", lambda: call("POST", "/products", product, 201)) == product
    assert search(("filter", f"w0:{options[-1]}"))["products"] == [product]


def main():
    shared = dict(ENV, CLERK_TOKENS=f"cal:{TOKEN}")
    refused = subprocess.run([os.environ["PROGRAM"]], env=shared, capture_output=True, timeout=30)
    assert refused.returncode == 2 and b"CLERK_TOKENS" in refused.stderr

    rng = random.Random(1)
    products = [make_product(i, rng) for i in range(PRODUCTS)]
    with Server() as server:
        build_tree()
        timed("enter", lambda: create_all("/products", products))
        check_counts(products)
        exercise(products)
        timed("restart", server.restart)
        check_counts(products)
        check_words(products)
        change_words(products)
        set_most_bands(products)
        enter_largest_product()


main()
