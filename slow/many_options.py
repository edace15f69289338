#!/usr/bin/env python3
"""Times searches by words of 100,000 products, with as many options as the quotas allow.

It takes about two minutes. Run it in an empty folder, with PROGRAM and PORT set.
"""
import random
import sys
from pathlib import Path
from urllib.parse import urlencode

sys.path.append(str(Path(__file__).resolve().parent.parent / "test"))
from harness import Server, call, create_all, timed

SHELVES, EACH, OPTIONS = 200, 10, 1000


def option(attribute, at):
    return f"Модель x{attribute}y{at}z"


def definition(attribute, label):
    options = [option(attribute, at) for at in range(OPTIONS)]
    return {"label": label, "kind": {"type": "choice", "options": options}}


def make_product(i, rng):
    shelf = i % SHELVES
    attached = range(shelf * EACH, (shelf + 1) * EACH)
    values = {f"a{n}": option(n, rng.randrange(OPTIONS)) for n in attached}
    return {"sku": f"P{i}", "name": "Thing", "category": f"s{shelf}", "attributes": values}


def build(products):
    create_all("/categories", [{"key": f"s{i}", "name": "Shelf"} for i in range(SHELVES)])
    for n in range(SHELVES * EACH):
        call("POST", "/attributes", {"key": f"a{n}", **definition(n, "A")}, 201)
        call("PUT", f"/categories/s{n // EACH}/attributes/a{n}", {}, 204)
    create_all("/products", products)


def search(q):
    return timed(f"search for {q!r}", lambda: call("GET", "/search?" + urlencode({"q": q})))


def check(products):
    rare = products[7]["attributes"]["a70"]
    having = sum(product["attributes"].get("a70") == rare for product in products)
    assert search("")["total"] == len(products)
    assert search("shelf x70y")["total"] == len(products) // SHELVES
    assert search(rare)["total"] == having
    assert search("модель")["total"] == len(products)
    assert search(f"{rare} drll")["suggestions"][0]["total"] == having
    timed("change a label", lambda: call("PUT", "/attributes/a0", definition(0, "B")))


rng = random.Random(1)
products = [make_product(i, rng) for i in range(100_000)]
with Server() as server:
    timed("build", lambda: build(products))
    timed("restart", server.restart)
    check(products)
