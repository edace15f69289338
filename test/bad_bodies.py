#!/usr/bin/env python3
"""Fills the longest body that each route takes with small values, which cost the most to read.
None fits a quota, so each has to get 400 and change nothing."""
from harness import Server, call

KINDS = {
    "flag": {"type": "yes_no"},
    "number": {"type": "number"},
    "one": {"type": "choice", "options": ["a"], "multiple": False},
    "several": {"type": "choice", "options": ["a"], "multiple": True},
}
ITEMS = ["0", '""', '"a"', '"0"', "null", "[]", "{}", "[0]", '{"a":0}']

PRODUCT = '"name":"Z","category":"c"'
PRODUCT_PLACES = [
    *(f'{PRODUCT},"attributes":{{"{key}":@}}' for key in [*KINDS, "unknown"]),
    f'{PRODUCT},"attributes":@',
    f'{PRODUCT},"unknown":@',
    '"attributes":{"several":@},"name":""',
    '"name":@',
]
ATTRIBUTE_PLACES = [
    '"label":"Z","kind":{"type":"choice","options":@}',
    '"label":"Z","kind":{"options":@,"type":"choice"}',
    '"label":"Z","kind":{"type":"number","bands":@}',
    '"label":"Z","kind":{"bands":@,"type":"number"}',
    '"label":"Z","kind":@',
]

# Each route has its longest body, the member that names a new row, and the places to fill.
ROUTES = [
    ("POST", "/products", 8 << 20, '"sku":"Z",', PRODUCT_PLACES),
    ("PUT", "/products/P", 8 << 20, "", PRODUCT_PLACES[:4]),
    ("POST", "/attributes", 2 << 20, '"key":"z",', ATTRIBUTE_PLACES),
    ("PUT", "/attributes/one", 2 << 20, "", ATTRIBUTE_PLACES),
    ("POST", "/categories", 256 << 10, '"key":"z",', ['"name":@']),
    ("PATCH", "/categories/c", 256 << 10, "", ['"name":@']),
    ("PUT", "/categories/c/attributes/one", 256 << 10, "", ['"required":@']),
]


def fillings(size):
    """Yields values that nearly take up that many bytes. The last isn't even JSON."""
    for item in ITEMS:
        yield "[" + ",".join([item] * (size // (len(item) + 1))) + "]"
    yield "{" + ",".join(f'"{i:05x}":0' for i in range(size // 10)) + "}"
    yield "[" * (size // 2) + "]" * (size // 2)
    yield "1" * size
    yield "[" + "0," * (size // 2)


def stored():
    return [call("GET", path) for path in ["/search", "/attributes", "/categories", "/categories/c"]]


def send_all():
    call("POST", "/categories", {"key": "c", "name": "C"}, 201)
    for key, kind in KINDS.items():
        call("POST", "/attributes", {"key": key, "label": "A", "kind": kind}, 201)
        call("PUT", f"/categories/c/attributes/{key}", {}, 204)
    call("POST", "/products", {"sku": "P", "name": "P", "category": "c"}, 201)

    before = stored()
    for method, path, size, naming, places in ROUTES:
        for filling in fillings(size - 100):
            for place in places:
                call(method, path, "{" + naming + place.replace("@", filling) + "}", 400)
    assert stored() == before


with Server():
    send_all()
