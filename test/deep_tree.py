"""Builds deep trees, with as many attributes at each level as the quotas allow."""
from harness import call, create_all

CHAIN = [f"level-{level}" for level in range(1, 19)]
REQUIRED = [f"department-{i}" for i in range(99)]  # A product has room for one more.


def add_category(key, parent):
    call("POST", "/categories", {"key": key, "name": "C", "parent": parent}, 201)


def add_attributes(key, kind, required=()):
    for attribute in [f"{key}-{i}" for i in range(100)]:
        definition = {"key": attribute, "label": "A", "kind": kind}
        call("POST", "/attributes", definition, 201)
        need = {"required": attribute in required}
        call("PUT", f"/categories/{key}/attributes/{attribute}", need, 204)


def build_chain(levels, kind):
    """Returns the key of the lowest category."""
    for parent, key in zip([None, *CHAIN], CHAIN[:levels]):
        add_category(key, parent)
    for key in CHAIN[:levels]:
        add_attributes(key, kind)
    return CHAIN[levels - 1]


def build_tree(shelves):
    """There's a chain of 18 categories, and beside it a department with a product on each shelf."""
    build_chain(len(CHAIN), {"type": "yes_no"})
    add_category("department", None)
    add_attributes("department", {"type": "yes_no"}, REQUIRED)
    create_all("/categories", [{"key": key, "name": "S", "parent": "department"} for key in shelves])
    product = {"name": "P", "attributes": {key: True for key in REQUIRED}}
    create_all("/products", [dict(product, sku=key.upper(), category=key) for key in shelves])
