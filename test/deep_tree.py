"""Builds a tree that's as deep as the quotas allow, with as many attributes at each level."""
from harness import call, create_all

CHAIN = [f"level-{level}" for level in range(1, 19)]
REQUIRED = [f"department-{i}" for i in range(99)]  # A product has room for one more.


def add_full_category(key, parent, required=()):
    call("POST", "/categories", {"key": key, "name": "C", "parent": parent}, 201)
    for attribute in [f"{key}-{i}" for i in range(100)]:
        definition = {"key": attribute, "label": "A", "kind": {"type": "yes_no"}}
        call("POST", "/attributes", definition, 201)
        need = {"required": attribute in required}
        call("PUT", f"/categories/{key}/attributes/{attribute}", need, 204)


def build_tree(shelves):
    """There's a chain of 18 categories, and beside it a department with a product on each shelf."""
    for parent, key in zip([None, *CHAIN], CHAIN):
        add_full_category(key, parent)
    add_full_category("department", None, REQUIRED)
    create_all("/categories", [{"key": key, "name": "S", "parent": "department"} for key in shelves])
    product = {"name": "P", "attributes": {key: True for key in REQUIRED}}
    create_all("/products", [dict(product, sku=key.upper(), category=key) for key in shelves])
