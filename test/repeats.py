#!/usr/bin/env python3
"""A write that's repeated under its idempotency key is done once, and gets the first reply if that's
up to 4 MiB. This tries each route with a large reply, up to the byte, and across a restart."""
from harness import Server, call, send

LIMIT = 4 << 20
OPTIONS = [f"{i:03}" + '"' * 197 for i in range(1000)]  # JSON writes each " as two bytes.
CHOICE = {"label": "A", "kind": {"type": "choice", "options": OPTIONS, "multiple": True}}
done = []


def write(method, path, body):
    """Sends it twice, and returns the size of the reply."""
    key = f"write-{len(done)}"
    first = send(method, path, body, key=key)
    assert first[0] == (201 if method == "POST" else 200), (method, path, first[0])
    done.append((method, path, body, key, first))
    check_repeat(*done[-1])
    return len(first[1])


def check_repeat(method, path, body, key, first):
    again = send(method, path, body, key=key)
    if len(first[1]) <= LIMIT:
        assert again == first, (method, path, len(first[1]), again[0])
    else:
        assert again[0] == 409 and b"already_done" in again[1], (method, path, again[0])


def attach_choice(category, key, options):
    call("POST", "/attributes", {"key": key, "label": "A", "kind": dict(CHOICE["kind"], options=options)}, 201)
    call("PUT", f"/categories/{category}/attributes/{key}", {}, 204)


def write_categories():
    """The root grows by 400 KB at a time, and then until a child's name can make up the rest."""
    call("POST", "/categories", {"key": "root", "name": "R"}, 201)
    for i in range(10):
        attach_choice("root", f"a{i}", OPTIONS)
        size = write("POST", "/categories", {"key": f"c{i}", "name": "C", "parent": "root"})
    attach_choice("root", "filler", OPTIONS[: (LIMIT - size - 200) // 400])
    while (size := len(send("GET", "/categories/c0")[1])) < LIMIT - 198:
        attach_choice("root", f"f{size}", ["x"])

    for key, wanted in [("d0", LIMIT - 1), ("d1", LIMIT), ("d2", LIMIT + 1)]:
        name = "C" * (1 + wanted - size)
        assert write("POST", "/categories", {"key": key, "name": name, "parent": "root"}) == wanted
        assert write("PATCH", f"/categories/{key}", {"name": name.lower()}) == wanted


def write_the_rest():
    call("POST", "/categories", {"key": "shelf", "name": "S"}, 201)
    write("POST", "/attributes", {"key": "large", **CHOICE})
    write("PUT", "/attributes/large", CHOICE)
    for i in range(100):
        attach_choice("shelf", f"b{i}", OPTIONS[:50])
    product = {"name": "P", "category": "shelf", "attributes": {f"b{i}": OPTIONS[:50] for i in range(100)}}
    write("POST", "/products", {"sku": "P", **product})
    write("PUT", "/products/P", product)


with Server() as server:
    write_categories()
    write_the_rest()

    # No repeat may undo these.
    call("PATCH", "/categories/d2", {"name": "Later"})
    call("DELETE", "/products/P", status=204)
    server.restart()
    for each in done:
        check_repeat(*each)
    assert call("GET", "/categories/d2")["name"] == "Later"
    call("GET", "/products/P", status=404)
    assert len(call("GET", "/categories/root")["children"]) == 13
