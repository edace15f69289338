#!/usr/bin/env python3
"""Sends the longest body that the quotas allow to each route that takes text, and reads it back."""
import itertools
import json
import re
import string

from harness import Server, call, timed

NAME = "n" * 200
OPTIONS = [f"{i:0200}" for i in range(1000)]
KEYS = [f"{i:064}" for i in range(100)]
TOP, SHELF, SKU = "t" * 64, "s" * 64, "P" * 64


def at_full_length(body):
    """A client may write any character of a string as an escape, which takes six bytes."""
    escapes = {code: f"\\u{code:04x}" for code in range(128) if chr(code) != '"'}
    return re.sub('"[^"]*"', lambda text: text[0].translate(escapes), json.dumps(body))


def create_and_change(path, id_field, key, fields, change):
    whole = {id_field: key, **fields}
    timed(f"POST {path}", lambda: call("POST", path, at_full_length(whole), 201))
    timed(f"{change} {path}", lambda: call(change, f"{path}/{key}", at_full_length(fields)))
    shown = call("GET", f"{path}/{key}")
    assert {field: shown[field] for field in whole} == whole


def send_all():
    call("POST", "/categories", {"key": TOP, "name": NAME}, 201)
    create_and_change("/categories", "key", SHELF, {"name": NAME, "parent": TOP}, "PATCH")

    definition = {"label": NAME, "kind": {"type": "choice", "options": OPTIONS, "multiple": True}}
    create_and_change("/attributes", "key", KEYS[0], definition, "PUT")
    for key in KEYS[1:]:
        call("POST", "/attributes", {"key": key, **definition}, 201)
    for key in KEYS:
        call("PUT", f"/categories/{SHELF}/attributes/{key}", {"required": True}, 204)

    product = {"name": NAME, "category": SHELF, "attributes": {key: OPTIONS[-50:] for key in KEYS}}
    create_and_change("/products", "sku", SKU, product, "PUT")


def send_most_words():
    """Each word of each option is indexed, and these have 50 different ones each."""
    words = ["".join(letters) for letters in itertools.product(string.ascii_lowercase, repeat=3)]
    options = [" ".join(words[(i * 17 + at) % len(words)] for at in range(50)) for i in range(1000)]
    definition = {"label": NAME, "kind": {"type": "choice", "options": options, "multiple": True}}
    create_and_change("/attributes", "key", "wordy", definition, "PUT")
    definition["kind"]["options"] = [option.replace(" ", "'")[::-1] for option in options]
    timed("replace every option", lambda: call("PUT", "/attributes/wordy", definition))
    timed("delete the attribute", lambda: call("DELETE", "/attributes/wordy", status=204))


def send_longest_bands():
    """Zeros at the end of a fraction don't count toward its six places, so these fill the body."""
    zeros = "0" * 50_000
    bands = [f"{i}.{zeros}..{i + 1}.{zeros}" for i in range(20)]
    body = {"key": "banded", "label": NAME, "kind": {"type": "number", "bands": bands}}
    created = timed("the longest bands", lambda: call("POST", "/attributes", body, 201))
    assert created["kind"]["bands"] == [f"{i}..{i + 1}" for i in range(20)]


with Server():
    send_all()
    send_most_words()
    send_longest_bands()
