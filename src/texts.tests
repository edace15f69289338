// What staff may send as a name, a label, a unit or an option, on every route that takes one.
import json
import server/scenarios { Reply }
import ./shop {
  add_attribute, add_category, add_product, choice_of, manager, try_redefine, with_server,
}

with scenarios

// Pieces of options. `seen` is what a shopper makes of one.
table Piece   | text: Str         | seen: Str {
  small       | "e"               | "e"
  capital     | "E"               | "e"
  accented    | "É"               | "é"
  combining   | "e\u{301}"        | "é"
  interrupted | "e\u{34f}\u{301}" | "é"
  hyphen      | "-"               | "-"
  space       | " "               | " "
  no_break    | "\u{a0}"          | " "
  wide_space  | "\u{3000}"        | " "
  zero_width  | "\u{200b}"        | ""
  soft_hyphen | "\u{ad}"          | ""
  selector    | "\u{fe0f}"        | ""
}

fn seen(pieces: [Piece]) -> Text {
  pieces.map(piece => piece.seen).join("").words().list().join(" ")
}

// A space may not be at either end, but may be just inside an invisible character there.
fn option_of(pieces: [Piece]) -> Text {
  "\u{2060}{pieces.map(piece => piece.text).join("")}\u{2060}"
}

fn expect_judged_by_sight(one: [Piece], other: [Piece]) {
  reply = try_redefine("a", choice_of([option_of(one), "x", option_of(other)]))
  if seen(one) == "" and seen(other) == "" {
    // They're both blank and alike, and either fault may be named.
    expect reply.status() == 400 and reply.text_at("field") is "kind.options" | "kind.options[0]"
  } else if [seen(one), "x", seen(other)].find("") is some(at) {
    expect reply.status() == 400 and reply.text_at("field") == "kind.options[{at}]"
  } else if seen(one) == seen(other) {
    expect reply.status() == 400 and reply.text_at("field") == "kind.options"
  } else {
    expect reply.status() == 200
  }
}

type Pieces = List<Piece> where it.size <= 4

test "two options are refused exactly if they look the same or one is blank" (
  one: Pieces,
  other: Pieces,
) {
  with_server(() => {
    add_attribute("a", `{"type":"yes_no"}`)
    expect_judged_by_sight(one, other)
  })
}

// The test above seldom draws options that are this close.
test "options that differ by one piece are refused exactly if they look the same or one is blank" {
  with_server(() => {
    add_attribute("a", `{"type":"yes_no"}`)
    for a in Piece.all {
      for b in Piece.all {
        expect_judged_by_sight([:small, a, :small], [:small, b, :small])
        expect_judged_by_sight([:small, a, b, :small], [:small, a, :small])
        expect_judged_by_sight([a, :small, b], [:small])
      }
    }
  })
}

// Each place for a text, which goes at TEXT. ID makes a new key or SKU.
const places = [
  ("POST", "/attributes", "label", `{"key":"aID","label":TEXT,"kind":{"type":"yes_no"}}`),
  ("PUT", "/attributes/a", "label", `{"label":TEXT,"kind":{"type":"yes_no"}}`),
  (
    "POST",
    "/attributes",
    "kind.unit",
    `{"key":"bID","label":"A","kind":{"type":"number","unit":TEXT}}`,
  ),
  ("PUT", "/attributes/a", "kind.unit", `{"label":"A","kind":{"type":"number","unit":TEXT}}`),
  (
    "POST",
    "/attributes",
    "kind.options[1]",
    `{"key":"cID","label":"A","kind":{"type":"choice","options":["x",TEXT]}}`,
  ),
  (
    "PUT",
    "/attributes/a",
    "kind.options[1]",
    `{"label":"A","kind":{"type":"choice","options":["x",TEXT]}}`,
  ),
  ("POST", "/categories", "name", `{"key":"cID","name":TEXT}`),
  ("PATCH", "/categories/c", "name", `{"name":TEXT}`),
  ("POST", "/products", "name", `{"sku":"PID","name":TEXT,"category":"c"}`),
  ("PUT", "/products/P", "name", `{"name":TEXT,"category":"c"}`),
]

fn with_places(scene: fn()) {
  with_server(() => {
    add_attribute("a", `{"type":"yes_no"}`)
    add_category("c", none)
    add_product("P", "P", "c", `{}`)
    scene()
  })
}

fn expect_in_every_place(id: Int, text: Str, is_accepted: Bool) {
  for (method, path, field, body) in places {
    reply =
      manager().call(method, path, body.replace("ID", "{id}").replace("TEXT", json.quote(text)))
    if is_accepted {
      expect reply.status() == if method == "POST" { 201 } else { 200 }
    } else {
      expect reply.status() == 400 and reply.text_at("field") == field
    }
  }
}

fn char_at(code: u32) -> Char { Char.of(code) else panic("these are characters") }

test "every control character is refused wherever it's sent, and no other invisible one is" {
  with_places(() => {
    allowed: List<u32> = [0x20, 0x7e, 0xa0, 0xad, 0x17f, 0x200b, 0x200c, 0x200d, 0x200f, 0xfe0f]
    for code in List.filled_by(0xa0, i => u32(i)).filter(it => it is not 0x20..=0x7e) + allowed {
      expect_in_every_place(code, "a{char_at(code)}b", is_accepted: allowed.has(code))
    }
  })
}

test "a text is accepted, wherever it's sent, exactly if it has something to see" (pieces: Pieces) {
  with_places(() => expect_in_every_place(1, option_of(pieces), is_accepted: seen(pieces) != ""))
}

// Unicode's White_Space other than controls, and then its Default_Ignorable_Code_Point.
const blank_ranges: List<(u32, u32)> = [
  (0x20, 0x20),
  (0xa0, 0xa0),
  (0x1680, 0x1680),
  (0x2000, 0x200a),
  (0x2028, 0x2029),
  (0x202f, 0x202f),
  (0x205f, 0x205f),
  (0x3000, 0x3000),
  (0xad, 0xad),
  (0x34f, 0x34f),
  (0x61c, 0x61c),
  (0x115f, 0x1160),
  (0x17b4, 0x17b5),
  (0x180b, 0x180f),
  (0x200b, 0x200f),
  (0x202a, 0x202e),
  (0x2060, 0x206f),
  (0x3164, 0x3164),
  (0xfe00, 0xfe0f),
  (0xfeff, 0xfeff),
  (0xffa0, 0xffa0),
  (0xfff0, 0xfff8),
  (0x1bca0, 0x1bca3),
  (0x1d173, 0x1d17a),
  (0xe0000, 0xe0fff),
]

test "each range of spaces and invisible characters counts as blank, and no character just past one does" {
  with_places(() => {
    codes = blank_ranges.flat_map<u32>(((low, high)) => [low, high, high + 1])
    for code in Set.of(codes) {
      is_blank = blank_ranges.any(((low, high)) => low <= code <= high)
      expect_in_every_place(code, "\u{200b} {char_at(code)}\u{200b}", is_accepted: not is_blank)
    }
  })
}

test "a text with nothing to see is refused, and changes nothing" {
  with_server(() => {
    add_category("c", none)
    before = listings()
    for (path, field, body) in [
      (
        "/attributes",
        "kind.options[1]",
        `{"key":"a","label":"A","kind":{"type":"choice","options":["red","\u200b"]}}`,
      ),
      ("/attributes", "label", `{"key":"a","label":"\u00ad \u200d","kind":{"type":"yes_no"}}`),
      (
        "/attributes",
        "kind.unit",
        `{"key":"a","label":"A","kind":{"type":"number","unit":"\u200b"}}`,
      ),
      ("/categories", "name", `{"key":"d","name":"\u3164"}`),
      ("/products", "name", `{"sku":"P","name":"\u200b","category":"c"}`),
    ] {
      reply = manager().post(path, body)
      expect reply.status() == 400 and reply.text_at("field") == field
      expect reply.contains("must have a visible character")
      expect listings() == before
    }

    add_attribute("a", choice_of(["red", "dark\u{ad}blue"]))
    add_product("P1", "\u{200b}Drill", "c", `{}`)
    add_product("P2", "***", "c", `{}`)
  })
}

fn listings() -> List<Text> {
  ["/attributes", "/categories", "/search"].map(path => manager().get(path).body)
}

test "a refusal says which rule a text breaks, and a control character outranks a blank" {
  with_places(() => {
    for (text, reason) in [
      ("a\u{7f}b", "must have no control characters"),
      ("\u{200b}\u{85}\u{200b}", "must have no control characters"),
      ("\u{200b}", "must have a visible character"),
    ] {
      for (method, path, field, body) in places {
        reply =
          manager().call(method, path, body.replace("ID", "1").replace("TEXT", json.quote(text)))
        expect reply.text_at("message") == "{field}: {reason}"
      }
    }
  })
}
