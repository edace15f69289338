// The proofs stop at the index of words, so this compares it with reading every name.
import unicode
import ./attributes { Attribute, ChoiceKind }
import ./texts { SavedText }
import ./tree { Category }
import ./words

// Pieces of names and queries. `plain` is how a shopper would spell one, with a space for a break.
table Piece  | text: Str  | plain: Str {
  small      | "a"        | "a"
  capital    | "A"        | "a"
  accent     | "Á"        | "a"
  next       | "b"        | "b"
  digit      | "1"        | "1"
  foreign    | "Я"        | "я"
  bold       | "𝐁"        | "b"
  hyphen     | "-"        | " "
  stroke     | "Ø"        | "o"
  unseen     | "\u{ad}"   | ""
  trademark  | "™"        | " "
  apostrophe | "'"        | "'"
  curly      | "’"        | "'"
  quote      | "‘"        | " "
  point      | "."        | "."
  wide_point | "．"       | "."
  ellipsis   | "…"        | " "
  combining  | "e\u{301}" | "e"
  gap        | "\u{200b}" | " "
}

type Pieces = List<Piece> where 1 <= it.size <= 5
type Serial = Int where 0 <= it <= 5

fn text_of(pieces: [Piece]) -> Text { pieces.map(piece => piece.text).join("") }
fn plain_of(pieces: [Piece]) -> Text { pieces.map(piece => piece.plain).join("") }

// Lists the words of a plain spelling. An apostrophe between two letters becomes `apostrophe`.
fn words_in(plain: Str, apostrophe: Str) -> List<Text> {
  chars = " {plain} ".char_list()
  var spaced = ""
  for at in 1..(chars.size - 1) {
    match (chars[at - 1], chars[at], chars[at + 1]) {
      ('a'..='z' | 'я', '\'', 'a'..='z' | 'я') => spaced.add(apostrophe)
      ('0'..='9', '.', '0'..='9') => spaced.add(".")
      (_, '\'' | '.', _) => spaced.add(" ")
      (_, char, _) => spaced.push_char(char)
    }
  }

  spaced.words().map(word => "{word}")
}

fn should_find(query: [Piece], name: [Piece], sku: Str) -> Bool {
  parted_sku = sku.lower_ascii().replace("-", " ").replace("_", " ")
  plain = "{plain_of(name)} {parted_sku} {parted_sku.replace(" ", "")}"
  known = words_in(plain, "") + words_in(plain, " ")
  words_in(plain_of(query), "").all(start => known.any(word => word.starts_with(start)))
}

fn State.enter(edit self, sku: Str, name: Str) {
  @products.put(sku, Frozen.of(Product { name, category: "c", values: Map() }))
}

fn State.skus_matching(self, typed: Str) -> List<Text> {
  Scope { category: none, words: words.of_query(typed).keys() }.items(self)
    .map(item => copy item.sku)
}

// An edit enters or renames a product, or with no name deletes it.
test "words find just the products that have them" (edits: List<(Serial, Pieces?)>, query: Pieces) {
  var state = State {}, names = Map<Text, Pieces>()
  for (serial, name) in edits {
    sku = "B-{serial}"
    if name is some(pieces) {
      state.enter(sku, text_of(pieces))
      names[sku] = pieces
    } else if names.swap_remove(sku) is not none {
      state.products.remove(sku)
    }
  }

  // The shopper searches after each letter that they type.
  for size in 0..=query.size {
    expected = names.keys().filter(sku => should_find(query[..size], names[sku], sku))
    expect state.skus_matching(text_of(query[..size])).sorted() == expected.sorted()
  }
}

// A drawn query is seldom this close to a drawn name.
test "every name of three pieces is found by just the right selections of them" {
  var state = State {}
  for a in Piece.all {
    for b in Piece.all {
      for c in Piece.all {
        state.enter("P", text_of([a, b, c]))
        queries: List<List<Piece>> = [[a, b, c], [c, b, a], [a, b], [a, c], [b, c]]
        for query in queries {
          expect state.skus_matching(text_of(query)).has("P") == should_find(query, [a, b, c], "P")
        }
      }
    }
  }
}

// Each text is that of a category, an option and a label, each of which one product has. No
// piece spells the products' own name or SKUs.
fn described_by(texts: [SavedText]) -> State {
  var state = State {}
  options = Attribute { label: "Z", kind: :choice(ChoiceKind { options: copy texts }) }
  state.attributes.put("options", Frozen.of(options))
  for at, text in texts {
    key = "z{at}"
    state.categories.put(key, Category { name: text, parent: none })
    state.attributes.put(key, Frozen.of(Attribute { label: text, kind: :yes_no }))
    products: List<Product> = [
      Product { name: "Z", category: key, values: Map() },
      Product { name: "Z", category: "z", values: Map.of_pairs([("options", :terms([text]))]) },
      Product { name: "Z", category: "z", values: Map.of_pairs([(key, :terms(["true"]))]) },
    ]

    for way, product in products { state.products.put("Z{way}X{at}", Frozen.of(product)) }
  }

  state
}

test "a category's name, an option and a label are split as a name is" (
  drawn: List<Pieces>,
  query: Pieces,
) {
  var names: List<Pieces> = [query]
  for name in drawn.first_items(20) {
    if names.all(it => unicode.name_key(text_of(it)) != unicode.name_key(text_of(name))) {
      names.push(name)
    }
  }

  state = described_by(names.map<SavedText>(name => text_of(name)))
  for from in 0..query.size {
    var expected = List<Text>()
    for at, name in names {
      if should_find(query[from..], name, "Z") { expected += ["Z0X{at}", "Z1X{at}", "Z2X{at}"] }
    }

    expect state.skus_matching(text_of(query[from..])).sorted() == expected.sorted()
  }
}

table SkuPiece | text: Str {
  letter       | "A"
  digit        | "1"
  hyphen       | "-"
  underscore   | "_"
}

type SkuPieces = List<SkuPiece> where 1 <= it.size <= 64

test "a product is found by its own SKU, with or without its - and _" (pieces: SkuPieces) {
  sku = pieces.map(piece => piece.text).join("")
  var state = State {}
  state.enter(sku, "Name")
  expect state.skus_matching(sku) == [sku]
  expect state.skus_matching(sku.replace("-", "").replace("_", "")) == [sku]
}

test "a product is found by its own name, whatever character is beside an apostrophe or a point" {
  set_time_limit(120s)
  var state = State {}
  for code in 0x20..0x2_0000 {
    char = Char.of(u32(code)) else continue
    name = "a{char}'{char}b 1{char}.{char}2"
    state.enter("P", name)
    expect state.skus_matching(name) == ["P"]
  }
}
