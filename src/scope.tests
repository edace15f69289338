// The proofs stop at the index of words, so this compares it with reading every name.
import ./words

// Pieces of names and queries. `plain` is how a shopper would spell one, with a space for a break.
table Piece | text: Str | plain: Str {
  small     | "a"       | "a"
  capital   | "A"       | "a"
  accent    | "Á"       | "a"
  next      | "b"       | "b"
  digit     | "1"       | "1"
  foreign   | "Я"       | "я"
  bold      | "𝐁"       | "b"
  hyphen    | "-"       | " "
  stroke    | "Ø"       | "o"
  unseen    | "\u{ad}"  | ""
  trademark | "™"       | " "
}

type Pieces = List<Piece> where 1 <= it.size <= 5
type Serial = Int where 0 <= it <= 5

fn text_of(pieces: [Piece]) -> Text { pieces.map(piece => piece.text).join("") }
fn plain_of(pieces: [Piece]) -> Text { pieces.map(piece => piece.plain).join("") }

// An edit enters or renames a product, or with no name deletes it.
test "words find just the products that have them" (edits: List<(Serial, Pieces?)>, query: Pieces) {
  var state = State {}, spellings = Map<Text, Text>()
  for (serial, name) in edits {
    sku = "B-{serial}"
    if name is some(pieces) {
      state.products.put(sku, Frozen.of(Product {
        name: text_of(pieces),
        category: "c",
        values: Map(),
      }))

      spellings[sku] = "{plain_of(pieces)} b {serial}"
    } else if spellings.swap_remove(sku) is not none {
      state.products.remove(sku)
    }
  }

  // The shopper searches after each letter that they type.
  for size in 0..=query.size {
    typed = plain_of(query[..size])
    expected = spellings.keys().filter(sku => {
      typed.words().all(start => spellings[sku].words().any(word => word.starts_with(start)))
    })

    found = Scope { category: none, words: words.of(text_of(query[..size])).keys() }.items(state)
    expect found.map(item => copy item.sku).sorted() == expected.sorted()
  }
}
