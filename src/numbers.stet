// The numbers that describe products. They're exact, so a number on a band's edge can't fall on the
// wrong side of it.
import json

const places = 6

// Every number is nearer to zero than this, so it has at most 15 digits, which JavaScript keeps.
pub const limit = 1_000_000_000_000_000

// A count of millionths.
pub type Number = Int where -limit < it < limit

// Returns none unless this is a number that needs no rounding to fit.
fn from_json(node: json.Node) -> Number? {
  if node.value() is not :number(_) { return none }
  Number.of(node.decimal(1 - limit, limit - 1, places) catch json.Error(_) { return none })
}

// Reads a number that's written as in JSON.
pub fn read(text: Str) -> Number? { from_json(json.Tree.number(try json.Number.of(text)).root()) }

type Exact = Decimal(6)

pub fn text(millionths: Int) -> Text { Exact.units(millionths).text().without_trailing_zeros() }

// Proofs about ranges take this as a condition, and it's only tested. The number reads back, and
// its text can't be mistaken for part of the ".." in a range.
pub fn reads_back(number: Number) -> Bool {
  written = text(number)
  read(written) == number and written.size > 0 and every at in 0..written.size {
    written[at] != '.' or (at + 1 < written.size and written[at + 1] != '.')
  }
}

pub spec fn all_read_back() -> Bool {
  every number: Number { reads_back(number) }
}

pub fn to_json(millionths: Int) -> json.Number {
  json.Number.of(text(millionths)) else panic("a decimal is a JSON number")
}
