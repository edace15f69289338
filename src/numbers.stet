// The numbers that describe products. They're exact, so a number on a band's edge can't fall on the
// wrong side of it.
import json

const places = 6

// Every number is nearer to zero than this, so it has at most 15 digits, which JavaScript keeps.
pub const limit = 1_000_000_000_000_000

// A count of millionths.
pub type Number = Int where -limit < it < limit

// Returns none unless this is a number that needs no rounding to fit.
pub fn from_json(node: json.Node) -> Number? {
  if node.value() is not :number(_) { return none }
  Number.of(node.decimal(1 - limit, limit - 1, places) catch json.Error(_) { return none })
}

// Reads a number that's written as in JSON.
pub fn read(text: Str) -> Number? { from_json(json.Tree.number(try json.Number.of(text)).root()) }

type Exact = Decimal(6)

pub fn text(millionths: Int) -> Text { Exact.units(millionths).text().without_trailing_zeros() }

pub fn to_json(millionths: Int) -> json.Number {
  json.Number.of(text(millionths)) else panic("a decimal is a JSON number")
}
