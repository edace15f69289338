// What a product has for one attribute.
import json
import ./attributes { Kind }
import ./numbers { Number }

const max_terms = 50

// The options that a product has. A yes or a no is the one term "true" or "false".
pub type Terms = List<Text>
  where 1 <= it.size <= max_terms and every at in 0..it.size { not it[..at].has(it[at]) }

pub type Value = terms(Terms) | number(Number)

pub fn is_term_of(kind: Kind, term: Str) -> Bool {
  match kind {
    :choice(choice) => choice.options.any(option => option == term)
    :yes_no => term == "true" or term == "false"
    :number(_) => false
  }
}

fn takes_several(kind: Kind) -> Bool { kind is :choice(choice) and choice.multiple }

pub spec fn is_allowed(value: Value, kind: Kind) -> Bool {
  match kind {
    :number(_) => value is :number(_)
    :yes_no => value is :terms(terms) and terms.size == 1 and terms[0] is "true" | "false"
    :choice(choice) => value is :terms(terms)
      and (terms.size == 1 or choice.multiple)
      and every term in terms { choice.options.any(option => option == term) }
  }
}

pub fn Value.suits(self, kind: Kind) -> Bool {
  claim result == is_allowed(self, kind)

  match self {
    :number(_) => kind is :number(_)
    :terms(terms) =>
      (terms.size == 1 or takes_several(kind)) and terms.all(term => is_term_of(kind, term))
  }
}

// Returns none unless `text` is the JSON of a value that this kind of attribute allows.
pub fn from_json(text: Str, kind: Kind) -> Value? {
  value: Value = match kind {
    :number(_) => :number(try numbers.read(text))
    :yes_no => :terms(["{try decode<Bool>(text)}"])
    :choice(choice) if choice.multiple => :terms(try decode<Terms>(text))
    :choice(_) => :terms([try decode<Text>(text)])
  }

  if value.suits(kind) { value } else { none }
}

// This is strict, so that half a surrogate pair isn't taken for U+FFFD.
fn decode<T: json.Json + Owned>(text: Str) -> T? {
  json.decode_strict<T>(text) catch json.Error(_) { none }
}

// The value has to suit the kind.
pub fn Value.to_json(self, kind: Kind) -> json.Tree {
  match self {
    :number(number) => :number(numbers.to_json(number))
    :terms(terms) if kind is :yes_no => :bool(terms[0] == "true")
    :terms(terms) if takes_several(kind) => :list(terms.map(term => json.Tree.text(term)))
    :terms(terms) => :text(terms[0])
  }
}

// Says what a value of this kind looks like, to someone who sent another.
pub fn expectation(kind: Kind) -> Literal {
  match kind {
    :number(_) => "must be a number with at most 9 digits before the point and 6 after"
    :yes_no => "must be true or false"
    :choice(choice) if choice.multiple =>
      "must be a list of 1 to 50 of the attribute's options, with no repeats"
    :choice(_) => "must be one of the attribute's options"
  }
}
