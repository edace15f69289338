import ./attributes { ChoiceKind, NumberKind }
import ./texts { SavedOptions }

const number: Kind = :number(NumberKind { unit: none })
const one: Kind = :choice(ChoiceKind { options: ["a", "b"] })
const several: Kind = :choice(ChoiceKind { options: ["a", "b"], multiple: true })

fn read_back(kind: Kind, text: Str) -> Text? {
  value = try from_json(text, kind)
  value.to_json(kind).json()
}

test "a value of each kind reads back as it was sent" {
  for (kind, text) in [
    (number, "12.5"),
    (Kind.yes_no, "true"),
    (Kind.yes_no, "false"),
    (one, `"a"`),
    (several, `["b","a"]`),
  ] {
    expect read_back(kind, text) == text
  }
}

test "a value that its attribute doesn't allow is refused" {
  expect read_back(number, each(`"12"`, "1e9", "true", "null")) is none
  expect read_back(:yes_no, each(`"true"`, "1")) is none
  expect read_back(one, each(`"c"`, `"A"`, `["a"]`, "1")) is none
  expect read_back(several, each(`"a"`, "[]", `["a","a"]`, `["a","c"]`, `["a",1]`)) is none
}

test "half a surrogate pair isn't taken for an option" {
  options: SavedOptions = ["\u{fffd}"]
  expect read_back(:choice(ChoiceKind { options }), `"\ud800"`) is none
  expect read_back(:choice(ChoiceKind { options, multiple: true }), `["\ud800"]`) is none
}

test "two options don't suit an attribute that takes one" {
  expect Value.terms(["a", "b"]).suits(several) and not Value.terms(["a", "b"]).suits(one)
}
