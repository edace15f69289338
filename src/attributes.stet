// An attribute is one way to describe a product, such as its voltage or its fabric. It's defined
// once for the whole catalog, so its key means the same in every category that it's attached to.
import error { Sentence }
import json { Json }
import server/store
import ./bands { Bands }
import ./texts { SavedOptions, SavedText }
import ./words

const slug_bytes = ascii_set("abcdefghijklmnopqrstuvwxyz0123456789-_")

// The key of an attribute or a category. It needs no escaping in a URL.
pub type Slug = Text
  where 1 <= it.size <= 64 and it.bytes.all(byte => slug_bytes.has(byte)),
    "must be 1 to 64 lower-case letters, digits, - or _"

pub type Kind = choice(ChoiceKind) | number(NumberKind) | yes_no
pub Kind is Json { tag = :member("type") }

// With `multiple`, a product may have several of the options.
pub data ChoiceKind { options: SavedOptions, multiple: Bool = false }
pub data NumberKind { unit: SavedText?, bands: Bands? = none }

pub fn Kind.bands(self) -> Bands? {
  if self is :number(number) { number.bands } else { none }
}

pub data Attribute { label: SavedText, kind: Kind }

pub type Attributes = store.Table<Text, Frozen<Attribute>, store.InMemory, AttributeIndexes>

// The words that can find an attribute's products.
pub data AttributeIndexes {
  option_word: store.Index<(Text, Int)>,  // with the option's position
  yes_word: store.Index<Text>,            // from the label of a yes/no attribute
  unit_word: store.Index<Text>,
}

pub AttributeIndexes is store.Indexes<Text, Frozen<Attribute>> {
  fn add_keys(edit self, _key: Text, attribute: Frozen<Attribute>) {
    match attribute.kind {
      :choice(choice) => for at, option in choice.options {
        for word in words.of_name(option) { @option_word.add((word, at)) }
      }
      :yes_no => for word in words.of_name(attribute.label) { @yes_word.add(word) }
      :number(number) => if number.unit is some(unit) and words.only_one(unit) is some(word) {
        @unit_word.add(word)
      }
    }
  }
}

pub data Flaw { field: Text, reason: Sentence }

// Returns one reason to refuse this definition, if there is any. It may keep an option of the kind
// that it `was`, whatever that option's characters, since products may still have it.
pub fn Attribute.flaw(self, was: Kind?) -> Flaw? {
  if texts.objection(@label) is some(reason) { return Flaw { field: "label", reason } }
  match @kind {
    :choice(choice) => flaw_in_options(choice.options, was)
    :number(number) => Flaw { field: "kind.unit", reason: try texts.objection(try number.unit) }
    :yes_no => none
  }
}

fn flaw_in_options(options: SavedOptions, was: Kind?) -> Flaw? {
  for at, option in options {
    if texts.objection(option) is some(reason)
        and not (was is some(:choice(had)) and had.options.has(option)) {
      return Flaw { field: "kind.options[{at}]", reason }
    }
  }

  Flaw { field: "kind.options", reason: try texts.objection_to_look_alikes(options) }
}
