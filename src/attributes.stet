// An attribute is one way to describe a product, such as its voltage or its fabric. It's defined
// once for the whole catalog, so its key means the same in every category that it's attached to.
import json { Json }
import unicode
import server/store
import ./bands { Bands }
import ./words

const slug_bytes = ascii_set("abcdefghijklmnopqrstuvwxyz0123456789-_")

// The key of an attribute or a category. It needs no escaping in a URL.
pub type Slug = Text
  where 1 <= it.size <= 64 and it.bytes.all(byte => slug_bytes.has(byte)),
    "must be 1 to 64 lower-case letters, digits, - or _"

pub type Label = Text
  where is_label(it),
    "must be 1 to 200 bytes, with no control characters and no space at either end"

fn is_label(text: Str) -> Bool {
  1 <= text.size <= 200 and unicode.trim(text) == text and text.bytes.all(byte => byte >= ' ')
}

// Options that differ only in case would split one value's count in two.
pub type Options = List<Label>
  where 1 <= it.size <= 1_000 and are_distinct(it),
    "must be 1 to 1000 options, which differ by more than case"

fn are_distinct(options: [Label]) -> Bool {
  Set.of(options.map(option => unicode.name_key(option))).size == options.size
}

pub type Kind = choice(ChoiceKind) | number(NumberKind) | yes_no
pub Kind is Json { tag = :member("type") }

// With `multiple`, a product may have several of the options.
pub data ChoiceKind { options: Options, multiple: Bool = false }
pub data NumberKind { unit: Label?, bands: Bands? = none }

pub fn Kind.bands(self) -> Bands? {
  if self is :number(number) { number.bands } else { none }
}

pub data Attribute { label: Label, kind: Kind }

pub type Attributes = store.Table<Text, Frozen<Attribute>, store.InMemory, AttributeIndexes>

// The words that can find an attribute's products.
pub data AttributeIndexes {
  option_word: store.Index<(Text, Int)>,  // with the option's position
  yes_word: store.Index<Text>,            // from the label of a yes/no attribute
  unit_word: store.Index<Text>,
}

pub AttributeIndexes is store.Indexes<Text, Frozen<Attribute>> {
  fn add_keys(edit self, _key: Text, attribute: Frozen<Attribute>) {
    match attribute.kind {
      :choice(choice) => for at, option in choice.options {
        for word in words.of_name(option) { @option_word.add((word, at)) }
      }
      :yes_no => for word in words.of_name(attribute.label) { @yes_word.add(word) }
      :number(number) => if number.unit is some(unit) and words.only_one(unit) is some(word) {
        @unit_word.add(word)
      }
    }
  }
}

// The rules below are for what staff send. They aren't part of Label and Options, because an older
// release may have saved what they refuse, and that still has to open.

fn has_no_controls(text: Str) -> Bool {
  text.chars.all(char => unicode.category(char) is not :control)
}

fn is_visible(text: Str) -> Bool {
  text.chars.any(char => not char.is_space() and not unicode.is_default_ignorable(char))
}

pub fn is_legible(text: Str) -> Bool { has_no_controls(text) and is_visible(text) }

pub type NewLabel = Label
  where has_no_controls(it), "must have no control characters",
    is_visible(it), "must have a visible character"

// Two options with the same look would split one value's count in two.
fn look_of(option: Str) -> Text {
  var visible = ""
  for char in option.chars {
    if not unicode.is_default_ignorable(char) { visible.push_char(char) }
  }

  unicode.name_key(unicode.words(visible).join(" "))
}

pub data Flaw { field: Text, reason: Literal }

fn illegible(field: Str, text: Str) -> Flaw {
  if has_no_controls(text) {
    return Flaw { field, reason: "must have a visible character" }
  }

  Flaw { field, reason: "must have no control characters" }
}

// Returns one reason to refuse this definition, if there is any. It may keep an option of the kind
// that it `was`, whatever that option's characters, since products may still have it.
pub fn Attribute.flaw(self, was: Kind?) -> Flaw? {
  if not is_legible(@label) { return illegible("label", @label) }
  match @kind {
    :choice(choice) => flaw_in_options(choice.options, was)
    :number(NumberKind { unit: some(unit), .. }) if not is_legible(unit) =>
      illegible("kind.unit", unit)
    :number(_) | :yes_no => none
  }
}

fn flaw_in_options(options: [Label], was: Kind?) -> Flaw? {
  for at, option in options {
    if not is_legible(option) and not (was is some(:choice(had)) and had.options.has(option)) {
      return illegible("kind.options[{at}]", option)
    }
  }

  if Set.of(options.map(option => look_of(option))).size == options.size { return none }
  Flaw {
    field: "kind.options",
    reason: "must differ by more than case, spacing and invisible characters",
  }
}
