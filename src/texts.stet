// The rules for the names of categories and products, and for attributes' labels, units and
// options. What may be sent is narrower than what may be saved, because earlier releases accepted
// more, and their catalogs still have to open.
import error { Sentence }
import json
import unicode

// What may be saved
// These rules are tested as a catalog opens, so they can never be tightened.

// Of the control characters, this only refuses those below the space, and NewText refuses the rest.
// The message is for whoever sent the text, who may use none of them.
pub type SavedText = Text
  where can_be_saved(it),
    "must be 1 to 200 bytes, with no control characters and no space at either end"

fn can_be_saved(text: Str) -> Bool {
  1 <= text.size <= 200 and unicode.trim(text) == text and text.bytes.all(byte => byte >= ' ')
}

pub type SavedOptions = List<SavedText>
  where 1 <= it.size <= 1_000 and differ_by_more_than_case(it),
    "must be 1 to 1000 options, which differ by more than case"

fn differ_by_more_than_case(options: [SavedText]) -> Bool {
  Set.of(options.map(option => unicode.name_key(option))).size == options.size
}

// What may be sent
// A name is read as a NewText. A definition may keep an old option that isn't one, so its texts are
// read as SavedText, and `Attribute.flaw` then asks for objections to them.

pub type NewText = SavedText
  where has_no_controls(it), "must have no control characters",
    is_visible(it), "must have a visible character"

fn has_no_controls(text: Str) -> Bool {
  text.chars.all(char => unicode.category(char) is not :control)
}

fn is_visible(text: Str) -> Bool {
  text.chars.any(char => not char.is_space() and not unicode.is_default_ignorable(char))
}

pub fn may_be_sent(text: Str) -> Bool { NewText.of(text) is not none }

// Returns why the text isn't a NewText, or none if it is one.
pub fn objection(text: SavedText) -> Sentence? {
  if may_be_sent(text) { return none }

  // Only a reader can say which of a type's messages applies.
  _ = json.decode<NewText>(json.quote(text)) catch json.Error(e) { return e.reason_as_sentence() }
  panic("a reader refuses what its type does")
}

// Two options that a shopper can't tell apart would split one value's count in two.
pub fn objection_to_look_alikes(options: SavedOptions) -> Sentence? {
  if Set.of(options.map(option => look_of(option))).size == options.size { return none }
  "must differ by more than case, spacing and invisible characters"
}

fn look_of(option: Str) -> Text {
  var visible = ""
  for char in option.chars {
    if not unicode.is_default_ignorable(char) { visible.push_char(char) }
  }

  unicode.name_key(unicode.words(visible).join(" "))
}
