// An attribute is one way to describe a product, such as its voltage or its fabric. It's defined
// once for the whole catalog, so its key means the same in every category that it's attached to.
import json { Json }
import unicode

const slug_bytes = ascii_set("abcdefghijklmnopqrstuvwxyz0123456789-_")

// The key of an attribute or a category. It needs no escaping in a URL.
pub type Slug = Text
  where 1 <= it.size <= 64 and it.bytes.all(byte => slug_bytes.has(byte)),
    "must be 1 to 64 lower-case letters, digits, - or _"

pub type Label = Text
  where is_label(it),
    "must be 1 to 200 bytes, with no control characters and no space at either end"

fn is_label(text: Str) -> Bool {
  1 <= text.size <= 200 and unicode.trim(text) == text and text.bytes.all(byte => byte >= ' ')
}

// Options that differ only in case would split one value's count in two.
pub type Options = List<Label>
  where 1 <= it.size <= 1_000 and are_distinct(it),
    "must be 1 to 1000 options, which differ by more than case"

fn are_distinct(options: [Label]) -> Bool {
  Set.of(options.map(option => unicode.name_key(option))).size == options.size
}

pub type Kind = choice(ChoiceKind) | number(NumberKind) | yes_no
pub Kind is Json { tag = :member("type") }

// With `multiple`, a product may have several of the options.
pub data ChoiceKind { options: Options, multiple: Bool = false }
pub data NumberKind { unit: Label? }

pub data Attribute { label: Label, kind: Kind }
