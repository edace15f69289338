// Splits text into the words that a search goes by, without their case or accents.
import unicode

pub fn without_case_or_accents(text: Str) -> Text {
  if text.is_ascii() { return text.lower_ascii() }

  // A sign such as № has no case until it's spelled out, so that comes first.
  folded = unicode.name_key(unicode.nfkd(text))
  var plain = ""
  for char in unicode.nfkd(folded).chars {
    if char is not '\u{300}'..='\u{36f}' { plain.push_char(char) }
  }

  plain
}

pub fn of(text: Str) -> Set<Text> {
  plain = without_case_or_accents(text)
  parts =
    unicode.split_where(plain, char => char.is_space() or unicode.is_punctuation_or_symbol(char))
  var found = Set<Text>()
  for part in parts {
    if not part.is_empty() { found.add(part) }
  }

  found
}

expect of("  Café-CURTAIN, café (2 m)").keys() == ["cafe", "curtain", "2", "m"]
expect of("Дрель Straße").keys() == ["дрель", "strasse"]
expect of(" -- ").is_empty()
