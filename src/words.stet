// Splits text into the words that a search goes by, without their case or accents.
import text_search
import unicode

pub fn without_case_or_accents(text: Str) -> Text {
  if text.is_ascii() { return text.lower_ascii() }

  // A sign such as № has no case until it's spelled out, so that comes first.
  folded = unicode.name_key(unicode.nfkd(text))
  var plain = ""
  for char in unicode.nfkd(folded).chars {
    if char is not '\u{300}'..='\u{36f}' and not unicode.is_default_ignorable(char) {
      plain.push_char(char)
    }
  }

  // This knows the letters whose marks can't be split off, such as ø and ł.
  text_search.fold(plain)
}

// These part two words. Any other character that can't be seen, such as a soft hyphen, is ignored.
fn is_like_a_space(char: Char) -> Bool {
  char is '™' | '℠' | '\u{200b}'
    or not (unicode.is_printable(char) or unicode.is_default_ignorable(char))
}

// Settles the breaks between words that would be lost or added once signs are spelled out.
fn with_plain_breaks(text: Str) -> Text {
  var spaced = "", follows_digit = false
  for char in text.chars {
    is_digit = unicode.is_digit(char)
    if follows_digit and not is_digit and unicode.nfkd("{char}").get(0) is some('0'..='9') {
      spaced.push(' ')  // Otherwise 2½ would be 21/2.
    }

    follows_digit = is_digit
    spaced.push_char(if is_like_a_space(char) { ' ' } else { char })
  }

  spaced
}

pub fn of(text: Str) -> Set<Text> {
  // A letter such as ŀ is folded first, or it would be spelled out with punctuation in it.
  plain = without_case_or_accents(text_search.fold(with_plain_breaks(text)))
  parts =
    unicode.split_where(plain, char => char.is_space() or unicode.is_punctuation_or_symbol(char))
  var found = Set<Text>()
  for part in parts {
    if not part.is_empty() { found.add(part) }
  }

  found
}

expect of("  Café-CURTAIN, café (2 m)").keys() == ["cafe", "curtain", "2", "m"]
expect of("Дрель Straße").keys() == ["дрель", "strasse"]
expect of(" -- ").is_empty()
