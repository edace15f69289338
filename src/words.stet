// Splits text into the words that a search goes by, without their case or accents.
import text_search
import unicode

pub fn without_case_or_accents(text: Str) -> Text {
  if text.is_ascii() { return text.lower_ascii() }

  // A sign such as № has no case until it's spelled out, so that comes first.
  folded = unicode.name_key(unicode.nfkd(text))
  var plain = ""
  for char in unicode.nfkd(folded).chars {
    if char is not '\u{300}'..='\u{36f}' and not unicode.is_default_ignorable(char) {
      plain.push_char(char)
    }
  }

  // This knows the letters whose marks can't be split off, such as ø and ł.
  text_search.fold(plain)
}

// These part two words. Any other character that can't be seen, such as a soft hyphen, is ignored.
fn is_like_a_space(char: Char) -> Bool {
  char is '™' | '℠' | '\u{200b}'
    or not (unicode.is_printable(char) or unicode.is_default_ignorable(char))
}

// Settles the breaks between words that would be lost or added once signs are spelled out.
fn with_plain_breaks(text: Str) -> Text {
  var spaced = "", follows_digit = false
  for char in text.chars {
    is_digit = unicode.is_digit(char)
    if follows_digit and not is_digit and unicode.nfkd("{char}").get(0) is some('0'..='9') {
      spaced.push(' ')  // Otherwise 2½ would be 21/2.
    }

    follows_digit = is_digit
    spaced.push_char(if is_like_a_space(char) { ' ' } else { char })
  }

  spaced
}

// An accent or an invisible character doesn't come between the characters on either side of it.
fn is_passed_over(char: Char) -> Bool {
  unicode.category(char) is :nonspacing_mark | :spacing_mark
    or (unicode.is_default_ignorable(char) and not is_like_a_space(char))
}

// Splits the text at each of the signs that has the right kind of character on both sides. This
// comes before any folding, which would make ‘ an apostrophe and ½ begin with a digit.
fn split_between(text: Str, signs: [Char], is_side: fn(Char) -> Bool) -> List<Text> {
  chars = text.char_list()
  var runs = List<Text>(), run = ""
  for at, char in chars {
    if signs.has(char)
        and chars[..at].last_where(it => not is_passed_over(it)) is some(before)
        and chars[at + 1..].first_where(it => not is_passed_over(it)) is some(after)
        and is_side(before)
        and is_side(after) {
      runs.push(replace(edit run, ""))
    } else {
      run.push_char(char)
    }
  }

  runs.push(run)
  runs
}

// Returns the text without case or accents, and with a space for each break or sign.
fn spelled_plainly(text: Str) -> Text {
  // A letter such as ŀ is folded first, or it would be spelled out with punctuation in it.
  plain = without_case_or_accents(text_search.fold(with_plain_breaks(text)))
  unicode
    .split_where(plain, char => char.is_space() or unicode.is_punctuation_or_symbol(char))
    .join(" ")
}

// All punctuation parts these words, except a point between two digits.
fn in_order(text: Str) -> List<Text> {
  plain =
    split_between(text, ['.', '．'], unicode.is_digit).map(run => spelled_plainly(run)).join(".")
  plain.words().map<Text>(word => word)
}

fn of(text: Str) -> Set<Text> { Set.of(in_order(text)) }

expect of("  Café-CURTAIN, café (2 m)").keys() == ["cafe", "curtain", "2", "m"]
expect of("Дрель Straße").keys() == ["дрель", "strasse"]
expect of("No.5 3.5mm v1.2.3 4..6 7.").keys() == ["no", "5", "3.5mm", "v1.2.3", "4", "6", "7"]
expect of(" -- ").is_empty()

fn without_apostrophes(text: Str) -> Text {
  split_between(text, ['\'', '’'], unicode.is_letter).join("")
}

pub fn of_query(query: Str) -> Set<Text> { of(without_apostrophes(query)) }

expect of_query("Men’s 80's 'n' roll").keys() == ["mens", "80", "s", "n", "roll"]

// Writes some of a query's words as a query that has just those.
pub fn as_query(words: [Text]) -> Text {
  var query = "", last: Char = ' '
  for char in words.join(" ").chars {
    // Two marks that something invisible kept out of their usual order have to be kept so again.
    pair = "{last}{char}"
    if unicode.nfkd(pair) != pair { query.push_char('\u{2060}') }
    query.push_char(char)
    last = char
  }

  query
}

// Spelling a text out makes it at most this many times as long, as it does ﷺ.
pub const max_growth = 11

// Splits a category's name, a label or an option as a product's name is split.
pub fn of_name(name: Str) -> Set<Text> {
  joined = without_apostrophes(name)
  if joined == name { of(name) } else { of("{name} {joined}") }
}

expect of_name("Gardener's shed").keys() == ["gardener", "s", "shed", "gardeners"]

// Returns none unless the text is exactly one word.
pub fn only_one(text: Str) -> Text? {
  [word] = in_order(text) else return none
  word
}

expect only_one("°C") == "c" and only_one("m²") == "m2"
expect only_one(each("%", "km/h", "m/m", "fl oz", "o'clock")) is none

// The name and the SKU each count both in pieces and joined up.
pub fn of_product(name: Str, sku: Str) -> Set<Text> {
  of("{name} {without_apostrophes(name)} {sku} {sku.replace("-", "").replace("_", "")}")
}

expect of_product("O'Neill", "A-B_1").keys() == ["o", "neill", "oneill", "a", "b", "1", "ab1"]
