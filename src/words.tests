import text_search

fn every_char() -> List<Char> {
  List.filled_by(0x2_0000, code => u32(code)).filter_map(code => Char.of(code))
}

test "a sign that stands for capitals loses its case too" {
  expect of("№5 ㎐ 20℃ 𝐃𝐫𝐢𝐥𝐥").keys() == ["no5", "hz", "20", "c", "drill"]
}

// Otherwise a product would be indexed under a word that no query can have.
test "a shopper who types a product's word gets that same word, whatever its characters" {
  for char in every_char() {
    for word in of("a{char}") { expect of(word).keys() == [word] }
  }
}

test "no character that can't be seen hides the word beside it" {
  for char in every_char() {
    if unicode.is_default_ignorable(char) or not unicode.is_printable(char) {
      expect of("{char}hammer{char} {char}drill{char}").keys() == ["hammer", "drill"]
    }
  }
}

test "a letter gives the same word as its plain form, in any alphabet" {
  for char in every_char().filter(unicode.is_printable) {
    expect of("a{char}b") == of(text_search.fold("a{char}b"))
  }
}

test "only a digit makes a number longer" {
  for char in every_char().filter(it => not unicode.is_digit(it)) {
    expect of("7{char}").keys()[0].bytes.get(1) is not some('0'..='9')
  }
}

test "of all punctuation, only an apostrophe joins letters, and only a point joins digits" {
  for char in every_char()
      .filter(it => unicode.is_punctuation_or_symbol(it) and of("{it}").is_empty()) {
    expect (of_query("a{char}b").keys() == ["a", "b"]) == (char is not '\'' | '’')
    expect (of_query("1{char}2").keys() == ["1", "2"]) == (char is not '.' | '．')
  }
}

test "an accent or an invisible character makes no difference to an apostrophe or a point" {
  expect of_query("Rene\u{301}'s Men\u{ad}'\u{2060}s 3\u{2060}.\u{2060}5").keys()
    == ["renes", "mens", "3.5"]
}

test "a point beside a fraction or a power isn't part of a number" {
  expect of("3.½ m².5").keys() == ["3", "1", "2", "m2", "5"]
}

// A suggestion's `q` has to be read as the words that were counted, and not be refused for its
// size.
fn reads_back(typed: Str) -> Bool {
  words = of_query(typed).keys()
  of_query(as_query(words)).keys() == words and as_query(words).size <= typed.size * max_growth
}

test "a query's words are written so that they read back, whatever its characters" {
  set_time_limit(120s)
  for char in every_char() {
    expect reads_back("{char}") and reads_back("1{char}.{char}'a")
  }
}

const awkward =
  "a1.' Σ½ŉ한\u{ad}\u{34f}\u{200b}\u{301}\u{345}\u{5b4}\u{5b7}\u{93e}\u{ff9e}".char_list()

test "a query's words read back, even with marks, signs and invisible characters side by side" (
  drawn: List<u8>,
) {
  var typed = ""
  for at in drawn { typed.push_char(awkward[Int(at) % awkward.size]) }
  expect reads_back(typed)
}
