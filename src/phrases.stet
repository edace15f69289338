// The limit on a search's `q`. A shopper may type 200 bytes. But a suggestion spells its words out,
// which can make them longer, and it has to be possible to follow.
import error
import ./scope { Scope }
import ./state { State }
import ./words

const max_typed = 200

// What's too long even for a suggestion is refused as the query is read, before it's split.
pub type Phrase = Text where it.size <= max_typed * words.max_growth, "must be at most 200 bytes"

// Fails if the phrase is longer than may be typed, and isn't one that a suggestion could give.
pub fn words_of(state: State, phrase: Phrase) -> List<Text> {
  found = words.of_query(phrase).keys()
  if phrase.size > max_typed and not could_be_suggested(state, phrase, found) {
    fail error.with_field(error.bad_request("it must be at most 200 bytes"), "q")
  }

  found
}

fn could_be_suggested(state: State, phrase: Str, found: List<Text>) -> Bool {
  everywhere = Scope { category: none, words: found }
  words.as_query(found) == phrase and not everywhere.items(state).is_empty()
}
