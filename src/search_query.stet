// Reads what a search asks for.
import error
import server/http
import ./filters { Choice, Filters }
import ./numbers
import ./paging { PageSize }
import ./phrases { Phrase }
import ./scope { Scope }
import ./soundness { is_sound }
import ./state { State }

type FilterTexts = List<Text> where it.size <= 100, "may be given at most 100 times"

// This reads ?q=hammer&category=drills&filter=color:red&filter=color:blue&filter=price:50..100.
pub data Wanted {
  q: Phrase = "",
  category: Text?,
  filter: FilterTexts = [],
  offset: Size = 0,
  limit: PageSize = 20,
  facets: Size = 6,  // besides those in use
}

pub Wanted is http.Query

pub fn read_scope(state: State, wanted: Wanted) -> Scope {
  words = phrases.words_of(state, wanted.q)
  if wanted.category is some(key) and not state.categories.has(key) {
    fail error.with_field(error.bad_request("isn't a category"), "category")
  }

  Scope { category: wanted.category, words }
}

pub spec fn is_valid_filter(state: State, key: Text, choice: Choice) -> Bool {
  state.attributes.row(key) is some(attribute) and filters.can_choose(attribute.kind, choice)
}

pub spec fn are_valid_filters(state: State, chosen: Filters) -> Bool {
  every key, choices in chosen {
    every choice in choices { is_valid_filter(state, key, choice) }
  }
}

pub fn read_filters(state: State, texts: [Text]) -> Filters {
  claim if succeeds { are_valid_filters(state, result) }

  // It has each filter that was sent, and no others.
  claim if succeeds {
    every key: Text, choice: Choice {
      (result.get(key) is some(choices) and choices.has(choice)) == any at in 0..texts.size {
        read_filter(state, at, texts[at]) returns sent and sent == (key, choice)
      }
    }
  }

  claim if succeeds {
    every _, choices in result { not choices.is_empty() }
  }

  var chosen = Filters()
  for at, text in texts {
    (key, choice) = read_filter(state, at, text)
    filters.choose(edit chosen, key, choice)
  }

  chosen
}

fn read_filter(state: State, at: Int, text: Str) -> (Text, Choice) {
  claim if succeeds { is_valid_filter(state, result.0, result.1) }

  (key, rest) = text.cut(':')
  value = rest else fail bad_filter(at, "must be ATTRIBUTE:VALUE")
  attribute = state.attributes.get(key) else fail bad_filter(at, "doesn't name an attribute")
  choice = filters.read_choice(value, attribute.kind)
    else fail bad_filter(at, "isn't a value or a range that the attribute can have")
  (key, choice)
}

fn bad_filter(at: Int, reason: Literal) -> error.Error {
  error.with_field(error.bad_request("{reason}"), "filter[{at}]")
}

// A listed value, sent back as a filter, is the choice that was counted.
pub proof fn filter_reads_back(state: State, key: Text, choice: Choice, at: Int) {
  require is_sound(state) and is_valid_filter(state, key, choice)
  require choice is :term(_) or numbers.all_read_back()
  claim read_filter(state, at, filter_text(key, choice)) == (key, choice)

  if state.attributes.row(key) is some(attribute) {
    filters.choice_reads_back(attribute.kind, choice)
  }
}

fn filter_text(key: Text, choice: Choice) -> Text { "{key}:{choice.text()}" }
