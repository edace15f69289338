// What to drop from a search that matches nothing.
import json { Json }
import ./filters { Filters, passes_without }
import ./matching { Matcher }
import ./scope { Item, Scope }
import ./state { State }
import ./words { as_query }

const max_suggestions = 3

// `matches` says whether the product matches each of the words that may be dropped.
data Candidate { item: Item, matches: List<Bool> }

fn candidates_of(state: State, take items: List<Item>, words: [Text]) -> List<Candidate> {
  var candidates = List<Candidate>()
  for item in take items { candidates.push(Candidate { item, matches: [] }) }
  for word in words {
    matcher = Matcher(state, word)
    for edit it in candidates {
      it.matches.push(matcher.accepts(it.item.sku, it.item.product))
    }
  }

  candidates
}

// One way to get results. It says whether each word is kept, and which attributes lose their
// filters.
data Way { keeps: List<Bool>, dropped_filters: List<Text> }

fn Way.dropped_words(self, words: [Text]) -> List<Text> {
  var dropped = List<Text>()
  for at, word in words {
    if not @keeps[at] { dropped.push(word) }
  }

  dropped
}

fn Way.finds(self, candidate: Candidate, chosen: Filters) -> Bool {
  for at, is_kept in @keeps {
    if is_kept and not candidate.matches[at] { return false }
  }

  filters.passes_but(candidate.item.product, chosen, @dropped_filters)
}

// Returns the ways that drop as few words as possible, and then as few facets, with the most
// results first.
fn best_ways(candidates: [Candidate], words: [Text], chosen: Filters) -> List<Way> {
  // Each product shows one way, which is to drop just the words and the facets that it misses.
  var ways = Map<Way, Int>(), fewest = (Int.max_value(), 0)
  for candidate in candidates {
    missed = filters.missed(candidate.item.product, chosen)
    loss = (candidate.matches.count(is_matched => not is_matched), missed.size)
    if loss < fewest {
      ways.clear()
      fewest = loss
    }

    if loss == fewest {
      ways.increment(Way { keeps: candidate.matches, dropped_filters: missed })
    }
  }

  var ranked = ways.keys()
  ranked.sort_by(way => (-ways[way], way.dropped_words(words).sorted(), way.dropped_filters[..]))
  ranked.truncate(max_suggestions)
  ranked
}

// `drop_words` and `q` are only there if it drops a word. `drop_q` says that it drops them all.
pub data Suggestion {
  drop_filters: List<Text>,
  drop_category: Bool,
  drop_q: Bool,
  drop_words: List<Text>?,
  q: Text?,
  total: Int,
}

pub Suggestion is Json

// A search that follows the suggestion gets the total that it states, which isn't 0.
pub spec fn keeps_its_word(
  suggestion: Suggestion,
  state: State,
  searched: Scope,
  chosen: Filters,
) -> Bool {
  items = searched.without(suggestion.drop_category, suggestion.drop_words else []).items(state)
  suggestion.total > 0
    and suggestion.total
      == items.count(item => passes_without(item.product, chosen, suggestion.drop_filters))
}

// Returns the best ways to get some of the items, by dropping filters and any of `words`.
fn relax(
  state: State,
  take items: List<Item>,
  words: [Text],
  chosen: Filters,
  drop_category: Bool,
) -> List<Suggestion> {
  candidates = candidates_of(state, items, words)
  best_ways(candidates, words, chosen).map(way => {
    dropped = way.dropped_words(words)
    left = words.filter(word => not dropped.has(word))
    Suggestion {
      drop_filters: way.dropped_filters,
      drop_category,
      drop_q: not dropped.is_empty() and left.is_empty(),
      drop_words: if dropped.is_empty() { none } else { dropped },
      q: if dropped.is_empty() { none } else { as_query(left) },
      total: candidates.count(candidate => way.finds(candidate, chosen)),
    }
  })
}

// The category and the words say what the shopper came for, so they're only dropped if they find
// nothing even with no filters. The words are the last to go. `items` is what the scope has.
pub fn for_search(
  state: State,
  searched: Scope,
  take items: List<Item>,
  chosen: Filters,
) -> List<Suggestion> {
  proved require identical(items, searched.items(state))
  claim every suggestion in result { keeps_its_word(suggestion, state, searched, chosen) }
  claim if scope.is_known(state, searched.category) {
    result.is_empty() == every sku: Text { state.products.row(sku) is none }
  }

  claim every suggestion in result {
    if suggestion.drop_category or suggestion.drop_words is not none {
      searched.items(state).is_empty()
    }
  }

  claim every suggestion in result {
    if suggestion.drop_words is not none { searched.without(true, []).items(state).is_empty() }
  }

  claim every suggestion in result {
    if suggestion.drop_category and suggestion.drop_words is not none {
      searched.without(false, searched.words).items(state).is_empty()
    }
  }

  if not items.is_empty() { return relax(state, items, [], chosen, drop_category: false) }
  if searched.category is not none {
    elsewhere = searched.without(true, []).items(state)
    if not elsewhere.is_empty() {
      return relax(state, elsewhere, [], chosen, drop_category: true)
    }
  }

  nearby = searched.without(false, searched.words).items(state)
  if not nearby.is_empty() {
    return relax(state, nearby, searched.words, chosen, drop_category: false)
  }

  everything = searched.without(true, searched.words).items(state)
  relax(state, everything, searched.words, chosen, drop_category: true)
}
