// What to drop from a search that matches nothing.
part proofs/suggestions

import json { Json }
import ./filters { Filters, passes_without }
import ./matching { Matcher }
import ./scope { Item, Scope, are_found_by, are_stored, has_sku, has_word, has_words }
import ./state { State }
import ./words { as_query }

const max_suggestions = 3

// `matches` says whether the product matches each of the words that may be dropped.
data Candidate { item: Item, matches: List<Bool> }

spec fn is_marked(candidate: Candidate, item: Item, state: State, words: [Text]) -> Bool {
  identical(candidate.item, item)
    and candidate.matches.size == words.size
    and every i, word in words {
      candidate.matches[i] == has_word(state, item.sku, item.product, word)
    }
}

spec fn are_marked(candidates: [Candidate], items: [Item], state: State, words: [Text]) -> Bool {
  candidates.size == items.size
    and every i, item in items { is_marked(candidates[i], item, state, words) }
}

fn candidates_of(state: State, items: [Item], words: [Text]) -> List<Candidate> {
  claim are_marked(result, items, state, words)

  var candidates = items.map(item => Candidate { item, matches: [] })
  for word in words {
    matcher = Matcher(state, word)
    for at, item in items {
      candidates[at].matches.push(matcher.accepts(item.sku, item.product))
    }
  }

  candidates
}

// One way to get results. It says whether each word is kept, and which attributes lose their
// filters.
data Way { keeps: List<Bool>, dropped_filters: List<Text> }

fn Way.dropped_words(self, words: [Text]) -> List<Text> {
  claim every word: Text {
    result.has(word) == any i in 0..words.size { words[i] == word and not @keeps[i] }
  }

  var dropped = List<Text>()
  for at, word in words {
    if not @keeps[at] { dropped.push(word) }
  }

  dropped
}

spec fn lets_in(way: Way, candidate: Candidate, chosen: Filters) -> Bool {
  (every i, is_kept in way.keeps { not is_kept or candidate.matches.get(i) == true })
    and passes_without(candidate.item.product, chosen, way.dropped_filters)
}

fn Way.finds(self, candidate: Candidate, chosen: Filters) -> Bool {
  claim result == lets_in(self, candidate, chosen)

  for at, is_kept in @keeps {
    if is_kept and not candidate.matches[at] { return false }
  }

  filters.passes_but(candidate.item.product, chosen, @dropped_filters)
}

spec fn is_shown_by(way: Way, candidate: Candidate, chosen: Filters) -> Bool {
  way.keeps == candidate.matches
    and passes_without(candidate.item.product, chosen, way.dropped_filters)
}

// Returns the ways that drop as few words as possible, and then as few facets, with the most
// results first.
fn best_ways(candidates: [Candidate], words: [Text], chosen: Filters) -> List<Way> {
  claim result.is_empty() == candidates.is_empty()
  claim every way in result { candidates.any(it => is_shown_by(way, it, chosen)) }

  // Each product shows one way, which is to drop just the words and the facets that it misses.
  var ways = Map<Way, Int>(), fewest = (Int.max_value(), 0)
  for at, candidate in candidates {
    invariant ways.is_empty() == (at == 0) and (at > 0 or fewest.0 == Int.max_value())
    invariant every way, _ in ways { candidates.any(it => is_shown_by(way, it, chosen)) }

    missed = filters.missed(candidate.item.product, chosen)
    loss = (candidate.matches.count(is_matched => not is_matched), missed.size)
    if loss < fewest {
      ways.clear()
      fewest = loss
    }

    if loss == fewest {
      ways.increment(Way { keeps: candidate.matches, dropped_filters: missed })
    }
  }

  var ranked = ways.keys()
  ranked.sort_by(way => (-ways[way], way.dropped_words(words).sorted(), way.dropped_filters[..]))
  ranked.truncate(max_suggestions)
  ranked
}

// `drop_words` and `q` are only there if it drops a word. `drop_q` says that it drops them all.
pub data Suggestion {
  drop_filters: List<Text>,
  drop_category: Bool,
  drop_q: Bool,
  drop_words: List<Text>?,
  q: Text?,
  total: Int,
}

pub Suggestion is Json

// A search that follows the suggestion gets the total that it states, which isn't 0.
pub spec fn keeps_its_word(
  suggestion: Suggestion,
  state: State,
  searched: Scope,
  chosen: Filters,
) -> Bool {
  next = searched.without(suggestion.drop_category, suggestion.drop_words else [])
  suggestion.total > 0
    and suggestion.q
      == (if suggestion.drop_words is none { none } else { some(as_query(next.words)) })
    and suggestion.drop_q == (suggestion.drop_words is not none and next.words.is_empty())
    and every found: List<Item> {
      if are_found_by(found, state, next.category, next.words) {
        suggestion.total
          == found.count(item => passes_without(item.product, chosen, suggestion.drop_filters))
      }
    }
}

// There are some exactly if nothing matches and the catalog has a product.
pub spec fn are_true_suggestions(
  given: [Suggestion],
  state: State,
  searched: Scope,
  chosen: Filters,
  total: Int,
) -> Bool {
  (every suggestion in given { keeps_its_word(suggestion, state, searched, chosen) })
    and given.is_empty() == (total > 0 or every sku: Text { state.products.row(sku) is none })
}

// What may be dropped besides filters. The shopper would sooner lose what's in an earlier row.
table Leeway         | drops_category: Bool | may_drop_words: Bool {
  only_filters       | false                | false
  category           | true                 | false
  words              | false                | true
  category_and_words | true                 | true
}

fn Leeway.words_at_risk(self, searched: Scope) -> List<Text> {
  if @may_drop_words { copy searched.words } else { [] }
}

// Returns what's left of the search once all of that is dropped.
fn Leeway.widen(self, searched: Scope) -> Scope {
  searched.without(@drops_category, @words_at_risk(searched))
}

// The items are those that the search finds with all of that dropped.
spec fn are_within(items: [Item], state: State, searched: Scope, leeway: Leeway) -> Bool {
  top = if leeway.drops_category { none } else { searched.category }
  scope.is_known(state, top)
    and if leeway.may_drop_words {
      are_found_by(items, state, top, [])
    } else {
      are_found_by(items, state, top, searched.words)
    }
}

fn suggest(way: Way, searched: Scope, leeway: Leeway, total: Int) -> Suggestion {
  dropped = way.dropped_words(leeway.words_at_risk(searched))
  left = searched.without(leeway.drops_category, dropped).words
  Suggestion {
    drop_filters: way.dropped_filters,
    drop_category: leeway.drops_category,
    drop_q: not dropped.is_empty() and left.is_empty(),
    drop_words: if dropped.is_empty() { none } else { dropped },
    q: if dropped.is_empty() { none } else { as_query(left) },
    total,
  }
}

// Returns the best ways to get some of the items.
fn relax(
  state: State,
  searched: Scope,
  chosen: Filters,
  items: [Item],
  leeway: Leeway,
) -> List<Suggestion> {
  claim result.is_empty() == items.is_empty()
  claim every suggestion in result {
    suggestion.drop_category == leeway.drops_category
      and (suggestion.drop_words is none or not leeway.words_at_risk(searched).is_empty())
  }

  claim if are_within(items, state, searched, leeway) {
    every suggestion in result { keeps_its_word(suggestion, state, searched, chosen) }
  }

  at_risk = leeway.words_at_risk(searched)
  candidates = candidates_of(state, items, at_risk)
  best_ways(candidates, at_risk, chosen).map(way => {
    total = candidates.count(candidate => way.finds(candidate, chosen))
    suggestion = suggest(way, searched, leeway, total)
    proof suggestion_is_true(suggestion, way, candidates, items, state, searched, leeway, chosen)
    suggestion
  })
}

// The category and the words say what the shopper came for, so they're only dropped if they find
// nothing even with no filters. The words are the last to go. `items` is what the scope has.
pub fn for_search(
  state: State,
  searched: Scope,
  items: [Item],
  chosen: Filters,
) -> List<Suggestion> {
  proved require identical(items, searched.items(state))
  proved require if scope.is_known(state, searched.category) {
    are_found_by(items, state, searched.category, searched.words)
  }

  claim if scope.is_known(state, searched.category) {
    every suggestion in result { keeps_its_word(suggestion, state, searched, chosen) }
  }

  claim if scope.is_known(state, searched.category) {
    result.is_empty() == every sku: Text { state.products.row(sku) is none }
  }

  claim every suggestion in result {
    if suggestion.drop_category or suggestion.drop_words is not none {
      searched.items(state).is_empty()
    }
  }

  claim every suggestion in result {
    if suggestion.drop_words is not none { searched.without(true, []).items(state).is_empty() }
  }

  claim every suggestion in result {
    if suggestion.drop_category and suggestion.drop_words is not none {
      searched.without(false, searched.words).items(state).is_empty()
    }
  }

  if not items.is_empty() { return relax(state, searched, chosen, items, :only_filters) }
  leeways: [Leeway; 3] = [:category, :words, :category_and_words]
  for at, leeway in leeways {
    // Each that was tried found nothing, so in the end the catalog is known to be empty.
    invariant if scope.is_known(state, searched.category) {
      every i in 0..at { are_within([], state, searched, leeways[i]) }
    }

    wider = leeway.widen(searched)
    if wider == searched { continue }  // There's nothing of that kind to drop.
    found = wider.items(state)
    prove if scope.is_known(state, searched.category) and found.size > 0 {
      state.products.row(found[0].sku) is not none
    }

    if not found.is_empty() { return relax(state, searched, chosen, found, leeway) }
  }

  []
}
