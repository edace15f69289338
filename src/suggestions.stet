// What to drop from a search that matches nothing.
import json { Json }
import ./filters { Filters, passes_without }
import ./scope { Item, Scope }
import ./state { State }

const max_suggestions = 3

// Dropping the filters on these attributes leaves `total` results.
pub data Relaxed { dropped: List<Text>, total: Int }

// Returns the ways to get results by dropping as few facets as possible, with the most results
// first.
pub fn relax(items: [Item], chosen: Filters) -> List<Relaxed> {
  claim result.is_empty() == items.is_empty()
  claim every relaxed in result {
    relaxed.total > 0
      and relaxed.total
        == items.count(item => passes_without(item.product, chosen, relaxed.dropped))
  }

  // Each product shows one way, which is to drop just the facets that it misses.
  var ways = Map<List<Text>, Int>(), fewest = Int.max_value()
  for at, item in items {
    invariant ways.is_empty() == (at == 0) and (at > 0 or fewest == Int.max_value())
    invariant every way, _ in ways { items.any(it => passes_without(it.product, chosen, way)) }

    dropped = filters.missed(item.product, chosen)
    if dropped.size < fewest {
      ways.clear()
      fewest = dropped.size
    }

    if dropped.size == fewest { ways.increment(dropped) }
  }

  ranked = ways.keys().sorted_by(dropped => (-ways[dropped], dropped[..]))
  ranked.first_items(max_suggestions).map(dropped => Relaxed {
    dropped,
    total: items.count(item => filters.passes_but(item.product, chosen, dropped)),
  })
}

pub data Suggestion { drop_filters: List<Text>, drop_category: Bool, drop_q: Bool, total: Int }
pub Suggestion is Json

// A search that follows the suggestion gets the total that it states, which isn't 0.
pub spec fn keeps_its_word(
  suggestion: Suggestion,
  state: State,
  searched: Scope,
  chosen: Filters,
) -> Bool {
  items = searched.without(suggestion.drop_category, suggestion.drop_q).items(state)
  suggestion.total > 0
    and suggestion.total
      == items.count(item => passes_without(item.product, chosen, suggestion.drop_filters))
}

// The category and the words say what the shopper came for, so they're only dropped if they find
// nothing even with no filters. The words are the last to go.
pub fn for_search(state: State, searched: Scope, chosen: Filters) -> List<Suggestion> {
  claim every suggestion in result { keeps_its_word(suggestion, state, searched, chosen) }
  claim if scope.is_known(state, searched.category) {
    result.is_empty() == every sku: Text { state.products.row(sku) is none }
  }

  claim every suggestion in result {
    if suggestion.drop_category or suggestion.drop_q {
      searched.without(false, false).items(state).is_empty()
    }
  }

  claim every suggestion in result {
    if suggestion.drop_q { searched.without(true, false).items(state).is_empty() }
  }

  claim every suggestion in result {
    if suggestion.drop_category and suggestion.drop_q {
      searched.without(false, true).items(state).is_empty()
    }
  }

  for (drop_category, drop_q) in [(false, false), (true, false), (false, true), (true, true)] {
    ways = relax(searched.without(drop_category, drop_q).items(state), chosen)
    if not ways.is_empty() {
      return ways.map(way => {
        Suggestion { drop_filters: way.dropped, drop_category, drop_q, total: way.total }
      })
    }
  }

  []
}
