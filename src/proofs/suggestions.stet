// Why a total that's counted among the candidates is what the next search finds.
part of suggestions

proof fn suggestion_is_true(
  suggestion: Suggestion,
  way: Way,
  candidates: [Candidate],
  items: [Item],
  state: State,
  searched: Scope,
  leeway: Leeway,
  chosen: Filters,
) {
  require are_marked(candidates, items, state, leeway.words_at_risk(searched))
  require candidates.any(it => is_shown_by(way, it, chosen))
  require suggestion.total == candidates.count(it => lets_in(way, it, chosen))
  require suggestion == suggest(way, searched, leeway, suggestion.total)
  claim if are_within(items, state, searched, leeway) {
    keeps_its_word(suggestion, state, searched, chosen)
  }

  if not are_within(items, state, searched, leeway) { return }
  some_are_found(way, candidates, chosen)
  next = searched.without(leeway.drops_category, suggestion.drop_words else [])
  prove every found: List<Item> {
    if are_found_by(found, state, next.category, next.words) {
      suggestion.total
        == found.count(item => passes_without(item.product, chosen, way.dropped_filters))
    }
  } by {
    if are_found_by(found, state, next.category, next.words) {
      total_is_true(way, candidates, items, found, state, searched, next, leeway, chosen)
    }
  }
}

proof fn total_is_true(
  way: Way,
  candidates: [Candidate],
  items: [Item],
  found: [Item],
  state: State,
  searched: Scope,
  next: Scope,
  leeway: Leeway,
  chosen: Filters,
) {
  require are_within(items, state, searched, leeway)
    and are_marked(candidates, items, state, leeway.words_at_risk(searched))
  require candidates.any(it => is_shown_by(way, it, chosen))
  require next.category == if leeway.drops_category { none } else { searched.category }
  require every word: Text {
    next.words.has(word)
      == (searched.words.has(word) and not is_dropped(way, leeway.words_at_risk(searched), word))
  }

  require are_found_by(found, state, next.category, next.words)
  claim candidates.count(it => lets_in(way, it, chosen))
    == found.count(item => passes_without(item.product, chosen, way.dropped_filters))

  shown = candidates.find_where(it => is_shown_by(way, it, chosen)) else return
  prove every i in 0..items.size {
    keeps_all(way, candidates[i]) == has_sku(found, items[i].sku)
  } by {
    prove keeps_all(way, candidates[i]) == has_sku(found, items[i].sku) by {
      keeps_the_words_left(
        way,
        candidates[i],
        items[i],
        items[shown],
        state,
        searched,
        next,
        leeway.words_at_risk(searched),
      )
    }
  }

  prove every item in found { has_sku(items, item.sku) }
  counts_line_up(way, candidates, items, found, chosen)
  part_has_same_count(items, found, state, chosen, way.dropped_filters)
}

proof fn some_are_found(way: Way, candidates: [Candidate], chosen: Filters) {
  require candidates.any(it => is_shown_by(way, it, chosen))
  claim candidates.count(it => lets_in(way, it, chosen)) > 0
}

spec fn is_dropped(way: Way, words: [Text], word: Text) -> Bool {
  any i in 0..words.size { words[i] == word and way.keeps.get(i) == false }
}

spec fn keeps_all(way: Way, candidate: Candidate) -> Bool {
  every i, is_kept in way.keeps { not is_kept or candidate.matches.get(i) == true }
}

proof fn keeps_the_words_left(
  way: Way,
  candidate: Candidate,
  item: Item,
  shown: Item,
  state: State,
  searched: Scope,
  next: Scope,
  words: [Text],
) {
  require is_marked(candidate, item, state, words)
  require is_marked(Candidate { item: shown, matches: way.keeps }, shown, state, words)
  require words == searched.words
    or (words.is_empty() and has_words(state, item.sku, item.product, searched.words))
  require every word: Text {
    next.words.has(word) == (searched.words.has(word) and not is_dropped(way, words, word))
  }

  claim keeps_all(way, candidate) == has_words(state, item.sku, item.product, next.words)
}

proof fn counts_line_up(
  way: Way,
  candidates: [Candidate],
  items: [Item],
  found: [Item],
  chosen: Filters,
) {
  require candidates.size == items.size
  require every i in 0..items.size {
    identical(candidates[i].item, items[i])
      and keeps_all(way, candidates[i]) == has_sku(found, items[i].sku)
  }

  claim candidates.count(it => lets_in(way, it, chosen)) == items.count(
    item => has_sku(found, item.sku) and passes_without(item.product, chosen, way.dropped_filters)
  )

  if items.size > 0 {
    counts_line_up(way, candidates[..items.size - 1], items[..items.size - 1], found, chosen)
  }
}

// The two lists may be in different orders.
proof fn part_has_same_count(
  all: [Item],
  some_of: [Item],
  state: State,
  chosen: Filters,
  dropped: [Text],
) {
  require are_stored(all, state) and are_stored(some_of, state)
  require every item in some_of { has_sku(all, item.sku) }
  claim all.count(
    item => has_sku(some_of, item.sku) and passes_without(item.product, chosen, dropped)
  ) == some_of.count(item => passes_without(item.product, chosen, dropped))

  one = all.filter(
    item => has_sku(some_of, item.sku) and passes_without(item.product, chosen, dropped)
  )
  other = some_of.filter(item => passes_without(item.product, chosen, dropped))
  pigeonhole(one, item => item.sku, other.map(item => item.sku))
  pigeonhole(other, item => item.sku, one.map(item => item.sku))
}
