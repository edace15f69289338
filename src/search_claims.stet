// What has to be true of a search's reply.
part of search_routes

// The page is full if there are enough matches, and has none twice.
spec fn is_page_of(page: [ProductView], matches: [Item], wanted: Wanted) -> Bool {
  opaque
  page.size == min(wanted.limit, max(matches.size - wanted.offset, 0))
    and (every shown in page { matches.any(item => item.sku == shown.sku) })
    and every i in 0..page.size, j in 0..i { page[j].sku != page[i].sku }
}

// Every page is cut from one list, so paging through it neither skips a match nor repeats one.
spec fn is_cut_from(page: [ProductView], all: [Item], offset: Size) -> Bool {
  opaque
  every i, shown in page { offset + i < all.size and shown.sku == all[offset + i].sku }
}

spec fn true_count_within(state: State, top: Text, items: [Item]) -> Int {
  items.count(item => tree.is_within(state.categories, item.product.category, top))
}

// Just the children that have matches are listed, each once and with its count.
spec fn are_true_subcategories(
  views: [SubcategoryView],
  state: State,
  parent: Str?,
  matches: [Item],
) -> Bool {
  opaque
  (every view in views { view.count == true_count_within(state, view.key, matches) })
    and (every i in 0..views.size, j in 0..i { views[j].key != views[i].key })
    and every key: Text {
      views.any(view => view.key == key)
        == (state.categories.row(key) is some(child)
          and child.parent == parent
          and true_count_within(state, key, matches) > 0)
    }
}

spec fn are_true_facets(views: [FacetView], state: State, items: [Item], chosen: Filters) -> Bool {
  opaque
  (every view in views { is_true_facet(view, state, items, chosen) })
    and (every key, _ in chosen { views.any(view => view.attribute == key) })
    and every i in 0..views.size, j in 0..i { views[j].attribute != views[i].attribute }
}

// There are no more facets than there's room for, and one that could narrow the results is only
// left out for want of room.
spec fn fills_its_room(
  views: [FacetView],
  all: [Facet],
  chosen: Filters,
  total: Int,
  room: Int,
) -> Bool {
  opaque
  offered = views.count(view => not chosen.has(view.attribute))
  offered == room
    or (offered < room and every facet in all {
      if facet.entries.any(entry => 0 < entry.count < total) {
        views.any(view => view.attribute == facet.key)
      }
    })
}

// It writes out an accurate facet, each of whose values can be sent back (see filter_reads_back).
spec fn is_true_facet(view: FacetView, state: State, items: [Item], chosen: Filters) -> Bool {
  opaque
  any facet: Facet {
    facets.is_accurate(facet, items, chosen)
      and writes_out(view, facet)
      and facets.lists_manager_bands(facet, state, items, chosen)
      and every entry in facet.entries { is_valid_filter(state, facet.key, entry.choice) }
  }
}

spec fn writes_out(view: FacetView, facet: Facet) -> Bool {
  view.attribute == facet.key
    and view.values.size == facet.entries.size
    and every i, entry in facet.entries {
      view.values[i].value == entry.choice.text()
        and view.values[i].count == entry.count
        and view.values[i].selected == entry.is_selected
    }
}

spec fn are_true_suggestions(
  given: [Suggestion],
  state: State,
  searched: Scope,
  chosen: Filters,
  total: Int,
) -> Bool {
  (every suggestion in given {
    suggestions.keeps_its_word(suggestion, state, searched, chosen)
  }) and given.is_empty() == (total > 0 or every sku: Text { state.products.row(sku) is none })
}

proof fn view_is_true(view: FacetView, facet: Facet, state: State, items: [Item], chosen: Filters) {
  require is_sound(state) and scope.are_stored(items, state) and are_valid_filters(state, chosen)
  require facets.is_accurate(facet, items, chosen) and writes_out(view, facet)
  require facets.lists_manager_bands(facet, state, items, chosen)
  require state.attributes.row(facet.key) is not none
  claim is_true_facet(view, state, items, chosen)

  if state.attributes.row(facet.key) is some(attribute) {
    facets.lists_only_choices(facet, items, chosen, attribute.kind)
  }
}

proof fn counts_add_up(keys: [Text], counts: Map<Text, Int>, items: [Item]) {
  require tree.has_no_repeats(keys)
  require every key: Text {
    (counts.get(key) else 0) == items.count(item => item.product.category == key)
  }

  claim keys.sum(key => counts.get(key) else 0)
    == items.count(item => keys.has(item.product.category))

  if keys.size > 0 { counts_add_up(keys[..keys.size - 1], counts, items) }
}
