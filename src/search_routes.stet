// The route by which shoppers search.
part search_claims

import json { Json }
import system
import server/http { Anyone, Request }
import server/verbs { Verbs }
import ./facets { Facet }
import ./filters { Filters, passes_all }
import ./matching
import ./product_routes { ProductView }
import ./ranking
import ./scope { Item, Scope }
import ./search_query { Wanted, are_valid_filters, is_valid_filter, read_filters, read_scope }
import ./soundness { is_sound }
import ./state { database, State }
import ./suggestions { Suggestion }
import ./texts { SavedText }
import ./tree
import ./words

pub fn add_routes(edit router: http.Router<Text>) {
  // A search that ends just at its CPU limit can get a 500, so that's beyond the 30 s that a
  // request may last. `database.read` lets other requests go on meanwhile. A search takes memory
  // for each product that it looks at, so only the server's own limit on memory applies.
  limits = http.Options { cpu: 60s, memory: system.no_limit }
  router.with(limits, group => group.read("GET /search", search))
}

// To choose a value, a client adds `filter=ATTRIBUTE:VALUE` to its query.
data EntryView { value: Text, count: Int, selected: Bool }
data FacetView { attribute: Text, label: SavedText, unit: SavedText?, values: List<EntryView> }
data SubcategoryView { key: Text, name: SavedText, count: Int }

data Results is Json {
  total: Int,
  products: List<ProductView>,
  subcategories: List<SubcategoryView>,
  facets: List<FacetView>,
  suggestions: List<Suggestion>,
}

fn search(_: Anyone, request: Request, wanted: Wanted) -> Results {
  database.read(request, state => answer(state, wanted))
}

fn answer(state: State, wanted: Wanted) -> Results {
  // Every part of the reply is about the same products and the same filters.
  claim if succeeds and is_sound(state) {
    searched = read_scope(state, wanted)
    chosen = read_filters(state, wanted.filter)
    items = searched.items(state)
    matches = items.filter(item => passes_all(item.product, chosen))
    searched.category == wanted.category
      and searched.words == words.of_query(wanted.q).keys()
      and scope.are_found_by(items, state, wanted.category, searched.words)
      and result.total == matches.size
      and is_page_of(result.products, matches, wanted)
      and is_cut_from(result.products, in_order(state, matches, searched), wanted.offset)
      and are_true_subcategories(result.subcategories, state, wanted.category, matches)
      and are_true_facets(result.facets, state, items, chosen)
      and fills_its_room(
        result.facets,
        facets.all_of(state, items, chosen),
        chosen,
        result.total,
        wanted.facets,
      )
      and are_true_suggestions(result.suggestions, state, searched, chosen, result.total)
  }

  searched = read_scope(state, wanted)
  chosen = read_filters(state, wanted.filter)
  items = searched.items(state)
  matches = items.filter(item => filters.passes(item.product, chosen))
  Results {
    total: matches.size,
    subcategories: subcategories_of(state, searched.category, matches),
    facets: facets_of(state, items, chosen, matches.size, wanted.facets),
    suggestions: if matches.is_empty() {
      suggestions.for_search(state, searched, items, chosen)
    } else {
      []
    },
    products: page_of(state, matches, searched, wanted),
  }
}

fn page_of(
  state: State,
  take matches: List<Item>,
  searched: Scope,
  wanted: Wanted,
) -> List<ProductView> {
  claim if scope.are_stored(old matches, state) { is_page_of(result, old matches, wanted) }
  claim is_cut_from(result, in_order(state, old matches, searched), wanted.offset)

  if wanted.offset >= matches.size { return [] }
  sorted = in_order(state, matches, searched)
  page = sorted[wanted.offset..].first_items(wanted.limit)
  page.map(item => product_routes.view(state, item.sku, item.product))
}

// Those whose name and SKU match the most words come first. Which order it gives is only tested.
fn in_order(state: State, take items: List<Item>, searched: Scope) -> List<Item> {
  claim is_permutation(result, old items)

  var named = Map<Text, Int>()
  for word in searched.words {
    for sku in matching.skus_named(state, word) { named.increment(sku) }
  }

  items.sort_by(item => {
    (-(named.get(item.sku) else 0), words.without_case_or_accents(item.product.name), item.sku[..])
  })

  items
}

// Counts the matches in each child of the category, and leaves out a child that has none.
fn subcategories_of(state: State, parent: Str?, matches: [Item]) -> List<SubcategoryView> {
  claim if tree.is_tree(state.categories) and parent != "" {
    are_true_subcategories(result, state, parent, matches)
  }

  counts = counts_by_category(matches)
  keys = tree.children(state.categories, parent)
  var views = List<SubcategoryView>()
  for at, key in keys {
    invariant if tree.is_tree(state.categories) {
      every view in views { view.count == true_count_within(state, view.key, matches) }
    }

    invariant if tree.is_tree(state.categories) {
      every each_key: Text {
        views.any(view => view.key == each_key)
          == (keys[..at].has(each_key) and true_count_within(state, each_key, matches) > 0)
      }
    }

    invariant every view in views { keys[..at].has(view.key) }
    invariant every i in 0..views.size, j in 0..i { views[j].key != views[i].key }

    child = state.categories.get(key) else panic("an index only has rows that exist")
    count = count_within(state, key, counts, matches)
    if count > 0 { views.push(SubcategoryView { key, name: child.name, count }) }
  }

  prove if tree.is_tree(state.categories) {
    every key in keys { tree.parent_of(state.categories, key) != "" }
  } by {
    prove every key in keys { tree.parent_of(state.categories, key) != "" } by {
      if tree.parent_of(state.categories, key) is some(above) {
        tree.child_extends_lineage(state.categories, key, above)
      }
    }
  }

  views
}

fn counts_by_category(items: [Item]) -> Map<Text, Int> {
  claim every key: Text {
    (result.get(key) else 0) == items.count(item => item.product.category == key)
  }

  var counts = Map<Text, Int>()
  for item in items { counts.increment(item.product.category) }
  counts
}

// Adds up the counts of a category and all below it. Only the proof reads `items`.
fn count_within(state: State, top: Text, counts: Map<Text, Int>, items: [Item]) -> Int {
  proved require every key: Text {
    (counts.get(key) else 0) == items.count(item => item.product.category == key)
  }

  claim if tree.is_tree(state.categories) and state.categories.has(top) {
    result == true_count_within(state, top, items)
  }

  keys = tree.subtree(state.categories, top)
  prove if tree.has_no_repeats(keys) {
    keys.sum(key => counts.get(key) else 0) == items.count(item => keys.has(item.product.category))
  } by {
    counts_add_up(keys, counts, items)
  }

  keys.sum(key => counts.get(key) else 0)
}

fn facets_of(
  state: State,
  items: [Item],
  chosen: Filters,
  total: Size,
  wanted: Size,
) -> List<FacetView> {
  claim if is_sound(state) and scope.are_stored(items, state) and are_valid_filters(state, chosen) {
    are_true_facets(result, state, items, chosen)
  }

  claim fills_its_room(result, facets.all_of(state, items, chosen), chosen, total, wanted)

  shown = ranking.best(facets.all_of(state, items, chosen), chosen, total, wanted)
  views = facet_views(state, shown)
  prove views.count(view => not chosen.has(view.attribute))
    == shown.count(facet => not chosen.has(facet.key))
  prove if is_sound(state) and scope.are_stored(items, state) and are_valid_filters(state, chosen) {
    every i in 0..views.size { is_true_facet(views[i], state, items, chosen) }
  } by {
    prove every i in 0..views.size { is_true_facet(views[i], state, items, chosen) } by {
      view_is_true(views[i], shown[i], state, items, chosen)
    }
  }

  views
}

fn facet_views(state: State, shown: [Facet]) -> List<FacetView> {
  claim result.size == shown.size
  claim every i, facet in shown {
    writes_out(result[i], facet) and state.attributes.row(facet.key) is not none
  }

  shown.map(facet => facet_view(state, facet))
}

fn facet_view(state: State, facet: Facet) -> FacetView {
  claim writes_out(result, facet) and state.attributes.row(facet.key) is not none

  attribute = state.attribute(facet.key)
  FacetView {
    attribute: facet.key,
    label: attribute.label,
    unit: if attribute.kind is :number(number) { number.unit } else { none },
    values: facet.entries.map(entry => {
      EntryView { value: entry.choice.text(), count: entry.count, selected: entry.is_selected }
    }),
  }
}
