// Puts a search's matches in order, and cuts a page from them.
import ./matching
import ./product_routes { ProductView }
import ./scope { Item, Scope }
import ./search_query { Wanted }
import ./state { State }
import ./words

// The page is full if there are enough matches, and has none twice.
pub spec fn is_page_of(page: [ProductView], matches: [Item], wanted: Wanted) -> Bool {
  opaque
  page.size == min(wanted.limit, max(matches.size - wanted.offset, 0))
    and (every shown in page { matches.any(item => item.sku == shown.sku) })
    and every i in 0..page.size, j in 0..i { page[j].sku != page[i].sku }
}

// Every page is cut from one list, so paging through it neither skips a match nor repeats one.
pub spec fn is_cut_from(page: [ProductView], all: [Item], offset: Size) -> Bool {
  opaque
  every i, shown in page { offset + i < all.size and shown.sku == all[offset + i].sku }
}

pub fn page_of(
  state: State,
  take matches: List<Item>,
  searched: Scope,
  wanted: Wanted,
) -> List<ProductView> {
  claim if scope.are_stored(old matches, state) { is_page_of(result, old matches, wanted) }
  claim is_cut_from(result, ranked(state, old matches, searched), wanted.offset)

  if wanted.offset >= matches.size { return [] }
  sorted = ranked(state, matches, searched)
  page = sorted[wanted.offset..].first_items(wanted.limit)
  page.map(item => product_routes.view(state, item.sku, item.product))
}

// Those whose name and SKU match the most words come first. Which order it gives is only tested.
pub fn ranked(state: State, take items: List<Item>, searched: Scope) -> List<Item> {
  claim is_permutation(result, old items)

  var named = Map<Text, Int>()
  for word in searched.words {
    for sku in matching.skus_named(state, word) { named.increment(sku) }
  }

  items.sort_by(item => {
    (-(named.get(item.sku) else 0), words.without_case_or_accents(item.product.name), item.sku[..])
  })

  items
}
