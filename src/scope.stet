// The products that a search looks at, before any filter.
import ./matching { Matcher }
import ./products { Product }
import ./state { State }
import ./tree

pub data Item { sku: Text, product: Frozen<Product> }

// A category stands for everything below it too, and none for the whole catalog. A product has
// to match each of `words`.
pub data Scope { category: Text?, words: List<Text> }

pub fn Scope.without(self, drop_category: Bool, drop_words: [Text]) -> Scope {
  claim result.category == if drop_category { none } else { @category }
  claim result.words == @words.filter(word => not drop_words.has(word))

  Scope {
    category: if drop_category { none } else { @category },
    words: @words.filter(word => not drop_words.has(word)),
  }
}

spec fn is_placed_in(state: State, product: Product, top: Text?) -> Bool {
  if top is some(key) { tree.is_within(state.categories, product.category, key) } else { true }
}

// What a Matcher finds in the indexes of words is only tested.
pub spec fn has_word(state: State, sku: Text, product: Product, word: Text) -> Bool {
  Matcher(state, word).accepts(sku, product)
}

pub spec fn has_words(state: State, sku: Text, product: Product, words: [Text]) -> Bool {
  every word in words { has_word(state, sku, product, word) }
}

// Each item is a product as it's now stored, and none comes twice.
pub spec fn are_stored(items: [Item], state: State) -> Bool {
  (every item in items { identical(state.products.row(item.sku), some(item.product)) })
    and every i in 0..items.size, j in 0..i { items[j].sku != items[i].sku }
}

pub spec fn has_sku(items: [Item], sku: Text) -> Bool { items.any(item => item.sku == sku) }

pub spec fn is_known(state: State, top: Text?) -> Bool {
  tree.is_tree(state.categories) and if top is some(key) { state.categories.has(key) } else { true }
}

// The items are just the products that are in the category and have the words.
pub spec fn are_found_by(items: [Item], state: State, top: Text?, words: [Text]) -> Bool {
  are_stored(items, state) and every sku: Text {
    if state.products.row(sku) is some(product) {
      has_sku(items, sku)
        == (is_placed_in(state, product, top) and has_words(state, sku, product, words))
    }
  }
}

pub fn Scope.items(self, state: State) -> List<Item> {
  claim if is_known(state, @category) { are_found_by(result, state, @category, @words) }

  if @words.is_empty() { return in_category(state, @category) }
  var found = with_word(state, @category, @words[0])
  for at in 1..@words.size {
    if found.is_empty() { break }
    matcher = Matcher(state, @words[at])
    found.retain(item => matcher.accepts(item.sku, item.product))
  }

  found
}

fn with_word(state: State, top: Text?, word: Text) -> List<Item> {
  claim if is_known(state, top) { are_found_by(result, state, top, [word]) }

  matcher = Matcher(state, word)

  // If the word can only match a name or a SKU, there's no need to look at every product.
  if matcher.only_skus() is some(skus) { return within(state, top, look_up(state, skus)) }
  var found = in_category(state, top)
  found.retain(item => matcher.accepts(item.sku, item.product))
  found
}

fn within(state: State, top: Text?, take items: List<Item>) -> List<Item> {
  claim if is_known(state, top) and are_stored(old items, state) {
    are_stored(result, state) and every sku: Text {
      if state.products.row(sku) is some(product) {
        has_sku(result, sku) == (has_sku(old items, sku) and is_placed_in(state, product, top))
      }
    }
  }

  if top is some(key) {
    categories = Set.of(tree.subtree(state.categories, key))
    items.retain(item => categories.has(item.product.category))
  }

  items
}

fn in_category(state: State, top: Text?) -> List<Item> {
  claim if is_known(state, top) { are_found_by(result, state, top, []) }

  key = top
    else return state.products.all().map(row => Item { sku: row.key(), product: row.value() })
  in_any_of(state, tree.subtree(state.categories, key))
}

fn in_any_of(state: State, categories: [Text]) -> List<Item> {
  claim if tree.has_no_repeats(categories) { are_stored(result, state) }
  claim every sku: Text {
    has_sku(result, sku) == (state.products.row(sku) is some(it) and categories.has(it.category))
  }

  var items = List<Item>()
  for at, category in categories {
    invariant every sku: Text {
      has_sku(items, sku)
        == (state.products.row(sku) is some(it) and categories[..at].has(it.category))
    }

    items.append(directly_in(state, category))
  }

  items
}

fn directly_in(state: State, category: Text) -> List<Item> {
  claim are_stored(result, state)
  claim every sku: Text {
    has_sku(result, sku) == (state.products.row(sku) is some(it) and it.category == category)
  }

  rows = state.products.all_with_key(it => it.category, category)
  rows.map(row => Item { sku: row.key(), product: row.value() })
}

fn look_up(state: State, skus: [Text]) -> List<Item> {
  claim if tree.has_no_repeats(skus) { are_stored(result, state) }
  claim every sku: Text {
    has_sku(result, sku) == (skus.has(sku) and state.products.row(sku) is not none)
  }

  skus.filter_map(sku => Item { sku, product: try state.products.get(sku) })
}
