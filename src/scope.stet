// The products that a search looks at, before any filter.
import ./products { Product }
import ./state { State }
import ./tree

pub data Item { sku: Text, product: Frozen<Product> }

// A category stands for everything below it too, and none for the whole catalog. Each of `words`
// has to begin a word of the product's name or SKU.
pub data Scope { category: Text?, words: List<Text> }

pub fn Scope.items(self, state: State) -> List<Item> {
  if @words.is_empty() { return in_category(state, @category) }
  var found = with_words(state, @words)
  if @category is some(top) {
    categories = Set.of(tree.subtree(state.categories, top))
    found.retain(item => categories.has(item.product.category))
  }

  found
}

fn in_category(state: State, top: Text?) -> List<Item> {
  key = top
    else return state.products.all().map(row => Item { sku: row.key(), product: row.value() })
  tree.subtree(state.categories, key).flat_map(category => {
    rows = state.products.all_with_key(it => it.category, category)
    rows.map(row => Item { sku: row.key(), product: row.value() })
  })
}

fn with_words(state: State, words: [Text]) -> List<Item> {
  var skus = skus_with(state, words[0])
  for word in words[1..] { skus = skus.intersection(skus_with(state, word)) }
  state.products.get_all(skus.keys()).map(((sku, product)) => Item { sku, product })
}

fn skus_with(state: State, start: Str) -> Set<Text> {
  Set.of(state.products.all_by(it => it.word).with_prefix(start).keys())
}
