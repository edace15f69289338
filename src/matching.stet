// Which products one word of a search matches. A product's index has only its name and SKU, and the
// rest is looked up for each search, so a manager's change leaves nothing out of date.
import ./products { Product }
import ./state { State }
import ./tree

// Returns the products whose name or SKU has a word that begins with this one.
pub fn skus_named(state: State, word: Str) -> Set<Text> {
  Set.of(state.products.all_by(it => it.word).with_prefix(word).keys())
}

// What a word stands for in the tree.
pub type Meaning { categories: Set<Text> }

pub fn meaning_of(state: State, word: Str) -> Meaning {
  Meaning { categories: categories_called(state, word) }
}

pub fn Meaning.is_empty(self) -> Bool { @categories.is_empty() }

fn Meaning.describes(self, product: Product) -> Bool { @categories.has(product.category) }

// Returns each category whose name the word matches, and all below those.
fn categories_called(state: State, word: Str) -> Set<Text> {
  var keys = Set.of(state.categories.all_by(it => it.word).with_prefix(word).keys()), done = 0
  while done < keys.size {
    keys.extend(tree.children(state.categories, keys.key_at(done)))
    done += 1
  }

  keys
}

// This can be as large as the catalog, so a search holds one at a time.
pub type Matcher { named: Set<Text>, meaning: Meaning }

pub fn Matcher.new(state: State, word: Str) -> Matcher {
  Matcher { named: skus_named(state, word), meaning: meaning_of(state, word) }
}

pub fn Matcher.accepts(self, sku: Str, product: Product) -> Bool {
  @named.has(sku) or @meaning.describes(product)
}
