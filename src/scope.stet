// The products that a search looks at, before any filter.
import ./products { Product }
import ./state { State }
import ./tree

pub data Item { sku: Text, product: Frozen<Product> }

// A category stands for everything below it too, and none for the whole catalog.
pub data Scope { category: Text? }

pub fn Scope.items(self, state: State) -> List<Item> {
  top = @category
    else return state.products.all().map(row => Item { sku: row.key(), product: row.value() })

  tree.subtree(state.categories, top).flat_map(category => {
    rows = state.products.all_with_key(it => it.category, category)
    rows.map(row => Item { sku: row.key(), product: row.value() })
  })
}
