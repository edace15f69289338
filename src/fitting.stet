// Finds the products that a change to a category or an attribute has left unfit.
import error
import ./products { Misfit }
import ./state { State }
import ./tree

data Unfit { sku: Text, misfit: Misfit }

// Looks at the products of these categories, and of all below them.
fn first_unfit(state: State, tops: [Text]) -> Unfit? {
  for category in Set.of(tops.flat_map(top => tree.subtree(state.categories, top))) {
    if state.product_count(category) == 0 { continue }
    form = state.form(category)
    for row in state.products.all_with_key(it => it.category, category) {
      if row.value().misfit(form) is some(misfit) { return Unfit { sku: row.key(), misfit } }
    }
  }

  none
}

// Refuses a manager's change, and names a product in its way, unless all under `tops` still fit.
pub fn refuse_if_unfit(state: State, tops: [Text]) {
  Unfit { sku, misfit } = first_unfit(state, tops) else return
  refusal = error.conflict("after this change, it {misfit.fault.words}", code: "products_unfit")
  fail error.with_field(refusal, "products.{sku}.attributes.{misfit.attribute}")
}

// Whether every product fits after a change, given that they all did before it.
pub fn all_still_fit(before: State, after: State) -> Bool {
  products_fit = after.products.all_changes(before.products, (_, _, saved) => {
    product = saved else return true
    after.categories.has(product.category) and product.misfit(after.form(product.category)) is none
  })

  categories_fit = after.categories.all_changes(before.categories, (key, _, category) => {
    if category is none { after.product_count(key) == 0 } else { first_unfit(after, [key]) is none }
  })

  attributes_fit = after.attributes.all_changes(before.attributes, (key, _, _) => {
    first_unfit(after, tree.attached_to(after.categories, key)) is none
  })

  products_fit and categories_fit and attributes_fit
}
