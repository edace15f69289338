// Finds a product that a change to a category or an attribute has left unfit. Other writers wait
// for such a change, so it asks the indexes, and doesn't read every product.
import error
import server/store
import ./products { Misfit, ProductIndexes }
import ./state { State }
import ./tree

pub data Unfit { sku: Text, misfit: Misfit }

// Returns one SKU for each different key of an index, of the keys that begin with `first_part`.
inline fn samples<I: store.SavedKey>(
  state: State,
  by: pure fn(ProductIndexes) -> store.Index<I>,
  first_part: store.Prefix<I>,
) -> List<(I, Text)> {
  var found = List<(I, Text)>()
  loop {
    var rows = state.products.all_by(by).under(first_part)
    if found.last() is some((key, _)) { rows = rows.after(key) }
    row = rows.next() else return found
    found.push((row.walk_key(), row.key()))
  }
}

// Looks for a product whose value the attribute no longer allows.
pub fn after_redefining(state: State, attribute: Text) -> Unfit? {
  kind = state.attribute(attribute).kind
  for (_, sku) in samples(state, it => it.value_shape, attribute) {
    product = state.products.get(sku) else panic("an index only has rows that exist")
    if not product.values[attribute].suits(kind) {
      return Unfit { sku, misfit: Misfit { attribute, fault: :not_allowed } }
    }
  }

  none
}

// Looks in this category, and all below it, for a product that has an attribute too many or too
// few.
pub fn after_changing(state: State, top: Str) -> Unfit? {
  for category in tree.subtree(state.categories, top) {
    if unfit_in(state, category) is some(unfit) { return unfit }
  }

  none
}

fn unfit_in(state: State, category: Text) -> Unfit? {
  total = state.product_count(category)
  if total == 0 { return none }

  schema = tree.schema(state.categories, category)
  for ((_, attribute), sku) in samples(state, it => it.held, category) {
    if not schema.has(attribute) {
      return Unfit { sku, misfit: Misfit { attribute, fault: :not_attached } }
    }
  }

  for attribute, need in schema {
    if need is :required and state.products.count_by(it => it.held, (category, attribute)) < total {
      lacking = state.products
          .all_with_key(it => it.category, category)
          .first_where(row => not row.value().values.has(attribute))
        else panic("fewer products have it than there are")
      return Unfit { sku: lacking.key(), misfit: Misfit { attribute, fault: :missing } }
    }
  }

  none
}

// Refuses a manager's change, and names the product that's in its way.
pub fn Unfit.refusal(self) -> error.Error {
  refusal = error.conflict("after this change, it {@misfit.fault.words}", code: "products_unfit")
  error.with_field(refusal, "products.{@sku}.attributes.{@misfit.attribute}")
}

// Whether every product fits after a change, given that they all did before it.
pub fn all_still_fit(before: State, after: State) -> Bool {
  products_fit = after.products.all_changes(before.products, (_, _, saved) => {
    product = saved else return true
    after.categories.has(product.category) and product.misfit(after.form(product.category)) is none
  })

  categories_fit = after.categories.all_changes(before.categories, (key, _, category) => {
    if category is none {
      after.product_count(key) == 0
    } else {
      after_changing(after, key) is none
    }
  })

  // An attribute is only removed once it's detached, and by then no product has it.
  attributes_fit = after.attributes.all_changes(before.attributes, (key, _, attribute) => {
    attribute is none or after_redefining(after, key) is none
  })

  products_fit and categories_fit and attributes_fit
}
