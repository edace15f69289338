// Finds a product that a change to a category or an attribute has left unfit. Other writers wait
// for such a change, so it asks the indexes, and doesn't read every product.
import error
import server/store
import ./attributes { Kind }
import ./products { Misfit, ProductIndexes }
import ./state { State }
import ./tree { Schema }

pub data Unfit { sku: Text, misfit: Misfit }

// Returns the SKU of the first product that has this key in an index.
inline fn first_with<I: store.SavedKey>(
  state: State,
  by: pure fn(ProductIndexes) -> store.Index<I>,
  key: I,
) -> Text? {
  (try state.products.all_with_key(by, key).first()).key()
}

// Looks for a product whose value the attribute no longer allows. Each suited the kind that it
// `was`, so one product of each shape that that allowed is enough to look at.
pub fn after_redefining(state: State, attribute: Text, was: Kind) -> Unfit? {
  kind = state.attribute(attribute).kind
  for term in terms_in_index(was) {
    for has_several in [false, true] {
      sku = first_with(state, it => it.value_shape, (attribute, has_several, term)) else continue
      product = state.products.get(sku) else panic("an index only has rows that exist")
      if not product.values[attribute].suits(kind) {
        return Unfit { sku, misfit: Misfit { attribute, fault: :not_allowed } }
      }
    }
  }

  none
}

// The terms under which `value_shape` can have a value of this kind.
fn terms_in_index(kind: Kind) -> List<Text> {
  match kind {
    :choice(choice) => choice.options.map<Text>(option => option)
    :yes_no => ["false", "true"]
    :number(_) => [""]
  }
}

// Looks in this category, and all below it, for a product that has an attribute too many or too
// few. They can only have lost an attribute that `top` had before the change.
pub fn after_changing(state: State, top: Str, had: Schema) -> Unfit? {
  kept = tree.schema(state.categories, top)
  lost = had.keys().filter(attribute => not kept.has(attribute)).sorted()
  for category in tree.subtree(state.categories, top) {
    if unfit_in(state, category, lost) is some(unfit) { return unfit }
  }

  none
}

// Returns a category's attributes, of which it has none if it isn't there yet.
pub fn schema_so_far(state: State, category: Str) -> Schema {
  if state.categories.has(category) { tree.schema(state.categories, category) } else { Schema() }
}

fn unfit_in(state: State, category: Text, lost: [Text]) -> Unfit? {
  total = state.product_count(category)
  if total == 0 { return none }

  schema = tree.schema(state.categories, category)
  for attribute in lost {
    if not schema.has(attribute)
        and first_with(state, it => it.held, (category, attribute)) is some(sku) {
      return Unfit { sku, misfit: Misfit { attribute, fault: :not_attached } }
    }
  }

  for attribute, need in schema {
    if need is :required and state.products.count_by(it => it.held, (category, attribute)) < total {
      lacking = state.products
          .all_with_key(it => it.category, category)
          .first_where(row => not row.value().values.has(attribute))
        else panic("fewer products have it than there are")
      return Unfit { sku: lacking.key(), misfit: Misfit { attribute, fault: :missing } }
    }
  }

  none
}

// Refuses a manager's change, and names the product that's in its way.
pub fn Unfit.refusal(self) -> error.Error {
  refusal = error.conflict("after this change, it {@misfit.fault.words}", code: "products_unfit")
  error.with_field(refusal, "products.{@sku}.attributes.{@misfit.attribute}")
}

// Whether every product fits after a change, given that they all did before it.
pub fn all_still_fit(before: State, after: State) -> Bool {
  products_fit = after.products.all_changes(before.products, (_, _, saved) => {
    product = saved else return true
    after.categories.has(product.category) and product.misfit(after.form(product.category)) is none
  })

  categories_fit = after.categories.all_changes(before.categories, (key, _, category) => {
    if category is none {
      after.product_count(key) == 0
    } else {
      after_changing(after, key, schema_so_far(before, key)) is none
    }
  })

  // An attribute is only removed once it's detached, and by then no product has it.
  attributes_fit = after.attributes.all_changes(before.attributes, (key, was, attribute) => {
    kind = (was else return true).kind
    attribute is none or after_redefining(after, key, kind) is none
  })

  products_fit and categories_fit and attributes_fit
}
