// Finds a product that a change to a category or an attribute has left unfit. Other writers wait
// for such a change, so it asks the indexes, and doesn't read every product.
part proofs/fitting

import error
import ./attributes { Kind }
import ./lookups
import ./products { Misfit, Product, has_shape }
import ./state { State }
import ./soundness
import ./tree { Categories, Schema }
import ./values { Value, is_allowed }

pub data Unfit { sku: Text, misfit: Misfit }

// The product that a refusal names really doesn't fit, so no fair change is refused.
spec fn is_to_blame(state: State, unfit: Unfit) -> Bool {
  state.products.row(unfit.sku) is some(product) and not soundness.fits(state, product)
}

// Looks for a product whose value the attribute no longer allows. Each suited the kind that it
// `was`, so one product of each shape that that allowed is enough to look at.
pub fn after_redefining(state: State, attribute: Text, was: Kind) -> Unfit? {
  claim every sku: Text {
    if result is none
        and state.products.row(sku)?.values.get(attribute) is some(value)
        and is_allowed(value, was) {
      state.attributes.row(attribute) is some(now) and is_allowed(value, now.kind)
    }
  }

  claim if result is some(unfit) { is_to_blame(state, unfit) }

  kind = state.attribute(attribute).kind
  terms = terms_in_index(was)
  for at, term in terms {
    invariant every i in 0..at { is_cleared(state, attribute, kind, terms[i]) }

    sku = one_unsuited(state, attribute, kind, false, term)
      else one_unsuited(state, attribute, kind, true, term)
    if sku is some(it) {
      return Unfit { sku: it, misfit: Misfit { attribute, fault: :not_allowed } }
    }
  }

  prove every sku: Text {
    if state.products.row(sku)?.values.get(attribute) is some(value) and is_allowed(value, was) {
      is_allowed(value, kind)
    }
  } by {
    if state.products.row(sku)?.values.get(attribute) is some(value) and is_allowed(value, was) {
      prove every has_several: Bool, term: Text {
        if has_shape(value, has_several, term) {
          terms.has(term) and allows_shape(kind, value is :number(_), has_several, term)
        }
      }

      shapes_decide(value, kind)
    }
  }

  none
}

// Looks at one product of this shape, which stands for them all.
fn one_unsuited(state: State, attribute: Text, kind: Kind, has_several: Bool, term: Text) -> Text? {
  claim if result is some(sku) {
    state.products.row(sku) is some(it)
      and it.values.get(attribute) is some(value)
      and not is_allowed(value, kind)
  } else {
    every sku: Text {
      if state.products.row(sku)?.values.get(attribute) is some(value)
          and has_shape(value, has_several, term) {
        allows_shape(kind, term == "", has_several, term)
      }
    }
  }

  sku = try lookups.one_shaped(state.products, attribute, has_several, term)
  product = state.products.get(sku) else panic("an index only has rows that exist")
  if product.values[attribute].suits(kind) { none } else { sku }
}

// The terms under which `value_shape` can have a value of this kind.
fn terms_in_index(kind: Kind) -> List<Text> {
  match kind {
    :choice(choice) => choice.options.map<Text>(option => option)
    :yes_no => ["false", "true"]
    :number(_) => [""]
  }
}

// What a change to a category does to those below it: the attributes that it no longer passes down,
// and those that it has begun to require.
data Shift { lost: List<Text>, demanded: List<Text> }

fn shift_between(had: Schema, now: Schema) -> Shift {
  claim every key: Text { result.lost.has(key) == (had.has(key) and not now.has(key)) }
  claim every key: Text {
    result.demanded.has(key) == (now.get(key) == :required and had.get(key) != :required)
  }

  Shift {
    lost: had.keys().filter(key => not now.has(key)).sorted(),
    demanded: now.keys().filter(key => now.get(key) == :required and had.get(key) != :required),
  }
}

// As far as the shift's attributes go, the product fits its category.
spec fn copes_with(categories: Categories, product: Product, shift: Shift) -> Bool {
  every attribute: Text {
    if product.values.has(attribute) {
      not shift.lost.has(attribute) or tree.has_attribute(categories, product.category, attribute)
    } else {
      not (shift.demanded.has(attribute) and tree.requires(categories, product.category, attribute))
    }
  }
}

// The same, for the attributes that `top` has lost or begun to require.
pub spec fn survives(categories: Categories, product: Product, top: Text, had: Schema) -> Bool {
  every attribute: Text {
    if product.values.has(attribute) {
      not had.has(attribute)
        or tree.has_attribute(categories, top, attribute)
        or tree.has_attribute(categories, product.category, attribute)
    } else {
      had.get(attribute) == :required
        or not tree.requires(categories, top, attribute)
        or not tree.requires(categories, product.category, attribute)
    }
  }
}

// Looks in this category, and all below it, for a product that has an attribute too many or too
// few. They all fitted before the change, so it only asks about what differs from what `top` had.
pub fn after_changing(state: State, top: Str, had: Schema) -> Unfit? {
  claim every sku: Text {
    if result is none
        and state.products.row(sku) is some(product)
        and tree.is_within(state.categories, product.category, top) {
      survives(state.categories, product, top, had)
    }
  }

  claim if result is some(unfit) { is_to_blame(state, unfit) }

  shift = shift_between(had, tree.schema(state.categories, top))
  for category in tree.subtree(state.categories, top) {
    if unfit_in(state, category, shift) is some(unfit) { return unfit }
  }

  none
}

// Returns a category's attributes, of which it has none if it isn't there yet.
pub fn schema_so_far(state: State, category: Str) -> Schema {
  claim soundness.is_schema_of(result, state.categories, category)

  if state.categories.has(category) { tree.schema(state.categories, category) } else { Schema() }
}

fn unfit_in(state: State, category: Text, shift: Shift) -> Unfit? {
  claim every sku: Text {
    if result is none
        and state.products.row(sku) is some(product)
        and product.category == category {
      copes_with(state.categories, product, shift)
    }
  }

  claim if result is some(unfit) { is_to_blame(state, unfit) }

  if lookups.count_in(state.products, category) == 0 { return none }

  // Working out what a category inherits costs far more than these lookups.
  if shift.lost.all(key => lookups.one_holding(state.products, category, key) is none)
      and shift.demanded.all(key => lookups.one_lacking(state.products, category, key) is none) {
    return none
  }

  schema = tree.schema(state.categories, category)
  for attribute in shift.lost {
    if not schema.has(attribute)
        and lookups.one_holding(state.products, category, attribute) is some(sku) {
      return Unfit { sku, misfit: Misfit { attribute, fault: :not_attached } }
    }
  }

  for attribute, need in schema {
    if need is :required and lookups.one_lacking(state.products, category, attribute) is some(sku) {
      return Unfit { sku, misfit: Misfit { attribute, fault: :missing } }
    }
  }

  none
}

// Refuses a manager's change, and names the product that's in its way.
pub fn Unfit.refusal(self) -> error.Error {
  refusal = error.conflict("after this change, it {@misfit.fault.words}", code: "products_unfit")
  error.with_field(refusal, "products.{@sku}.attributes.{@misfit.attribute}")
}

// Whether every product fits after a change, given that they all did before it.
pub fn all_still_fit(before: State, after: State) -> Bool {
  products_fit = after.products.all_changes(before.products, (_, _, saved) => {
    product = saved else return true
    after.categories.has(product.category) and product.misfit(after.form(product.category)) is none
  })

  categories_fit = after.categories.all_changes(before.categories, (key, _, category) => {
    if category is none {
      lookups.count_in(after.products, key) == 0
    } else {
      after_changing(after, key, schema_so_far(before, key)) is none
    }
  })

  // An attribute is only removed once it's detached, and by then no product has it.
  attributes_fit = after.attributes.all_changes(before.attributes, (key, was, attribute) => {
    kind = (was else return true).kind
    attribute is none or after_redefining(after, key, kind) is none
  })

  products_fit and categories_fit and attributes_fit
}
