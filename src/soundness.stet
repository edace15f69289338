// Rules 5 and 6 of NOTES.md, as proofs know them. They're about every row, and use neither the
// indexes nor the code that checks a change.
part proofs/soundness

import ./fitting
import ./products { Product }
import ./state { State }
import ./tree {
  Categories, Schema, climb, has_attribute, is_tree, is_within, lineage, parent_of, reaches_root,
  requires,
}
import ./values { is_allowed }

pub spec fn is_sound(state: State) -> Bool {
  is_tree(state.categories)
    and attached_are_defined(state)
    and keys_suit_filters(state)
    and every sku: Text {
      if state.products.row(sku) is some(product) { fits(state, product) }
    }
}

// A filter is written ATTRIBUTE:VALUE.
spec fn keys_suit_filters(state: State) -> Bool {
  every key: Text { state.attributes.row(key) is none or not key.bytes.has(':') }
}

spec fn attached_are_defined(state: State) -> Bool {
  every key: Text {
    if state.categories.row(key) is some(category) { are_defined(state, category.attached) }
  }
}

pub spec fn are_defined(state: State, attached: Schema) -> Bool {
  every attribute: Text {
    not attached.has(attribute) or state.attributes.row(attribute) is not none
  }
}

pub spec fn fits(state: State, product: Product) -> Bool {
  state.categories.row(product.category) is not none
    and has_right_attributes(state.categories, product)
    and has_allowed_values(state, product)
}

// It has what its category requires, and nothing that the category lacks.
pub spec fn has_right_attributes(categories: Categories, product: Product) -> Bool {
  every attribute: Text {
    if product.values.has(attribute) {
      has_attribute(categories, product.category, attribute)
    } else {
      not requires(categories, product.category, attribute)
    }
  }
}

pub spec fn has_allowed_values(state: State, product: Product) -> Bool {
  every key, value in product.values {
    state.attributes.row(key) is some(attribute) and is_allowed(value, attribute.kind)
  }
}
