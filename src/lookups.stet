// Finds one product of some kind, by asking the indexes.
import ./products { Products, has_shape }

// Returns the SKU of a product that's directly in the category and has the attribute.
pub fn one_holding(all: Products, category: Text, attribute: Text) -> Text? {
  claim if result is some(sku) {
    all.row(sku) is some(it) and it.category == category and it.values.has(attribute)
  } else {
    every sku: Text {
      not (all.row(sku) is some(it) and it.category == category and it.values.has(attribute))
    }
  }

  (try all.all_with_key(it => it.held, (category, attribute)).first()).key()
}

// The same, for one that lacks it. It only reads products if there is one.
pub fn one_lacking(all: Products, category: Text, attribute: Text) -> Text? {
  claim if result is some(sku) {
    all.row(sku) is some(it) and it.category == category and not it.values.has(attribute)
  } else {
    every sku: Text {
      not (all.row(sku) is some(it) and it.category == category and not it.values.has(attribute))
    }
  }

  total = count_in(all, category)
  if all.count_by(it => it.held, (category, attribute)) == total {
    spec holders = all.rows_with(it => it.held, (category, attribute))
    spec members = all.rows_with(it => it.category, category)
    proof pigeonhole(holders.keys(), sku => sku, members.keys())
    prove every sku: Text { not members.has(sku) or holders.has(sku) }
    return none
  }

  rows = all.all_with_key(it => it.category, category)
  (try rows.first_where(row => not row.value().values.has(attribute))).key()
}

// An index counts exactly up to here, which is far more than memory holds.
type Count = Int where 0 <= it < 1 << 50

// Counts a category's own products, and not those of its subcategories.
pub fn count_in(all: Products, category: Text) -> Count {
  claim result == all.rows_with(it => it.category, category).size()
  claim (result == 0) == every sku: Text { all.row(sku)?.category != category }

  all.count_by(it => it.category, category)
}

// Returns the SKU of a product whose value has this shape.
pub fn one_shaped(all: Products, attribute: Text, has_several: Bool, term: Text) -> Text? {
  claim if result is some(sku) {
    all.row(sku) is some(it)
      and it.values.get(attribute) is some(value)
      and has_shape(value, has_several, term)
  } else {
    every sku: Text {
      not (all.row(sku) is some(it)
        and it.values.get(attribute) is some(value)
        and has_shape(value, has_several, term))
    }
  }

  (try all.all_with_key(it => it.value_shape, (attribute, has_several, term)).first()).key()
}
