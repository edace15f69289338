part of soundness

pub spec fn agree_but_at(before: Categories, after: Categories, key: Text) -> Bool {
  every other: Text {
    other == key or identical(before.row(other), after.row(other))
  }
}

// A climb that doesn't meet the changed category is the same as it was.
proof fn climb_is_kept(before: Categories, after: Categories, key: Text, from: Text, room: Int) {
  require agree_but_at(before, after, key)
  decreases room
  claim climb(after, from, room).has(key) or climb(before, from, room) == climb(after, from, room)

  if room > 1 and from != key and parent_of(after, from) is some(parent) {
    climb_is_kept(before, after, key, parent, room - 1)
  }
}

spec fn is_untouched(before: Categories, after: Categories, category: Text) -> Bool {
  reaches_root(before, category) == reaches_root(after, category) and every attribute: Text {
    has_attribute(before, category, attribute) == has_attribute(after, category, attribute)
      and requires(before, category, attribute) == requires(after, category, attribute)
  }
}

pub proof fn outside_is_untouched(
  before: Categories,
  after: Categories,
  key: Text,
  category: Text,
) {
  require agree_but_at(before, after, key)
  claim is_within(after, category, key) or is_untouched(before, after, category)

  climb_is_kept(before, after, key, category, tree.max_depth)
}

// A category can only lose an attribute that the changed one had.
proof fn loses_little(
  before: Categories,
  after: Categories,
  key: Text,
  category: Text,
  attribute: Text,
) {
  require agree_but_at(before, after, key) and is_tree(before) and is_tree(after)
  decreases lineage(before, category).size
  claim if has_attribute(before, category, attribute) {
    has_attribute(after, category, attribute) or has_attribute(before, key, attribute)
  }

  if category != key and parent_of(before, category) is some(parent) {
    tree.child_extends_lineage(before, category, parent)
    tree.child_extends_lineage(after, category, parent)
    loses_little(before, after, key, parent, attribute)
  }
}

// A category can only come to require what the changed one has begun to.
pub proof fn demands_little(
  before: Categories,
  after: Categories,
  key: Text,
  category: Text,
  attribute: Text,
) {
  require agree_but_at(before, after, key) and is_tree(before) and is_tree(after)
  decreases lineage(before, category).size
  claim if requires(after, category, attribute) and not requires(before, category, attribute) {
    requires(after, key, attribute) and not requires(before, key, attribute)
  }

  if category != key and parent_of(before, category) is some(parent) {
    tree.child_extends_lineage(before, category, parent)
    tree.child_extends_lineage(after, category, parent)
    demands_little(before, after, key, parent, attribute)
  }
}

proof fn inherits_from(categories: Categories, category: Text, top: Text, attribute: Text) {
  require reaches_root(categories, category) and is_within(categories, category, top)
  claim not has_attribute(categories, top, attribute)
    or has_attribute(categories, category, attribute)

  if lineage(categories, category).find(top) is some(at) {
    tree.ancestor_has_rest(categories, category, at)
  }
}

pub proof fn stays_a_tree(before: Categories, after: Categories, key: Text) {
  require agree_but_at(before, after, key) and is_tree(before) and key != ""
  require every below: Text {
    not is_within(after, below, key) or reaches_root(after, below)
  }

  claim is_tree(after)

  prove every category: Text { after.row(category) is none or reaches_root(after, category) } by {
    outside_is_untouched(before, after, key, category)
  }
}

pub spec fn is_schema_of(schema: Schema, categories: Categories, key: Text) -> Bool {
  every attribute: Text {
    schema.has(attribute) == has_attribute(categories, key, attribute)
      and (schema.get(attribute) == :required) == requires(categories, key, attribute)
  }
}

proof fn keeps_right_attributes(
  before: Categories,
  after: Categories,
  key: Text,
  had: Schema,
  product: Product,
) {
  require agree_but_at(before, after, key) and is_tree(before) and is_tree(after)
  require is_schema_of(had, before, key)
  require after.row(product.category) is not none and has_right_attributes(before, product)
  require not is_within(after, product.category, key) or fitting.survives(after, product, key, had)
  claim has_right_attributes(after, product)

  outside_is_untouched(before, after, key, product.category)
  if is_within(after, product.category, key) {
    prove every attribute: Text {
      not product.values.has(attribute) or has_attribute(after, product.category, attribute)
    } by {
      loses_little(before, after, key, product.category, attribute)
      inherits_from(after, product.category, key, attribute)
    }

    prove every attribute: Text {
      product.values.has(attribute) or not requires(after, product.category, attribute)
    } by {
      demands_little(before, after, key, product.category, attribute)
    }
  }
}

pub proof fn saving_category(before: State, after: State, key: Text, had: Schema) {
  require is_sound(before) and is_tree(after.categories)
  require agree_but_at(before.categories, after.categories, key)
  require identical(before.attributes, after.attributes)
    and identical(before.products, after.products)
  require after.categories.row(key) is some(category) and are_defined(before, category.attached)
  require is_schema_of(had, before.categories, key)
  require every sku: Text {
    if after.products.row(sku) is some(product)
        and is_within(after.categories, product.category, key) {
      fitting.survives(after.categories, product, key, had)
    }
  }

  claim is_sound(after)

  prove every sku: Text {
    if after.products.row(sku) is some(product) { fits(after, product) }
  } by {
    if after.products.row(sku) is some(product) {
      keeps_right_attributes(before.categories, after.categories, key, had, product)
    }
  }
}

pub proof fn removing_category(before: State, after: State, key: Text) {
  require is_sound(before)
  require agree_but_at(before.categories, after.categories, key)
    and after.categories.row(key) is none
  require identical(before.attributes, after.attributes)
    and identical(before.products, after.products)
  require every child: Text { parent_of(before.categories, child) != key }
  require every sku: Text { before.products.row(sku)?.category != key }
  claim is_sound(after)

  prove every category: Text {
    category == key or is_untouched(after.categories, before.categories, category)
  } by {
    outside_is_untouched(after.categories, before.categories, key, category)
  }
}
