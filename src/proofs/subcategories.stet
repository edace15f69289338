part of subcategories

// The index of parents has the roots under "", so this shows that it has nothing else there.
proof fn no_parent_is_blank(categories: tree.Categories, keys: [Text]) {
  claim if tree.is_tree(categories) {
    every key in keys { tree.parent_of(categories, key) != "" }
  }
}

proof fn counts_add_up(keys: [Text], counts: Map<Text, Int>, items: [Item]) {
  require tree.has_no_repeats(keys)
  require every key: Text {
    (counts.get(key) else 0) == items.count(item => item.product.category == key)
  }

  claim keys.sum(key => counts.get(key) else 0)
    == items.count(item => keys.has(item.product.category))

  if keys.size > 0 { counts_add_up(keys[..keys.size - 1], counts, items) }
}
