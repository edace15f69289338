part of facets

// A product's value is counted under some choice, so its column must be there.
proof fn columns_are_there(columns: Columns, items: [Item], chosen: Filters, item: Item) {
  require items.has(item)
  require every key: Text, choice: Choice {
    count_in(columns, key, choice) == true_count(items, chosen, key, choice)
  }

  claim every key, _ in item.product.values {
    if passes_others(item.product, chosen, key) { columns.has(key) }
  }

  prove every key, value in item.product.values {
    if passes_others(item.product, chosen, key) { columns.has(key) }
  } by {
    spec counted_as = match value {
      :number(number) => Choice.range(ranges.exactly(number))
      :terms(terms) => Choice.term(terms[0])
    }

    prove filters.has_choice(item.product, key, counted_as)
    prove if passes_others(item.product, chosen, key) {
      true_count(items, chosen, key, counted_as) > 0
    }
  }
}

// A product is counted in the range that holds just its number, so the column must have that
// number.
proof fn number_is_kept(column: Column, items: [Item], chosen: Filters, key: Text, item: Item) {
  require items.has(item)
  require every choice: Choice {
    column.count(choice) == true_count(items, chosen, key, choice)
  }

  claim if passes_others(item.product, chosen, key)
      and item.product.values.get(key) is some(:number(number)) {
    column.numbers.has(number)
  }

  if passes_others(item.product, chosen, key)
      and item.product.values.get(key) is some(:number(number)) {
    spec only = Choice.range(ranges.exactly(number))
    prove true_count(items, chosen, key, only) > 0
  }
}

// Each listed value is one that a filter on the attribute may have.
pub proof fn lists_only_choices(facet: Facet, items: [Item], chosen: Filters, kind: Kind) {
  require is_accurate(facet, items, chosen)
  require every item in items {
    if item.product.values.get(facet.key) is some(value) { is_allowed(value, kind) }
  }

  require every choice in chosen.get(facet.key) else [] { can_choose(kind, choice) }
  claim every entry in facet.entries { can_choose(kind, entry.choice) }

  spec selected = chosen.get(facet.key) else []
  prove every entry in facet.entries { can_choose(kind, entry.choice) } by {
    prove if entry.count > 0 {
      items.any(item => filters.has_choice(item.product, facet.key, entry.choice))
    }

    prove if entry.choice is :range(band) {
      entry.is_selected == is_in_a_range(band.from, selected)
    }
  }
}
