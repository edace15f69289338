// The facets of a search, which are the lists of values with a count beside each.
import ./bands
import ./filters { Choice, Filters, Range, passes_others }
import ./scope { Item }
import ./tally { Column, count_in, true_count }

pub data Entry { choice: Choice, count: Int, is_selected: Bool }
pub data Facet { key: Text, entries: List<Entry> }

pub spec fn bands_are_apart(entries: [Entry]) -> Bool {
  every i in 0..entries.size, j in 0..i {
    if entries[j].choice is :range(lower) and entries[i].choice is :range(higher) {
      lower.below <= higher.from
    }
  }
}

pub spec fn has_band_for(entries: [Entry], number: Int) -> Bool {
  any entry in entries {
    entry.choice is :range(band) and band.from <= number < band.below
  }
}

// Returns a facet for each attribute that has anything to list.
pub fn all_of(items: [Item], chosen: Filters) -> List<Facet> {
  claim every facet in result, entry in facet.entries {
    entry.count == true_count(items, chosen, facet.key, entry.choice)
  }

  claim every facet in result {
    every term: Text {
      true_count(items, chosen, facet.key, :term(term)) == 0
        or facet.entries.any(entry => entry.choice == :term(term))
    }
  }

  claim every facet in result { bands_are_apart(facet.entries) }
  claim every facet in result, item in items {
    if passes_others(item.product, chosen, facet.key)
        and item.product.values.get(facet.key) is some(:number(number)) {
      has_band_for(facet.entries, number)
    }
  }

  var columns = tally.columns_of(items, chosen)

  // A facet that's in use is listed even if it's empty, so that the shopper can undo the choice.
  for key, _ in chosen {
    invariant every each_key: Text, choice: Choice {
      count_in(columns, each_key, choice) == true_count(items, chosen, each_key, choice)
    }

    if not columns.has(key) { columns[key] = Column {} }
  }

  prove every key, column in columns {
    every item in items {
      if passes_others(item.product, chosen, key)
          and item.product.values.get(key) is some(:number(number)) {
        column.numbers.has(number)
      }
    }
  } by {
    number_is_kept(column, items, chosen, key, item)
  }

  columns.map((key, column) => Facet { key, entries: entries_of(column, chosen.get(key) else []) })
}

// A product is counted in the range that holds just its number, so the column must have that
// number.
proof fn number_is_kept(column: Column, items: [Item], chosen: Filters, key: Text, item: Item) {
  require items.has(item)
  require every choice: Choice {
    column.count(choice) == true_count(items, chosen, key, choice)
  }

  claim if passes_others(item.product, chosen, key)
      and item.product.values.get(key) is some(:number(number)) {
    column.numbers.has(number)
  }

  if passes_others(item.product, chosen, key)
      and item.product.values.get(key) is some(:number(number)) {
    spec only = Choice.range(filters.exactly(number))
    prove true_count(items, chosen, key, only) > 0
  }
}

fn entries_of(column: Column, selected: [Choice]) -> List<Entry> {
  claim every entry in result { entry.count == column.count(entry.choice) }
  claim bands_are_apart(result)
  claim every term: Text {
    column.count(:term(term)) == 0 or result.any(entry => entry.choice == :term(term))
  }

  claim every number in column.numbers { has_band_for(result, number) }

  choices_of(column, selected).map(choice => {
    Entry {
      choice,
      count: column.count(choice),
      is_selected: selected.any(it => it.includes(choice)),
    }
  })
}

// Terms are listed with the commonest first, and bands with the lowest first.
fn choices_of(column: Column, selected: [Choice]) -> List<Choice> {
  var terms = column.terms.keys(), ranges = List<Range>()
  for choice in selected {
    match choice {
      :term(term) => terms.push_unique(term)
      :range(range) => ranges.push(range)
    }
  }

  terms.sort_by(term => (-column.count(:term(term)), term[..]))
  terms.map(term => Choice.term(term))
    + bands.of(column.numbers, ranges).map(band => Choice.range(band))
}
