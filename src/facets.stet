// The facets of a search, which are the lists of values with a count beside each.
part proofs/facets

import ./attributes { Kind }
import ./bands { Bands }
import ./filters { Choice, Filters, can_choose, passes_others }
import ./numbers { Number }
import ./ranges { Range }
import ./scope { Item }
import ./state { State }
import ./tally { Column, Columns, count_in, true_count }
import ./values { is_allowed }

pub data Entry { choice: Choice, count: Int, is_selected: Bool }
pub data Facet { key: Text, entries: List<Entry> }

pub spec fn bands_are_apart(entries: [Entry]) -> Bool {
  every i in 0..entries.size, j in 0..i {
    if entries[j].choice is :range(lower) and entries[i].choice is :range(higher) {
      lower.below <= higher.from
    }
  }
}

pub spec fn has_band_for(entries: [Entry], number: Int) -> Bool {
  any entry in entries {
    entry.choice is :range(band) and band.from <= number < band.below
  }
}

spec fn lists_term(entries: [Entry], term: Text) -> Bool {
  entries.any(entry => entry.choice == :term(term))
}

spec fn lists_band(entries: [Entry], band: Range) -> Bool {
  entries.any(entry => entry.choice == :range(band))
}

spec fn is_in_a_range(number: Int, selected: [Choice]) -> Bool {
  any choice in selected {
    choice is :range(range) and range.from <= number < range.below
  }
}

// An option is selected if it was chosen, and a band if its numbers pass the facet's own filters.
// No band has some that do and some that don't.
spec fn is_marked_rightly(entry: Entry, selected: [Choice]) -> Bool {
  match entry.choice {
    :term(_) => entry.is_selected == selected.has(entry.choice)
    :range(band) => band.from < band.below and every number: Int {
      if band.from <= number < band.below { entry.is_selected == is_in_a_range(number, selected) }
    }
  }
}

spec fn lists_each_once(entries: [Entry]) -> Bool {
  every i in 0..entries.size, j in 0..i { entries[j].choice != entries[i].choice }
}

// The shopper sees each choice that they made, and no other value that would find nothing.
spec fn shows_selection(entries: [Entry], selected: [Choice]) -> Bool {
  opaque
  (every entry in entries { is_marked_rightly(entry, selected) })
    and (every entry in entries { entry.count > 0 or entry.is_selected })
    and (every term: Text { not selected.has(:term(term)) or lists_term(entries, term) })
    and every number: Number {
      not is_in_a_range(number, selected) or has_band_for(entries, number)
    }
}

// All that has to be true of one facet.
pub spec fn is_accurate(facet: Facet, items: [Item], chosen: Filters) -> Bool {
  (every entry in facet.entries {
    entry.count == true_count(items, chosen, facet.key, entry.choice)
  })
    and (every term: Text {
      true_count(items, chosen, facet.key, :term(term)) == 0 or lists_term(facet.entries, term)
    })
    and (every item in items {
      if passes_others(item.product, chosen, facet.key)
          and item.product.values.get(facet.key) is some(:number(number)) {
        has_band_for(facet.entries, number)
      }
    })
    and bands_are_apart(facet.entries)
    and lists_each_once(facet.entries)
    and shows_selection(facet.entries, chosen.get(facet.key) else [])
}

// Each of the manager's bands that has a product is listed, unless the shopper chose another range
// that overlaps it.
pub spec fn lists_manager_bands(
  facet: Facet,
  state: State,
  items: [Item],
  chosen: Filters,
) -> Bool {
  opaque
  attribute = state.attributes.row(facet.key) else return true
  :number(number) = attribute.kind else return true
  manager_bands = number.bands else return true
  every band in manager_bands.ranges {
    if true_count(items, chosen, facet.key, :range(band)) > 0
        and is_left_whole(band, chosen.get(facet.key) else []) {
      lists_band(facet.entries, band)
    }
  }
}

// The same, going by a column's counts.
spec fn lists_counted_bands(
  entries: [Entry],
  column: Column,
  selected: [Choice],
  manager_bands: Bands?,
) -> Bool {
  wanted = manager_bands else return true
  every band in wanted.ranges {
    if column.count(:range(band)) > 0 and is_left_whole(band, selected) {
      lists_band(entries, band)
    }
  }
}

spec fn is_left_whole(band: Range, selected: [Choice]) -> Bool {
  every choice in selected {
    if choice is :range(range) { bands.leaves_whole(range, band) }
  }
}

pub spec fn has_facet(facets: [Facet], key: Text) -> Bool { facets.any(facet => facet.key == key) }

pub spec fn keys_differ(facets: [Facet]) -> Bool {
  every i in 0..facets.size, j in 0..i { facets[j].key != facets[i].key }
}

// Returns a facet for each attribute that has anything to list.
pub fn all_of(state: State, items: [Item], chosen: Filters) -> List<Facet> {
  claim every facet in result { is_accurate(facet, items, chosen) }
  claim keys_differ(result)
  claim every facet in result { lists_manager_bands(facet, state, items, chosen) }

  // There's one for each filter in use, and for each attribute of a product that it would count.
  claim every key, _ in chosen { has_facet(result, key) }
  claim every item in items {
    every key, _ in item.product.values {
      if passes_others(item.product, chosen, key) { has_facet(result, key) }
    }
  }

  var columns = tally.columns_of(items, chosen)

  // A facet that's in use is listed even if it's empty, so that the shopper can undo the choice.
  for key, _ in chosen {
    invariant every each_key: Text, choice: Choice {
      count_in(columns, each_key, choice) == true_count(items, chosen, each_key, choice)
    }

    if not columns.has(key) { columns[key] = Column() }
  }

  prove every item in items {
    every key, _ in item.product.values {
      if passes_others(item.product, chosen, key) { columns.has(key) }
    }
  } by {
    columns_are_there(columns, items, chosen, item)
  }

  all = columns.map((key, column) => facet_of(state, key, column, chosen, items))
  prove every i, key in columns.keys() { all[i].key == key }
  prove every key, _ in columns { has_facet(all, key) }
  all
}

fn facet_of(state: State, key: Text, column: Column, chosen: Filters, items: [Item]) -> Facet {
  proved require every choice: Choice {
    column.count(choice) == true_count(items, chosen, key, choice)
  }

  claim result.key == key and is_accurate(result, items, chosen)
  claim lists_manager_bands(result, state, items, chosen)

  prove every item in items {
    if passes_others(item.product, chosen, key)
        and item.product.values.get(key) is some(:number(number)) {
      column.numbers.has(number)
    }
  } by {
    number_is_kept(column, items, chosen, key, item)
  }

  manager_bands = state.attribute(key).kind.bands()
  Facet { key, entries: entries_of(column, chosen.get(key) else [], manager_bands) }
}

fn entries_of(column: Column, selected: [Choice], manager_bands: Bands?) -> List<Entry> {
  claim every entry in result { entry.count == column.count(entry.choice) }
  claim bands_are_apart(result) and lists_each_once(result)
  claim shows_selection(result, selected)
  claim every term: Text { column.count(:term(term)) == 0 or lists_term(result, term) }

  claim every number in column.numbers { has_band_for(result, number) }
  claim lists_counted_bands(result, column, selected, manager_bands)

  term_entries(column, selected) + band_entries(column, selected, manager_bands)
}

// Terms are listed with the commonest first.
fn term_entries(column: Column, selected: [Choice]) -> List<Entry> {
  claim every entry in result {
    entry.choice is :term(_)
      and entry.count == column.count(entry.choice)
      and entry.is_selected == selected.has(entry.choice)
  }

  claim lists_each_once(result)
  claim every term: Text {
    lists_term(result, term) == (column.count(:term(term)) > 0 or selected.has(:term(term)))
  }

  terms_of(column, selected).map(term => entry_for(:term(term), column, selected))
}

// Bands are listed with the lowest first.
fn band_entries(column: Column, selected: [Choice], manager_bands: Bands?) -> List<Entry> {
  claim every entry in result {
    entry.choice is :range(_)
      and entry.count == column.count(entry.choice)
      and (entry.count > 0 or entry.is_selected)
  }

  claim every entry in result { is_marked_rightly(entry, selected) }
  claim bands_are_apart(result) and lists_each_once(result)
  claim every number: Number {
    if column.numbers.has(number) or is_in_a_range(number, selected) {
      has_band_for(result, number)
    }
  }

  claim lists_counted_bands(result, column, selected, manager_bands)

  bands.of(column.numbers, ranges_in(selected), manager_bands)
    .map(band => entry_for(:range(band), column, selected))
}

fn entry_for(choice: Choice, column: Column, selected: [Choice]) -> Entry {
  Entry {
    choice,
    count: column.count(choice),
    is_selected: selected.any(it => it.includes(choice)),
  }
}

fn terms_of(column: Column, selected: [Choice]) -> List<Text> {
  claim every term: Text {
    result.has(term) == (column.count(:term(term)) > 0 or selected.has(:term(term)))
  }

  claim every i in 0..result.size, j in 0..i { result[j] != result[i] }

  var terms = column.terms.keys()
  for choice in selected {
    if choice is :term(term) { terms.push_unique(term) }
  }

  terms.sort_by(term => (-column.count(:term(term)), term[..]))
  terms
}

fn ranges_in(choices: [Choice]) -> List<Range> {
  claim every range: Range { result.has(range) == choices.has(:range(range)) }

  choices.filter_map(choice => if choice is :range(range) { range } else { none })
}
