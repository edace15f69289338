// The facets of a search, which are the lists of values with a count beside each.
import ./bands
import ./filters { Choice, Filters, Range }
import ./scope { Item }
import ./tally { Column, true_count }

pub data Entry { choice: Choice, count: Int, is_selected: Bool }
pub data Facet { key: Text, entries: List<Entry> }

// Returns a facet for each attribute that has anything to list.
pub fn all_of(items: [Item], chosen: Filters) -> List<Facet> {
  claim every facet in result {
    every entry in facet.entries {
      entry.count == true_count(items, chosen, facet.key, entry.choice)
    }
  }

  var columns = tally.columns_of(items, chosen)

  // A facet that's in use is listed even if it's empty, so that the shopper can undo the choice.
  for key, _ in chosen {
    if not columns.has(key) { columns[key] = Column {} }
  }

  columns.map((key, column) => Facet { key, entries: entries_of(column, chosen.get(key) else []) })
}

fn entries_of(column: Column, selected: [Choice]) -> List<Entry> {
  claim every entry in result { entry.count == column.count(entry.choice) }

  choices_of(column, selected).map(choice => {
    Entry {
      choice,
      count: column.count(choice),
      is_selected: selected.any(it => it.includes(choice)),
    }
  })
}

// Terms are listed with the commonest first, and bands with the lowest first.
fn choices_of(column: Column, selected: [Choice]) -> List<Choice> {
  var terms = column.terms.keys(), ranges = List<Range>()
  for choice in selected {
    match choice {
      :term(term) => terms.push_unique(term)
      :range(range) => ranges.push(range)
    }
  }

  terms.sort_by(term => (-column.count(:term(term)), term[..]))
  terms.map(term => Choice.term(term))
    + bands.of(column.numbers, ranges).map(band => Choice.range(band))
}
