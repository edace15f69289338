// Counts the values of every attribute, in one pass over the products.
import ./filters { Choice, Filters, has_choice, passes_others, satisfies }
import ./numbers { Number }
import ./products { Product }
import ./scope { Item }
import ./values { Value }

// What the count beside a choice has to be.
pub spec fn true_count(items: [Item], chosen: Filters, key: Text, choice: Choice) -> Int {
  items.count(
    item => has_choice(item.product, key, choice) and passes_others(item.product, chosen, key)
  )
}

// A shopper who makes that their only choice in the facet gets as many results as the count said.
pub proof fn count_comes_true(
  items: [Item],
  chosen: Filters,
  key: Text,
  choice: Choice,
  next: Filters,
) {
  require next.get(key) is some(choices) and choices == [choice]
  require every other: Text { other == key or next.get(other) == chosen.get(other) }
  claim items.count(item => filters.passes_all(item.product, next))
    == true_count(items, chosen, key, choice)
}

// One attribute's values. Numbers are kept one by one, since the bands aren't known yet.
pub type Column { pub readonly terms: Map<Text, Int>, pub readonly numbers: List<Number> }
  claim every _, count in @terms { count > 0 }

pub fn Column.new() -> Column { Column { terms: Map(), numbers: [] } }

pub fn Column.count(self, choice: Choice) -> Int {
  match choice {
    :term(term) => @terms.get(term) else 0
    :range(range) => @numbers.count(number => range.holds(number))
  }
}

fn Column.add(edit self, value: Value) {
  claim every choice: Choice {
    @count(choice) == (old self).count(choice) + Int(satisfies(value, choice))
  }

  match value {
    :number(number) => @numbers.push(number)
    :terms(terms) => for at, term in terms {
      // A product has no term twice, so it adds at most 1 to a count.
      invariant every other: Text {
        @count(:term(other)) == (old self).count(:term(other)) + Int(terms[..at].has(other))
      }

      @terms.get_or_insert(term, 0) += 1
    }
  }
}

// By the attribute's key.
pub type Columns = Map<Text, Column>

pub spec fn count_in(columns: Columns, key: Text, choice: Choice) -> Int {
  if columns.get(key) is some(column) { column.count(choice) } else { 0 }
}

fn add_value(edit columns: Columns, key: Text, value: Value) {
  claim every each_key: Text, choice: Choice {
    count_in(columns, each_key, choice)
      == count_in(old columns, each_key, choice) + Int(each_key == key and satisfies(value, choice))
  }

  columns.get_or_insert_by(key, () => Column()).add(value)
}

// A product that passes every filter counts in all of its columns, and one that misses a single
// facet counts just in that facet's.
fn add_product(edit columns: Columns, product: Product, chosen: Filters) {
  claim every key: Text, choice: Choice {
    count_in(columns, key, choice)
      == count_in(old columns, key, choice)
        + Int(has_choice(product, key, choice) and passes_others(product, chosen, key))
  }

  match filters.standing(product, chosen) {
    :passes => for key, value in product.values {
      invariant every each_key: Text, choice: Choice {
        count_in(columns, each_key, choice)
          == count_in(old columns, each_key, choice)
            + Int(not _rest.has(each_key) and has_choice(product, each_key, choice))
      }

      add_value(edit columns, key, value)
    }
    :misses_only(key) => if product.values.get(key) is some(value) {
      add_value(edit columns, key, value)
    }
    :misses_several => {}
  }
}

pub fn columns_of(items: [Item], chosen: Filters) -> Columns {
  claim every key: Text, choice: Choice {
    count_in(result, key, choice) == true_count(items, chosen, key, choice)
  }

  var columns = Columns()
  for item in items { add_product(edit columns, item.product, chosen) }
  columns
}
