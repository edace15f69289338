// What a shopper has chosen, and which products pass it.
import ./attributes { Kind }
import ./numbers
import ./products { Product }
import ./ranges { Range }
import ./values { Value }

pub type Choice = term(Text) | range(Range)

// The choices in each facet, by the attribute's key.
pub type Filters = Map<Text, List<Choice>>

pub spec fn satisfies(value: Value, choice: Choice) -> Bool {
  match choice {
    :term(term) => value is :terms(terms) and terms.has(term)
    :range(range) => value is :number(number) and range.from <= number < range.below
  }
}

pub spec fn has_choice(product: Product, key: Text, choice: Choice) -> Bool {
  product.values.get(key) is some(value) and satisfies(value, choice)
}

// One choice is enough within a facet.
pub spec fn passes_facet(product: Product, key: Text, choices: [Choice]) -> Bool {
  any choice in choices { has_choice(product, key, choice) }
}

// Every facet has to be passed.
pub spec fn passes_all(product: Product, filters: Filters) -> Bool {
  every key, choices in filters { passes_facet(product, key, choices) }
}

pub spec fn passes_others(product: Product, filters: Filters, own_key: Text) -> Bool {
  every key, choices in filters { key == own_key or passes_facet(product, key, choices) }
}

pub spec fn passes_without(product: Product, filters: Filters, dropped: [Text]) -> Bool {
  every key, choices in filters { dropped.has(key) or passes_facet(product, key, choices) }
}

pub fn Choice.includes(self, other: Choice) -> Bool {
  if self is :range(outer) and other is :range(inner) {
    outer.includes(inner)
  } else {
    self == other
  }
}

pub fn Choice.accepts(self, value: Value) -> Bool {
  claim result == satisfies(value, self)

  match value {
    :terms(terms) => self is :term(term) and terms.has(term)
    :number(number) => self is :range(range) and range.holds(number)
  }
}

fn passes_one(product: Product, key: Text, choices: [Choice]) -> Bool {
  claim result == passes_facet(product, key, choices)

  value = product.values.get(key) else return false
  choices.any(choice => choice.accepts(value))
}

pub fn passes(product: Product, filters: Filters) -> Bool {
  claim result == passes_all(product, filters)

  filters.all((key, choices) => passes_one(product, key, choices))
}

pub fn passes_but(product: Product, filters: Filters, dropped: [Text]) -> Bool {
  claim result == passes_without(product, filters, dropped)

  filters.all((key, choices) => passes_one(product, key, choices) or dropped.has(key))
}

// Returns the keys of the facets that the product doesn't pass.
pub fn missed(product: Product, filters: Filters) -> List<Text> {
  claim passes_without(product, filters, result)

  filters.filter_map((key, choices) => if passes_one(product, key, choices) { none } else { key })
}

pub type Standing = passes | misses_only(Text) | misses_several

pub fn standing(product: Product, filters: Filters) -> Standing {
  claim every key: Text {
    passes_others(product, filters, key) == (result is :passes or result == :misses_only(key))
  }

  var found = Standing.passes
  for key, choices in filters {
    invariant found is not :misses_several
    invariant if found is :misses_only(first) {
      not _rest.has(first)
        and filters.get(first) is some(its_choices)
        and not passes_facet(product, first, its_choices)
    }

    if passes_one(product, key, choices) { continue }
    if found is not :passes { return :misses_several }
    found = :misses_only(key)
  }

  found
}

pub fn choose(edit filters: Filters, key: Text, choice: Choice) {
  // Another choice in the same facet never loses a product, and a new facet never adds one.
  claim every product: Product {
    if (old filters).has(key) {
      not passes_all(product, old filters) or passes_all(product, filters)
    } else {
      passes_all(product, filters)
        == (passes_all(product, old filters) and has_choice(product, key, choice))
    }
  }

  claim filters.get(key) is some(choices) and choices.has(choice)

  filters.get_or_insert(key, []).push_unique(choice)
}

// Whether an attribute of this kind can be filtered by the choice.
pub spec fn can_choose(kind: Kind, choice: Choice) -> Bool {
  match choice {
    :term(term) => values.is_term_of(kind, term)
    :range(range) => kind is :number(_) and range.from < range.below
  }
}

pub proof fn choice_reads_back(kind: Kind, choice: Choice) {
  require can_choose(kind, choice)
  require choice is :term(_) or numbers.all_read_back()
  claim read_choice(choice.text(), kind) == choice

  if choice is :range(range) { ranges.reads_back(range) }
}

// Reads an option, true or false, or for a number a range.
pub fn read_choice(text: Str, kind: Kind) -> Choice? {
  claim if result is some(choice) { can_choose(kind, choice) }

  if kind is :number(_) { return :range(try ranges.read(text)) }
  if values.is_term_of(kind, text) { :term(text) } else { none }
}

// Writes a choice as read_choice reads it.
pub fn Choice.text(self) -> Text {
  match self {
    :term(term) => term
    :range(range) => ranges.write(range)
  }
}
