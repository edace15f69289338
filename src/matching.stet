// Which products one word of a search matches. A product's index has only its name and SKU, and the
// rest is looked up for each search, so a manager's change leaves nothing out of date.
import ./attributes { Attribute }
import ./numbers
import ./products { Product }
import ./ranges { Range }
import ./state { State }
import ./texts { SavedText }
import ./tree
import ./values { Value }

// Returns the products whose name or SKU has a word that begins with this one.
pub fn skus_named(state: State, word: Str) -> Set<Text> {
  Set.of(state.products.all_by(it => it.word).with_prefix(word).keys())
}

// All that a word stands for. It can be as large as the catalog, so a search holds one at a time.
pub type Matcher {
  skus: Set<Text>,  // of the products that match by name or SKU
  categories: Set<Text>,
  values: Map<Text, Values>,  // by the attribute's key
}

// The values of one attribute that a word matches.
type Values = options(SomeOptions) | yes | numbers(List<Range>)

// A word may match every option in the catalog, so they aren't copied. `positions` is in the order
// of the options' texts.
data SomeOptions { attribute: Frozen<Attribute>, positions: List<Int> }

pub fn Matcher.new(state: State, word: Str) -> Matcher {
  // Whatever else the word stands for, it never loses a product that has it in its name or SKU.
  claim every sku: Text, product: Product {
    if skus_named(state, word).has(sku) { result.accepts(sku, product) }
  }

  var values = Map<Text, Values>()
  for key, options in options_called(state, word) { values[key] = :options(options) }
  for key in state.attributes.all_by(it => it.yes_word).with_prefix(word).keys() {
    values[key] = :yes
  }

  for row in state.attributes.all_by(it => it.unit_word) {
    meant = numbers_called(word, row.walk_key())
    if not meant.is_empty() { values[row.key()] = :numbers(meant) }
  }

  Matcher { skus: skus_named(state, word), categories: categories_called(state, word), values }
}

// Returns all that it accepts, unless the word also matches a category or a value.
pub fn Matcher.only_skus(self) -> List<Text>? {
  claim if result is some(skus) {
    tree.has_no_repeats(skus)
      and every sku: Text, product: Product { skus.has(sku) == @accepts(sku, product) }
  }

  if @categories.is_empty() and @values.is_empty() { @skus.keys() } else { none }
}

pub fn Matcher.accepts(self, sku: Str, product: Product) -> Bool {
  if @categories.has(product.category) or @skus.has(sku) { return true }

  // Either may have many attributes, so this goes through the one that has fewer.
  if @values.size < product.values.size {
    @values.any((key, meant) => product.values.get(key) is some(value) and meant.has(value))
  } else {
    product.values.any((key, value) => @values.get(key) is some(meant) and meant.has(value))
  }
}

fn Values.has(self, value: Value) -> Bool {
  match self {
    :options(options) => value is :terms(terms) and terms.any(term => options.has(term))
    :yes => value is :terms(terms) and terms.has("true")
    :numbers(meant) => value is :number(number) and meant.any(range => range.holds(number))
  }
}

fn SomeOptions.has(self, term: Str) -> Bool {
  all = options_of(@attribute)
  @positions.get(@positions.partition_point(at => all[at] < term)) is some(at) and all[at] == term
}

fn options_of(attribute: Attribute) -> [SavedText] {
  :choice(choice) = attribute.kind else panic("only a choice is indexed by its options")
  choice.options
}

// Returns the options that the word matches, by their attribute's key.
fn options_called(state: State, word: Str) -> Map<Text, SomeOptions> {
  var found = Map<Text, SomeOptions>()
  for row in state.attributes.all_by(it => it.option_word).with_prefix(word) {
    edit options =
      found.get_or_insert_by(row.key(), () => SomeOptions { attribute: row.value(), positions: [] })
    options.positions.push(row.walk_key().1)
  }

  for _, edit options in found {
    all = options_of(options.attribute)
    options.positions.sort_by(at => all[at][..])
  }

  found
}

// Returns each category whose name the word matches, and all below those.
fn categories_called(state: State, word: Str) -> Set<Text> {
  var keys = Set.of(state.categories.all_by(it => it.word).with_prefix(word).keys()), done = 0
  while done < keys.size {
    keys.extend(tree.children(state.categories, keys.key_at(done)))
    done += 1
  }

  keys
}

// Returns the numbers of this unit that give the word, as 18 V gives 18, v and 18v.
fn numbers_called(word: Str, unit: Str) -> List<Range> {
  if word == unit { return [Range { from: 0, below: numbers.limit }] }
  [word, word.trim_suffix(unit)].filter_map(written => {
    number = try numbers.read(written)  // It isn't negative, since no word has a minus sign.
    if numbers.text(number) == written { ranges.exactly(number) } else { none }
  })
}
