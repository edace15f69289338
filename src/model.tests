// Compares the server's searches with a plain model of the spec, which uses none of its code, while
// the catalog changes and the server restarts.
import json { Json }
import server/scenarios { anonymous, kill, start }
import ./mirror { make, open_store, stock_up }
import ./plain {
  Amount, Banding, Caption, Catalog, Change, Draft, Feature, Guess, Held, Name, Place, Stocked,
  Term,
}
import ./shop { with_server }

with scenarios

data Filter { attribute: Text, value: Text }

table Word | text: Str | plain: Str {
  start    | "dr"      | "dr"
  capitals | "DRILL"   | "drill"
  accented | "café"    | "cafe"
  bare     | "etau"    | "etau"
  sku      | "p1"      | "p1"
  middle   | "ammer"   | "ammer"
  key      | "tools"   | "tools"
  option   | "NAV"     | "nav"
  unit     | "V"       | "v"
  zero     | "0"       | "0"
  whole    | "1"       | "1"
  number   | "1.5"     | "1.5"
  measure  | "1.5V"    | "1.5v"
  letter   | "a"       | "a"
  yes      | "true"    | "true"
}

data Search {
  place: Place?,
  words: List<Word>,
  filters: List<Filter>,
  offset: Int = 0,
  limit: Int = 20,
}

fn Stocked.has(self, filter: Filter) -> Bool {
  match @values.get(filter.attribute) else return false {
    :terms(terms) => terms.has(filter.value)
    :number(text) => {
      number = text.to_float() else panic("the model's numbers are well written")
      match filter.value.cut_text("..") {
        (only, none) => only.to_float() == number
        (from, some(below)) => (from.to_float() else -1e9) <= number < (below.to_float() else 1e9)
      }
    }
  }
}

fn Search.without(self, attributes: [Text]) -> Search {
  Search { ..self, filters: @filters.filter(it => not attributes.has(it.attribute)) }
}

fn Word.begins_one_of(self, text: Str) -> Bool {
  text.replace("-", " ").replace("(", " ").words().any(it => it.starts_with(@plain))
}

fn Word.names(self, catalog: Catalog, sku: Str) -> Bool {
  @begins_one_of("{catalog.stock[sku].name.plain} {sku.lower_ascii()}")
}

fn Word.matches(self, catalog: Catalog, sku: Str) -> Bool {
  product = catalog.stock[sku]
  lineage = catalog.lineage(product.place.name) else panic("the model's catalog is sound")
  @names(catalog, sku)
    or lineage.any(key => @begins_one_of(catalog.shelves[key].name?.plain else "c"))
    or product.values.any((key, held) => @describes(catalog, key, held))
}

fn Word.describes(self, catalog: Catalog, attribute: Str, held: Held) -> Bool {
  caption = catalog.captions.get(attribute)
  match held {
    :number(text) => not text.starts_with("-")
      and caption?.unit?.word is some(unit)
      and (@plain == text or @plain == unit or @plain == "{text}{unit}")
    :terms(terms) if catalog.shapes[attribute] is :yes_no =>
      terms[0] == "true" and @begins_one_of(caption?.label.plain else "a")
    :terms(terms) => Term.all.any(term => terms.has(term.text) and @begins_one_of(term.plain))
  }
}

fn Search.finds(self, catalog: Catalog, sku: Str) -> Bool {
  product = catalog.stock[sku]
  (@place is none or (catalog.lineage(product.place.name) else []).any(it => @place?.name == it))
    and @words.all(word => word.matches(catalog, sku))
    and @filters.all(one => @filters.any(it => it.attribute == one.attribute and product.has(it)))
}

// Returns the SKUs of the results, in order.
fn Search.results(self, catalog: Catalog) -> List<Text> {
  found = catalog.stock.keys().filter(sku => @finds(catalog, sku))
  found.sorted_by(sku => {
    named = Word.all.count(word => @words.has(word) and word.names(catalog, sku))
    (-named, catalog.stock[sku].name.plain, sku[..])
  })
}

data Listed { value: Text, count: Int, selected: Bool }
data Facet { attribute: Text, values: List<Listed> }

data Advice {
  drop_filters: List<Text>,
  drop_category: Bool,
  drop_q: Bool,
  drop_words: List<Text>?,
  q: Text?,
  total: Int,
}

data Child { key: Text, count: Int }

data Answer is Json {
  total: Int,
  products: List<json.RawJson>,
  subcategories: List<Child>,
  facets: List<Facet>,
  suggestions: List<Advice>,
}

fn Search.ask(self) -> Answer {
  var parts: List<Text> = ["offset={@offset}", "limit={@limit}"]
  if @place is some(place) { parts.push("category={place.name}") }
  parts.push("q={@words.map(word => word.text.percent_encode()).join("+")}")
  for filter in @filters {
    parts.push("filter={filter.attribute}:{filter.value.percent_encode()}")
  }

  json.decode<Answer>(anonymous().get("/search?{parts.join("&")}").body)
}

const open_end = 1_000_000_000_000_000

fn millionths(text: Str) -> Int? { (try text.to_float() * 1e6).round().to_int() }

// Returns where a number or a range begins, and where what's above it begins.
fn ends_of(value: Str) -> List<Int> {
  (low, high) = value.cut_text("..")
  from = millionths(low) else -open_end
  [from, if high is some(text) { millionths(text) else open_end } else { from + 1 }]
}

// Returns the edges of the manager's bands, if there are any.
fn edges_set_by_manager(catalog: Catalog, attribute: Str) -> List<Int>? {
  (try catalog.bands.get(attribute)).flat_map(span => ends_of(span.text()))
}

// Each band runs from one edge to the next, lowest first. Inside what the shopper chose, only their
// own edges count.
fn check_manager_bands(values: [Listed], manager_edges: [Int], selected: [Filter]) {
  chosen = selected.flat_map(filter => ends_of(filter.value))
  expect values.flat_map(entry => ends_of(entry.value)).is_sorted()
  for entry in values {
    edges = if entry.selected {
      copy chosen
    } else {
      chosen + manager_edges + [-open_end, open_end]
    }

    ends = ends_of(entry.value)
    expect ends.all(end => edges.has(end)) and not edges.any(edge => ends[0] < edge < ends[1])
  }
}

fn check_facet(catalog: Catalog, search: Search, facet: Facet, clicked: Size) {
  others = search.without([facet.attribute])
  counted = others.results(catalog).map(sku => catalog.stock[sku])
  selected = search.filters.filter(it => it.attribute == facet.attribute)
  listed = facet.values.map(it => Filter { attribute: facet.attribute, value: it.value })
  expect Set.of(listed.map(it => copy it.value)).size == listed.size
  for at, entry in facet.values {
    having = counted.filter(product => product.has(listed[at]))
    expect entry.count == having.size and (entry.count > 0 or entry.selected)
    if catalog.shapes[facet.attribute] is :number {
      expect having.all(product => selected.any(it => product.has(it)) == entry.selected)
    } else {
      expect selected.has(listed[at]) == entry.selected
    }
  }

  if edges_set_by_manager(catalog, facet.attribute) is some(edges) {
    check_manager_bands(facet.values, edges, selected)
  }

  // Each product is in exactly one band, and each of its other values is listed once.
  for product in counted {
    expected = match product.values.get(facet.attribute) {
      some(:terms(terms)) => terms.size
      some(:number(_)) => 1
      none => 0
    }

    expect listed.count(it => product.has(it)) == expected
  }

  // A value that's sent back finds as many products as it said, and is then selected.
  at = clicked % listed.size
  next = Search { ..others, filters: others.filters + [listed[at]] }.ask()
  expect next.total == facet.values[at].count
  again = next.facets.first_where(it => it.attribute == facet.attribute) else panic("it's in use")
  expect again.values.filter(it => it.selected) == [Listed { ..facet.values[at], selected: true }]
}

// A facet is shown if it's in use or if some choice in it would narrow the results. There are too
// few attributes for the limit on facets to matter.
fn check_facets(catalog: Catalog, search: Search, facets: [Facet], clicked: Size) {
  matches = search.results(catalog).map(sku => catalog.stock[sku])
  for feature in Feature.all {
    is_in_use = search.filters.any(it => it.attribute == feature.name)
    held = matches.map(product => match product.values.get(feature.name) {
      some(:terms(terms)) => terms.sorted()
      some(:number(text)) if edges_set_by_manager(catalog, feature.name) is some(edges) => [
        "above {edges.count(edge => edge <= ends_of(text)[0])} edges",
      ]
      some(:number(text)) => [text]
      none => []
    })

    is_shown = is_in_use or held.any(values => values != held[0])
    expect facets.count(facet => facet.attribute == feature.name) == Int(is_shown)
  }

  for facet in facets { check_facet(catalog, search, facet, clicked) }
}

// A shopper sends a suggestion's `q` as it is, so this reads it back into the model's words.
fn Search.following(self, advice: Advice) -> Search {
  Search {
    ..@without(advice.drop_filters),
    place: if advice.drop_category { none } else { @place },
    words: if advice.q is some(q) { words_in(q) } else { copy @words },
  }
}

fn words_in(q: Str) -> List<Word> {
  q.words().map(text => Word.all.first_where(it => it.plain == text) else panic("it wasn't typed"))
}

fn subsets_of(texts: [Text]) -> List<List<Text>> {
  var subsets: List<List<Text>> = [[]]
  for text in Set.of(texts) { subsets += subsets.map(subset => subset + [text]) }
  subsets
}

fn Search.dropping(self, drop_filters: [Text], drop_category: Bool, words: [Text]) -> Advice {
  advice = Advice {
    drop_filters: copy drop_filters,
    drop_category,
    drop_q: false,
    drop_words: none,
    q: none,
    total: 0,
  }

  if words.is_empty() { return advice }
  left = Set.of(@words.map(word => "{word.plain}")).keys().filter(word => not words.has(word))
  Advice { ..advice, drop_q: left.is_empty(), drop_words: copy words, q: left.join(" ") }
}

fn Advice.loss(self) -> (Int, Int) { (@drop_words?.size else 0, @drop_filters.size) }

// Tries every set of words and filters that could be dropped, and returns the best three of the
// smallest.
fn best_advice(catalog: Catalog, search: Search) -> List<Advice> {
  bare = Search { place: none, words: [], filters: [] }
  drops_words = Search { ..bare, words: search.words }.results(catalog).is_empty()
  wanted = Search {
    ..bare,
    place: search.place,
    words: if drops_words { [] } else { copy search.words },
  }

  drop_category = wanted.results(catalog).is_empty()

  var helpful = List<Advice>()
  for words in subsets_of(if drops_words { search.words.map(word => "{word.plain}") } else { [] }) {
    for drop_filters in subsets_of(search.filters.map(it => copy it.attribute)) {
      advice = search.dropping(drop_filters, drop_category, words)
      total = search.following(advice).results(catalog).size
      if total > 0 { helpful.push(Advice { ..advice, total }) }
    }
  }

  least = helpful.map(advice => advice.loss()).min() else return []
  var best = helpful.filter(advice => advice.loss() == least)
  best.sort_by(
    advice => (-advice.total, (advice.drop_words else []).sorted(), advice.drop_filters[..])
  )
  best.truncate(3)
  best
}

fn check_search(catalog: Catalog, search: Search, clicked: Size) {
  answer = search.ask()
  skus = search.results(catalog)
  expect answer.total == skus.size

  page = skus[min(search.offset, skus.size)..].first_items(search.limit)
  expect answer.products.map(it => copy it.text())
    == page.map(sku => mirror.product_json(catalog, sku))

  children = catalog.children(search.place?.name).map(key => Child {
    key,
    count: Search { ..search, place: Place.from_name(key) }.results(catalog).size,
  })

  expect answer.subcategories == children.filter(child => child.count > 0)
  check_facets(catalog, search, answer.facets, clicked)

  expect answer.suggestions == if skus.is_empty() { best_advice(catalog, search) } else { [] }
  for advice in answer.suggestions {
    expect search.following(advice).ask().total == advice.total > 0
  }
}

// This can become a filter on an attribute of any shape.
data Pick { feature: Feature, term: Term, from: Amount?, below: Amount?, is_exact: Bool }

fn Pick.filter(self, catalog: Catalog) -> Filter? {
  attribute = @feature.name
  terms = (try catalog.shapes.get(attribute)).terms()
  if not terms.is_empty() {
    return Filter { attribute, value: terms[Int(@term) % terms.size] }
  }

  from = @from?.text() else ""
  below = @below?.text() else ""
  is_empty_range = (from.to_float() else -1e9) >= (below.to_float() else 1e9)
  is_single = from != "" and (@is_exact or is_empty_range)
  Filter { attribute, value: if is_single { from } else { "{from}..{below}" } }
}

type Picks = List<Pick> where it.size <= 6
type Words = List<Word> where it.size <= 4
type Small = Int where 0 <= it <= 7

data Visit {
  place: Place?,
  words: Words,
  picks: Picks,
  offset: Small,
  limit: Small,
  clicked: Small,
}

// A shopper narrows a search step by step, since most whole ones find little.
fn check_visit(catalog: Catalog, visit: Visit) {
  var search = Search {
    place: if visit.place is some(it) and catalog.shelves.has(it.name) { it } else { none },
    words: [],
    filters: [],
    offset: visit.offset,
    limit: visit.limit + 1,
  }

  check_search(catalog, search, visit.clicked)
  filters = visit.picks.filter_map(pick => pick.filter(catalog))
  if filters.size > 1 {
    check_search(catalog, Search { ..search, filters: copy filters[..1] }, visit.clicked)
  }

  search.filters = filters
  if not filters.is_empty() { check_search(catalog, search, visit.clicked) }
  search.words = copy visit.words
  if not search.words.is_empty() { check_search(catalog, search, visit.clicked) }
}

// Twelve different prices, which are enough to be grouped into bands.
fn crowd() -> List<Draft> {
  List.filled_by(12, i => {
    guess = Guess {
      is_given: true,
      amount: :quarters(i * i - 9),
      term: Term.all[i % 3],
      other: :red,
    }

    Draft {
      name: Name.all[i % 4],
      place: Place.all[i % 5],
      guesses: [guess; 5],
      is_careless: false,
    }
  })
}

type Changes = List<Change> where it.size <= 4
data Round { changes: Changes, restarts: Bool, visit: Visit }
type Rounds = List<Round> where 1 <= it.size <= 8

// What the categories and the attributes are called at first.
data Wording { names: [Name?; 5], captions: [Caption?; 5] }

fn reword(edit catalog: Catalog, wording: Wording) {
  for place in Place.all {
    if wording.names[Int(place)] is some(name) { make(edit catalog, :rename(place, name)) }
  }

  for feature in Feature.all {
    if wording.captions[Int(feature)] is some(caption) {
      make(edit catalog, :relabel(feature, caption))
    }
  }
}

test "searches agree with a plain model" (
  stock: List<Draft>,
  is_crowded: Bool,
  wording: Wording,
  price_bands: Banding?,
  rounds: Rounds,
) {
  set_time_limit(120s)
  with_server(() => {
    var catalog = open_store()
    make(edit catalog, :place(:saws, :tools))
    for i, draft in stock.first_items(4) { make(edit catalog, :enter(i, draft)) }
    stock_up(edit catalog, stock[min(4, stock.size)..])
    if is_crowded { stock_up(edit catalog, crowd()) }
    reword(edit catalog, wording)
    if price_bands is some(banding) { make(edit catalog, :set_bands(:price, banding)) }
    for round in rounds {
      for change in round.changes { make(edit catalog, change) }
      if round.restarts {
        kill()
        start([])
      }

      check_visit(catalog, round.visit)
    }
  })
}

type Spreads = List<(Amount?, Amount?, Bool)> where it.size <= 3

// The test above seldom filters by a number that has bands.
test "a manager's bands and a shopper's ranges agree with a plain model" (
  banding: Banding,
  ranges: Spreads,
  clicked: Small,
) {
  set_time_limit(120s)
  with_server(() => {
    var catalog = open_store()
    make(edit catalog, :place(:saws, :tools))
    stock_up(edit catalog, crowd())
    make(edit catalog, :set_bands(:price, Banding { ..banding, stray: none }))
    filters = ranges.filter_map(((from, below, is_exact)) => {
      Pick { feature: :price, term: :red, from, below, is_exact }.filter(catalog)
    })

    for place in [Place.shop, Place.drills] {
      check_search(catalog, Search { place, words: [], filters }, clicked)
    }
  })
}

// Each of these changes is sure to be accepted, which a drawn one isn't.
test "a search follows a revision, a renaming, a move, a deletion and a restart" {
  with_server(() => {
    var catalog = open_store()
    changes: List<Change> = [
      :enter(0, plain.full_draft(:hammer, :drills)),
      :enter(1, plain.full_draft(:curtain, :curtains)),
      :enter(2, plain.full_draft(:drape, :curtains)),
      :enter(1, plain.full_draft(:vise, :tools)),
      :relabel(:cordless, Caption { label: :curtain, unit: none }),
      :relabel(:cordless, Caption { label: :drape, unit: none }),
      :relabel(:voltage, Caption { label: :curtain, unit: :volt }),
      :relabel(:voltage, Caption { label: :curtain, unit: :ratio }),
      :rename(:curtains, :hammer),
      :place(:tools, :curtains),
      :rename(:curtains, :curtain),
      :delete_product(0),
      :delete_category(:drills),
    ]

    for change in changes {
      expect mirror.outcome(catalog, change) is not none
      make(edit catalog, change)
      check_everywhere(catalog)
    }

    kill()
    start([])
    check_everywhere(catalog)
  })
}

fn check_everywhere(catalog: Catalog) {
  for place in Place.all.filter(it => catalog.shelves.has(it.name)) {
    check_search(catalog, Search { place, words: [], filters: [] }, 0)
  }

  for word in Word.all {
    check_search(catalog, Search { place: :tools, words: [word], filters: [] }, 0)
  }
}
