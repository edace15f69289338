// A plain model of the catalog, and changes to draw for it. It uses none of the server's code, and
// judges a change by reading everything afterward.

// There are few of each, so that drawn changes often meet.
pub type Place = shop | tools | drills | curtains | saws
pub type Feature = price | color | voltage | cordless | fabric

// `plain` is the option's words, without case or accents.
pub table Term | text: Str       | plain: Str {
  red          | "red"           | "red"
  navy         | "Navy, é"       | "navy e"
  odd          | "1..2: a+b&c=%" | "1 2 a b c"
}

pub type Shape = number | yes_no | one_of(lacks: Term?) | some_of(lacks: Term?)

pub fn Shape.terms(self) -> List<Text> {
  match self {
    :number => []
    :yes_no => ["true", "false"]
    :one_of(lacks) | :some_of(lacks) => Term.all.filter(it => lacks != it).map(it => "{it.text}")
  }
}

type Quarters = Int where -20 <= it <= 120
pub type Amount = quarters(Quarters) | edge(Edge)

pub table Edge   | text: Str {
  least          | "-999999999.999999"
  millionth      | "0.000001"
  two_millionths | "0.000002"
  greatest       | "999999999.999999"
}

pub fn Amount.text(self) -> Text {
  match self {
    :quarters(count) => "{F64(count) / 4.0}"
    :edge(edge) => edge.text
  }
}

// `plain` is the name without its case or accents.
pub table Name | text: Str      | plain: Str {
  hammer       | "Hammer drill" | "hammer drill"
  curtain      | "Café-CURTAIN" | "cafe-curtain"
  drape        | "drape"        | "drape"
  vise         | "Étau (drill)" | "etau (drill)"
}

// `word` is none unless the unit is exactly one.
pub table Unit | text: Str | word: Str? {
  volt         | "V"       | "v"
  degree       | "°C"      | "c"
  ratio        | "V/V"     | none
  percent      | "%"       | none
}

// The unit is only sent while the attribute is a number.
pub data Caption { label: Name, unit: Unit? }

// A band, in which a missing end is open.
pub data Span { from: Quarters?, below: Quarters? }

fn Span.low(self) -> Int { @from.map(Int) else -999 }
fn Span.high(self) -> Int { @below.map(Int) else 999 }

pub fn Span.text(self) -> Text {
  [@from, @below].map(end => end.map(count => Amount.quarters(count).text()) else "").join("..")
}

pub fn lowest_first(spans: [Span]) -> List<Span> { spans.sorted_by(span => span.low()) }

type Cuts = List<Quarters> where it.size <= 6

// Most drawn bands are fair, but a stray one is likely to be empty or to overlap another.
pub data Banding { cuts: Cuts, gaps: List<u8>, stray: Span? }

// The highest comes first.
pub fn Banding.spans(self) -> List<Span> {
  var spans = List<Span>(), from: Quarters? = none
  for cut in Set.of(@cuts).keys().sorted() {
    spans.push(Span { from, below: cut })
    from = cut
  }

  spans.push(Span { from, below: none })
  for gap in @gaps.first_items(min(2, spans.size - 1)) { _ = spans.remove(gap % spans.size) }
  if @stray is some(span) { spans.push(span) }
  spans.reversed()
}

pub type Held = number(Text) | terms(List<Text>)
pub data Stocked { name: Name, place: Place, values: Map<Text, Held> }

// `attached` says whether each attribute is required. The name is "C" until it's given one.
pub data Shelf { parent: Place?, attached: Map<Text, Bool> = Map(), name: Name? = none }

pub data Catalog {
  shapes: Map<Text, Shape> = Map(),
  captions: Map<Text, Caption> = Map(),  // An attribute that isn't here has the label "A".
  bands: Map<Text, List<Span>> = Map(),
  shelves: Map<Text, Shelf> = Map(),
  stock: Map<Text, Stocked> = Map(),
}

// Returns the category and those above it, or none unless they end at a root.
pub fn Catalog.lineage(self, key: Str) -> List<Text>? {
  var found: List<Text> = [key]
  loop {
    parent = (try @shelves.get(found[found.size - 1])).parent else return found
    if found.has(parent.name) { return none }
    found.push(parent.name)
  }
}

// Returns the keys of a category's children, or of the roots.
pub fn Catalog.children(self, parent: Str?) -> List<Text> {
  @shelves.keys().filter(key => @shelves[key].parent?.name == parent).sorted()
}

// Returns whether a category requires an attribute, or none if it doesn't have it.
pub fn Catalog.need(self, key: Str, attribute: Str) -> Bool? {
  needs = (try @lineage(key)).filter_map(above => @shelves[above].attached.get(attribute))
  if needs.is_empty() { none } else { needs.has(true) }
}

fn Shape.allows(self, held: Held) -> Bool {
  match held {
    :number(_) => self is :number
    :terms(terms) => terms.all(it => @terms().has(it)) and (terms.size == 1 or self is :some_of(_))
  }
}

fn Catalog.fits(self, product: Stocked) -> Bool {
  @shelves.has(product.place.name) and Feature.all.all(feature => {
    need = @need(product.place.name, feature.name)
    held = product.values.get(feature.name) else return need != true
    need is not none and @shapes.get(feature.name) is some(shape) and shape.allows(held)
  })
}

fn are_apart(spans: [Span]) -> Bool {
  spans.all(span => span.low() < span.high()) and every quarter in -21..=120 {
    spans.count(span => span.low() <= quarter < span.high()) <= 1
  }
}

// Whether rules 5 and 6 of NOTES.md hold, and any bands are a number's and don't overlap.
pub fn Catalog.is_sound(self) -> Bool {
  @shelves.all((key, _) => @lineage(key) is not none)
    and @shelves.all((_, shelf) => shelf.attached.all((attribute, _) => @shapes.has(attribute)))
    and @stock.all((_, product) => @fits(product))
    and @bands.all((key, spans) => @shapes.get(key) is some(:number) and are_apart(spans))
}

// This can become a value of any shape, so that most drawn products fit.
pub data Guess { is_given: Bool, amount: Amount, term: Term, other: Term }

// A careless clerk pays no heed to the category, and so is usually refused.
pub data Draft { name: Name, place: Place, guesses: [Guess; 5], is_careless: Bool }

fn Guess.held(self, shape: Shape) -> Held {
  if shape is :number { return :number(@amount.text()) }
  allowed = shape.terms()
  var terms: List<Text> = [allowed[Int(@term) % allowed.size]]
  if shape is :some_of(_) { terms.push_unique(allowed[Int(@other) % allowed.size]) }
  :terms(terms)
}

pub fn Catalog.product_from(self, draft: Draft) -> Stocked {
  var values = Map<Text, Held>()
  for feature in Feature.all {
    guess = draft.guesses[Int(feature)]
    need = if draft.is_careless { false } else { @need(draft.place.name, feature.name) }
    if need == true or (need == false and guess.is_given) {
      values[feature.name] = guess.held(@shapes.get(feature.name) else :number)
    }
  }

  Stocked { name: draft.name, place: draft.place, values }
}

pub type Serial = Int where 0 <= it <= 3

pub type Change =
  | define(Feature, Shape)
  | relabel(Feature, Caption)
  | set_bands(Feature, Banding)
  | delete_attribute(Feature)
  | place(Place, parent: Place?)
  | rename(Place, Name)
  | delete_category(Place)
  | attach(Place, Feature, required: Bool)
  | detach(Place, Feature)
  | enter(Serial, Draft)
  | delete_product(Serial)

// Makes a change whether or not it's sound. Returns false if what it's about isn't there.
pub fn Catalog.apply(edit self, change: Change) -> Bool {
  match change {
    :define(feature, shape) => {
      @shapes[feature.name] = shape
      _ = @bands.swap_remove(feature.name)
    }
    :set_bands(feature, banding) => @bands[feature.name] = banding.spans()
    :relabel(feature, caption) => {
      if not @shapes.has(feature.name) { return false }
      @captions[feature.name] = caption
    }
    :delete_attribute(feature) => {
      _ = @captions.swap_remove(feature.name)
      _ = @bands.swap_remove(feature.name)
      return @shapes.swap_remove(feature.name) is not none
    }
    :place(place, parent) => @shelves.get_or_insert(place.name, Shelf { parent }).parent = parent
    :rename(place, name) => {
      edit shelf = @shelves.get(place.name) else return false
      shelf.name = name
    }
    :delete_category(place) => return @shelves.swap_remove(place.name) is not none
    :attach(place, feature, required) => {
      edit shelf = @shelves.get(place.name) else return false
      shelf.attached[feature.name] = required
    }
    :detach(place, feature) => {
      edit shelf = @shelves.get(place.name) else return false
      return shelf.attached.swap_remove(feature.name) is not none
    }
    :enter(serial, draft) => @stock["P{serial}"] = @product_from(draft)
    :delete_product(serial) => return @stock.swap_remove("P{serial}") is not none
  }

  true
}

// These build a store that has no products:
//   shop: price, color
//     tools: cordless
//       drills: voltage (required)
//     curtains: fabric (several)
pub const opening: List<Change> = [
  :define(:price, :number),
  :define(:color, :one_of(none)),
  :define(:voltage, :number),
  :define(:cordless, :yes_no),
  :define(:fabric, :some_of(none)),
  :place(:shop, none),
  :place(:tools, :shop),
  :place(:drills, :tools),
  :place(:curtains, :shop),
  :attach(:shop, :price, false),
  :attach(:shop, :color, false),
  :attach(:tools, :cordless, false),
  :attach(:drills, :voltage, true),
  :attach(:curtains, :fabric, false),
]

// A product that has every attribute that its category allows.
pub fn full_draft(name: Name, place: Place) -> Draft {
  guess = Guess { is_given: true, amount: :quarters(6), term: :red, other: :navy }
  Draft { name, place, guesses: [guess; 5], is_careless: false }
}
