// Compares the server's replies with a plain model of the spec, which uses none of its code.
import json { Json }
import server/scenarios { anonymous }
import ./shop { add_product, build_store, try_attach, with_server }

type Place = all | tools | drills | curtains
type Color = red | blue | green
type Fabric = cotton | linen | silk
type Price = Int where -5 <= it <= 30

data Stocked { place: Place, price: Price, color: Color?, fabrics: List<Fabric>, cordless: Bool? }

type Pick = color(Color) | fabric(Fabric) | cordless(Bool) | price(from: Price, width: Width)
type Width = Int where 1 <= it <= 12

fn Pick.attribute(self) -> Str {
  match self {
    :color(_) => "color"
    :fabric(_) => "fabric"
    :cordless(_) => "cordless"
    :price(_, _) => "price"
  }
}

fn Pick.value(self) -> Text {
  match self {
    :color(color) => color.name
    :fabric(fabric) => fabric.name
    :cordless(is_cordless) => "{is_cordless}"
    :price(from, width) => "{from}..{from + width}"
  }
}

fn Stocked.has(self, attribute: Str, value: Str) -> Bool {
  match attribute {
    "color" => @color?.name == value
    "fabric" => @fabrics.any(fabric => fabric.name == value)
    "cordless" => @cordless is some(is_cordless) and "{is_cordless}" == value
    else => match value.cut_text("..") {
      (only, none) => only.to_float() == F64(@price)
      (from, some(below)) =>
        (from.to_float() else -1e9) <= F64(@price) < (below.to_float() else 1e9)
    }
  }
}

fn Stocked.is_in(self, place: Place) -> Bool {
  place is :all or @place == place or (place is :tools and @place is :drills)
}

fn Stocked.passes(self, picks: [Pick], ignored: [Text]) -> Bool {
  picks.all(pick => {
    ignored.has(pick.attribute())
      or picks.any(it => it.attribute() == pick.attribute() and @has(it.attribute(), it.value()))
  })
}

fn Stocked.attributes_json(self) -> Text {
  var members: List<Text> = ["\"price\":{@price}"]
  if @color is some(color) { members.push("\"color\":\"{color.name}\"") }
  if @cordless is some(is_cordless) { members.push("\"cordless\":{is_cordless}") }
  fabrics = Fabric.all.filter(fabric => @fabrics.has(fabric)).map(fabric => json.quote(fabric.name))
  if not fabrics.is_empty() { members.push("\"fabric\":[{fabrics.join(",")}]") }
  "\{{members.join(",")}}"
}

data Listed { value: Text, count: Int, selected: Bool }
data Facet { attribute: Text, values: List<Listed> }
data Advice { drop_filters: List<Text>, drop_category: Bool, total: Int }
data Child { key: Place, count: Int }

data Answer is Json {
  total: Int,
  subcategories: List<Child>,
  facets: List<Facet>,
  suggestions: List<Advice>,
}

fn ask(place: Place, picks: [Pick]) -> Answer {
  filters = picks.map(pick => "&filter={pick.attribute()}:{pick.value()}").join("")
  json.decode<Answer>(anonymous().get("/search?category={place.name}{filters}").body)
}

fn check_facet(facet: Facet, in_place: [Stocked], picks: [Pick]) {
  counted = in_place.filter(product => product.passes(picks, [facet.attribute]))
  for listed in facet.values {
    expect listed.count == counted.count(product => product.has(facet.attribute, listed.value))
    expect listed.count > 0 or listed.selected
  }

  // Each product is in exactly one band, and each of its other values is listed once.
  for product in counted {
    expected = match facet.attribute {
      "color" => Int(product.color is not none)
      "fabric" => Fabric.all.count(fabric => product.fabrics.has(fabric))
      "cordless" => Int(product.cordless is not none)
      else => 1
    }

    expect facet.values.count(listed => product.has(facet.attribute, listed.value)) == expected
  }
}

fn check_search(stock: [Stocked], place: Place, picks: [Pick]) {
  answer = ask(place, picks)
  in_place = stock.filter(product => product.is_in(place))
  matches = in_place.filter(product => product.passes(picks, []))
  expect answer.total == matches.size
  expect picks.all(pick => answer.facets.any(facet => facet.attribute == pick.attribute()))
  for facet in answer.facets { check_facet(facet, in_place, picks) }
  for child in answer.subcategories {
    expect child.count == matches.count(product => product.is_in(child.key))
  }

  expect answer.suggestions.is_empty() == (not matches.is_empty() or stock.is_empty())
  for advice in answer.suggestions {
    kept = picks.filter(pick => not advice.drop_filters.has(pick.attribute()))
    expect ask(if advice.drop_category { :all } else { place }, kept).total == advice.total > 0
  }

  // If dropping one facet is enough, the first suggestion drops the one that gives the most.
  most = picks.map(pick => in_place.count(it => it.passes(picks, [pick.attribute()]))).max() else 0
  if matches.is_empty() and most > 0 {
    expect answer.suggestions[0].total == most and answer.suggestions[0].drop_filters.size == 1
  }
}

type Picks = List<Pick> where it.size <= 6
type Searches = List<(Place, Picks)> where 1 <= it.size <= 8

test "searches agree with a plain model" (stock: List<Stocked>, searches: Searches) with scenarios {
  set_time_limit(120s)
  with_server(() => {
    build_store()
    for attribute in ["fabric", "cordless"] { expect try_attach("all", attribute).status() == 204 }
    for i, product in stock {
      add_product("P{i}", "Thing", product.place.name, product.attributes_json())
    }

    for (place, picks) in searches { check_search(stock, place, picks) }
  })
}
