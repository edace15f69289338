// The bands that a manager chooses.
import json
import tasks
import server/scenarios { anonymous, kill, start }
import ./shop {
  add_attribute, add_category, add_product, ask, facet, facet_keys, redefine, skus, try_attach,
  try_attribute, try_redefine, with_server,
}

with scenarios

fn price_kind(bands: Str) -> Text {
  `{"type":"number","unit":"USD","bands":BANDS}`.replace("BANDS", bands)
}

const plain_price = `{"type":"number","unit":"USD"}`
const brand_kind = `{"type":"choice","options":["Makita","Bosch"]}`

fn set_bands(bands: Str) { redefine("price", price_kind(bands)) }

fn saved_price() -> Text { anonymous().get("/attributes/price").json_at("kind") }

fn with_tools(scene: fn()) {
  with_server(() => {
    add_attribute("brand", brand_kind)
    kind = price_kind(`["50..100","..25","100..","25.0..50.00"]`)
    add_attribute("price", kind)
    add_category("tools", none)
    for key in ["brand", "price"] { expect try_attach("tools", key).status() == 204 }
    add_product("P1", "Bit set", "tools", `{"brand":"Makita","price":9.99}`)
    add_product("P2", "Chisel", "tools", `{"brand":"Bosch","price":25}`)
    add_product("P3", "Drill", "tools", `{"brand":"Makita","price":49.99}`)
    add_product("P4", "Grinder", "tools", `{"brand":"Bosch","price":100}`)
    add_product("P5", "Saw", "tools", `{"brand":"Makita","price":240}`)
    add_product("P6", "Vise", "tools", `{"brand":"Bosch"}`)
    scene()
  })
}

test "every reply shows the bands lowest first, and written as a facet would" {
  with_tools(() => {
    kind = price_kind(`["..25","25..50","50..100","100.."]`)
    expect saved_price() == kind
    expect anonymous().get("/attributes").json_at("attributes.1.kind") == kind
    expect anonymous().get("/categories/tools").json_at("attributes.1.kind") == kind

    sent = price_kind(`["1e2..","18..18.000001","-0..9.50","-10..-2"]`)
    shown = price_kind(`["-10..-2","0..9.5","18","100.."]`)
    expect try_attribute("cost", sent).json_at("kind") == shown
    expect try_redefine("price", sent).json_at("kind") == shown
    kill()
    start([])
    expect saved_price() == shown
  })
}

test "a number without bands is shown with no field for them" {
  with_tools(() => {
    expect try_redefine("price", each("{plain_price}", price_kind("null"))).json_at("kind")
      == plain_price
    expect saved_price() == plain_price
    expect anonymous().get("/categories/tools").json_at("attributes.1.kind") == plain_price
  })
}

// Returns ..1, 1..2 and so on, the last of which is open-ended.
fn steps(count: Size) -> Text {
  json.encode(List.filled_by(count, i => {
    "{if i == 0 { "" } else { "{i}" }}..{if i == count - 1 { "" } else { "{i + 1}" }}"
  }))
}

fn expect_refusal(bands: Str, field: Str) {
  before = saved_price()
  kind = price_kind(bands)
  for reply in [try_attribute("cost", kind), try_redefine("price", kind)] {
    expect reply.status() == 400 and reply.text_at("field") == field
  }

  expect saved_price() == before and anonymous().get("/attributes/cost").status() == 404
}

test "there are 1 to 20 bands, each of which a filter would accept" {
  with_tools(() => {
    for bands in ["[]", steps(21), `"..25"`] { expect_refusal(bands, "kind.bands") }
    expect_refusal(`["50..25"]`, "kind.bands[0]")
    for entry in [
      `"cheap"`,
      `""`,
      `"30..30"`,
      `" 30"`,
      `"1e9.."`,
      `"30.0000001"`,
      "30",
      "[30,40]",
    ] {
      expect_refusal("[\"..25\",{entry}]", "kind.bands[1]")
    }

    for bands in [steps(1), steps(20)] {
      set_bands(bands)
      expect saved_price() == price_kind(bands)
    }
  })
}

test "bands that overlap are refused" {
  with_tools(() => {
    for bands in [
      `["..50","25.."]`,
      `["..50","..100"]`,
      `["25..50","25.0..50.00"]`,
      `["18","30..","10..20"]`,
      `["..25.000001","25.."]`,
    ] {
      expect_refusal(bands, "kind.bands")
    }
  })
}

test "only a number has bands" {
  kind = each(
    `{"type":"choice","options":["Makita","Bosch"],"bands":[".."]}`,
    `{"type":"yes_no","bands":[".."]}`,
    `{"bands":[".."],"type":"yes_no"}`,
  )

  with_tools(() => {
    expect try_attribute("other", kind).status() == 400
    expect try_redefine("brand", kind).status() == 400
  })
}

fn prices(query: Str) -> Text? { facet(query, "price") }

test "a facet lists the manager's bands, and an empty one only if it's selected" {
  with_tools(() => {
    expect ask("").int_at("total") == 6 and prices("") == "..25=1 25..50=2 100..=2"
    bosch = "filter=brand:Bosch"
    expect ask(bosch).int_at("total") == 3 and prices(bosch) == "25..50=1 100..=1"

    middle = "filter=price:25..50&filter=price:50..100"
    expect skus(middle) == "P2 P3" and prices(middle) == "..25=1 25..50=2* 50..100=0* 100..=2"

    add_category("files", "tools")
    add_product("F1", "File", "files", `{"price":3}`)
    add_product("F2", "Rasp", "files", `{"price":70}`)
    expect prices("category=files") == "..25=1 50..100=1"
  })
}

test "new bands are used by the next search, and outlast a restart and a refusal" {
  with_tools(() => {
    set_bands(`["..50","50.."]`)
    expect prices("") == "..50=3 50..=2"
    kill()
    start([])
    expect prices("") == "..50=3 50..=2"

    for bands in ["[]", `["..25","cheap"]`, `["50..25"]`, steps(21)] {
      expect try_redefine("price", price_kind(bands)).status() == 400
    }

    expect try_redefine("brand", brand_kind.replace("}", `,"bands":[".."]}`)).status() == 400
    expect prices("") == "..50=3 50..=2"
  })
}

test "a facet is ranked, or left out, by the bands that it lists" {
  with_tools(() => {
    expect facet_keys("") == "price brand"
    set_bands(`["..500","500.."]`)
    expect facet_keys("") == "brand price"
    expect skus("filter=brand:Makita") == "P1 P3 P5" and prices("filter=brand:Makita") is none
  })
}

test "a number that's redefined without bands is cut by the service again" {
  with_tools(() => {
    redefine("price", plain_price)
    expect prices("") == "9.99=1 25=1 49.99=1 100=1 240=1"
  })
}

test "a gap in the bands is listed when a product is in it" {
  with_tools(() => {
    set_bands(`["..25","25..50"]`)
    expect prices("") == "..25=1 25..50=2 50..=2"
    expect skus("filter=price:50..") == "P4 P5"
    set_bands(`["20..30","240"]`)
    expect prices("") == "..20=1 20..30=1 30..240=2 240=1"
    set_bands(`["0..50","100..500"]`)
    expect prices("") == "0..50=3 100..500=2"
  })
}

test "a shopper's own range stays as a band, and the manager's keep what's outside it" {
  with_tools(() => {
    expect skus("filter=price:10..30") == "P2"
    expect prices("filter=price:10..30") == "..10=1 10..30=1* 30..50=1 100..=2"
    expect prices("filter=price:..100") == "..100=3* 100..=2"
    expect prices("filter=price:240") == "..25=1 25..50=2 100..240=1 240=1*"
  })
}

// All of a reply but its facets.
fn findings(query: Str) -> List<Text> {
  reply = ask(query)
  ["total", "products", "subcategories", "suggestions"].map(field => reply.json_at(field))
}

test "setting, changing or removing bands never changes what a search finds" {
  queries = [
    "", "q=25", "q=50", "q=usd+s", "filter=price:10..200", "filter=price:25", "filter=price:60..70",
  ]
  with_tools(() => {
    before = queries.map(query => findings(query))
    for bands in ["null", `["30..40"]`, `[".."]`, steps(20)] {
      set_bands(bands)
      expect queries.map(query => findings(query)) == before
    }
  })
}

test "a search while the bands change goes by the old ones or the new" {
  with_tools(() => {
    seen = simulate(only: [], () => tasks.map_index(3, i => {
      if i == 0 { set_bands(`["..50","50.."]`) }
      prices("") else "no facet"
    }))

    expect seen[0] == "..50=3 50..=2"
    for listed in seen {
      expect listed == seen[0] or listed == "..25=1 25..50=2 100..=2"
    }
  })
}
