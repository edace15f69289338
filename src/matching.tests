import json
import server/scenarios { Reply, anonymous, kill, start }
import ./shop {
  add_attribute, add_category, add_product, choice_of, clerk, manager, move_category, redefine,
  try_attach, with_server, with_shop,
}
import ./suggestions { Suggestion }

with scenarios

fn with_tools_and_curtains(scene: fn()) {
  with_server(() => {
    add_attribute("brand", choice_of(["Makita", "Bosch", "Black+Decker"]))
    add_attribute("color", choice_of(["navy", "off white", "grey"], multiple: true))
    add_attribute("cordless", `{"type":"yes_no"}`, label: "Cordless")
    add_attribute("voltage", `{"type":"number","unit":"V"}`)
    add_category("tools", none, name: "Power tools")
    add_category("drills", "tools", name: "Drills")
    add_category("saws", "tools", name: "Saws")
    add_category("home", none, name: "Home")
    add_category("curtains", "home", name: "Curtains")
    for key in ["brand", "cordless", "voltage"] { expect try_attach("tools", key).status() == 204 }
    expect try_attach("home", "color").status() == 204

    add_product("D1", "Compact driver", "drills", `{"brand":"Makita","cordless":true,"voltage":18}`)
    add_product("D2", "Hammer drill", "drills", `{"brand":"Bosch","cordless":false,"voltage":230}`)
    add_product(
      "D3",
      "Makita combi drill",
      "drills",
      `{"brand":"Makita","cordless":true,"voltage":10.8}`,
    )
    add_product(
      "S1",
      "Circular saw",
      "saws",
      `{"brand":"Black+Decker","cordless":true,"voltage":18}`,
    )
    add_product("C1", "Velvet drape", "curtains", `{"color":["navy","off white"]}`)
    add_product("C2", "Linen curtain", "curtains", `{"color":["grey"]}`)
    scene()
  })
}

fn ask(typed: Str, rest: Str = "") -> Reply {
  anonymous().get("/search?q={typed.percent_encode()}&{rest}")
}

fn found_by(typed: Str, rest: Str = "") -> Text {
  reply = ask(typed, rest)
  List.filled_by(reply.int_at("products.size"), i => reply.text_at("products.{i}.sku")).join(" ")
}

fn maybe_restart() {
  if each(false, true) {
    kill()
    start([])
  }
}

test "a category's name finds all below it, after the products whose own names match" {
  with_tools_and_curtains(() => {
    expect found_by("drill") == "D2 D3 D1" and found_by("drills") == "D1 D2 D3"
    expect found_by("power") == "S1 D1 D2 D3" and found_by("power", "category=saws") == "S1"
    expect found_by("power drill co") == "D3 D1" and found_by("ower") == ""
    expect ask("drill", "offset=2&limit=1").int_at("total") == 3
    expect found_by("drill", "offset=2&limit=1") == "D1"
  })
}

test "words follow a category that's renamed or moved" {
  with_tools_and_curtains(() => {
    expect manager().patch("/categories/drills", `{"name":"Drivers"}`).status() == 200
    add_category("garden", none, name: "Gardener's shed")
    expect move_category("tools", "garden").status() == 200
    maybe_restart()
    expect found_by("drills") == "" and found_by("drivers") == "D1 D2 D3"
    expect found_by("gardeners") == "S1 D1 D2 D3"

    expect move_category("tools", none).status() == 200
    expect found_by("gardeners") == ""
  })
}

test "a product is found by the options that it has, and by the label of what's true of it" {
  with_tools_and_curtains(() => {
    expect found_by("makita drill") == "D3 D1" and found_by("decker") == "S1"
    expect found_by("navy curtain") == "C1" and found_by("white") == "C1"
    expect found_by("cordless drill") == "D3 D1" and found_by("b") == "S1 D2"
    for typed in ["brand", "color", "voltage", "true", "false", "navy grey"] {
      expect found_by(typed) == ""
    }
  })
}

test "facets and subcategories are about the products that words find, and none is selected" {
  with_tools_and_curtains(() => {
    expect found_by("cordless", "filter=brand:Makita") == "D1 D3"
    reply = ask("cordless", "filter=brand:Makita")
    expect reply.json_at("facets.0.values")
      == `[{"value":"Makita","count":2,"selected":true},{"value":"Black+Decker","count":1,"selected":false}]`
    expect reply.json_at("subcategories") == `[{"key":"tools","name":"Power tools","count":2}]`
    expect not ask("b").contains(`"selected":true`)
  })
}

test "words follow a new label, a new order of options and a revised product" {
  with_tools_and_curtains(() => {
    redefine("cordless", `{"type":"yes_no"}`, label: "Battery run")
    redefine("brand", `{"type":"choice","options":["Ryobi","Black+Decker","Makita","Bosch"]}`)
    grey = `{"name":"Velvet drape","category":"curtains","attributes":{"color":["grey"]}}`
    expect clerk().put("/products/C1", grey).status() == 200
    maybe_restart()
    expect found_by("battery") == "S1 D1 D3" and found_by("cordless") == ""
    expect found_by("bosch") == "D2" and found_by("ryobi") == ""
    expect found_by("grey") == "C2 C1" and found_by("navy") == ""
  })
}

// Products keep the same terms through this change.
test "true is a word only while it's an option, and the label only while it's a yes" {
  with_tools_and_curtains(() => {
    redefine("cordless", `{"type":"choice","options":["true","false"]}`, label: "Cordless")
    expect found_by("true") == "S1 D1 D3" and found_by("false") == "D2"
    expect found_by("cordless") == ""

    redefine("cordless", `{"type":"yes_no"}`, label: "Cordless")
    expect found_by("true") == "" and found_by("cordless") == "S1 D1 D3"
  })
}

test "a number is found by itself, by its unit or by both, and never by a beginning" {
  with_tools_and_curtains(() => {
    for typed in ["18v", "18 V", "18"] { expect found_by(typed) == "S1 D1" }
    expect found_by("10.8v") == "D3" and found_by("230") == "D2"
    expect found_by("v") == "C1 S1 D1 D2 D3"
    for typed in ["23", "10v", "10", "18vv", "18.0", "018", "10.80v", "23e1"] {
      expect found_by(typed) == ""
    }
  })
}

test "zero and the extremes give words, and a negative number gives none" {
  with_tools_and_curtains(() => {
    add_product("X1", "X", "tools", `{"voltage":0}`)
    add_product("X2", "X", "tools", `{"voltage":1e-6}`)
    add_product("X3", "X", "tools", `{"voltage":999999999.999999}`)
    add_product("X4", "X", "tools", `{"voltage":-18}`)
    add_product("X5", "X", "tools", `{"voltage":-0.000001}`)
    expect found_by("0v") == "X1" and found_by("0.000001") == "X2"
    expect found_by("999999999.999999v") == "X3" and found_by("x v") == "X1 X2 X3"
    expect found_by("x 18") == "" and found_by("x -18v") == ""
  })
}

test "words follow a new unit, and there are none unless it's one word" {
  with_tools_and_curtains(() => {
    redefine("voltage", `{"type":"number","unit":"volt"}`)
    maybe_restart()
    expect found_by("18volt") == "S1 D1" and found_by("volt") == "S1 D1 D2 D3"
    for typed in ["18v", "18vol", "vol"] { expect found_by(typed) == "" }

    for unit in ["null", `"%"`, `"volt AC"`, `"volt/volt"`] {
      redefine("voltage", `{"type":"number","unit":UNIT}`.replace("UNIT", unit))
      for typed in ["18", "volt", "18volt"] { expect found_by(typed) == "" }
    }

    // Then 230 is both one number, and another with its unit.
    redefine("voltage", `{"type":"number","unit":"0"}`)
    add_product("X1", "X", "tools", `{"voltage":23}`)
    expect found_by("230") == "D2 X1"
  })
}

fn advice(typed: Str, rest: Str = "") -> Text { ask(typed, rest).json_at("suggestions") }

// Lists each suggestion as the words and the filters to drop, and then how many results that gives.
fn blamed(typed: Str, rest: Str = "") -> Text {
  suggestions = json.decode<List<Suggestion>>(advice(typed, rest))
  suggestions
    .map(it => "{((it.drop_words else []) + it.drop_filters).join("+")}={it.total}")
    .join(" ")
}

test "only the words that are to blame are dropped" {
  with_tools_and_curtains(() => {
    expect advice("Makita drll")
      == `[{"drop_filters":[],"drop_category":false,"drop_q":false,"drop_words":["drll"],"q":"makita","total":2}]`
    expect advice("xyzzy")
      == `[{"drop_filters":[],"drop_category":false,"drop_q":true,"drop_words":["xyzzy"],"q":"","total":6}]`
    expect advice("Zéd POWER drll zed Makita power")
      == `[{"drop_filters":[],"drop_category":false,"drop_q":false,"drop_words":["zed","drll"],"q":"power makita","total":2}]`
    expect blamed("navy drill") == "navy=3 drill=1"
  })
}

test "a word outweighs any filters, and the category is kept if it has a product" {
  with_tools_and_curtains(() => {
    expect advice("bosch drll", "filter=cordless:true")
      == `[{"drop_filters":["cordless"],"drop_category":false,"drop_q":false,"drop_words":["drll"],"q":"bosch","total":1}]`
    expect advice("navy", "category=drills")
      == `[{"drop_filters":[],"drop_category":true,"drop_q":false,"total":1}]`
    expect advice("navy makita", "category=drills")
      == `[{"drop_filters":[],"drop_category":false,"drop_q":false,"drop_words":["navy"],"q":"makita","total":2}]`
    expect blamed("navy drill", "filter=color:navy") == "drill=1"

    add_category("empty", none, name: "Empty")
    expect advice("navy drll", "category=empty")
      == `[{"drop_filters":[],"drop_category":true,"drop_q":false,"drop_words":["drll"],"q":"navy","total":1}]`
  })
}

test "of suggestions that tie, the first three go by their sorted words and then their filters" {
  with_tools_and_curtains(() => {
    expect blamed("velvet saw linen hammer")
      == "saw+linen+hammer=1 velvet+linen+hammer=1 velvet+saw+hammer=1"
    expect blamed("drll", "filter=voltage:10.8&filter=brand:Bosch") == "drll+brand=1 drll+voltage=1"
  })
}

// The first two are over 200 bytes once they're spelled out, and the last has marks out of order.
test "a suggestion's q can be sent back, however it's spelled" {
  name = each("한글".repeat(20), "Ⅷ".repeat(60), "ל\u{5b7}\u{200d}\u{5b4}ם")
  with_tools_and_curtains(() => {
    add_product("X1", name, "tools", `{}`)
    reply = ask("{name} drll")
    expect reply.int_at("suggestions.0.total") == 1
    expect found_by(reply.text_at("suggestions.0.q")) == "X1"
  })
}

test "any other q may have 200 bytes" {
  with_tools_and_curtains(() => {
    expect ask("a".repeat(200)).status() == 200
    for typed in ["a".repeat(201), "drill ".repeat(34), "a".repeat(2201)] {
      expect ask(typed).body
        == `{"error":"bad_request","message":"q: it must be at most 200 bytes","field":"q"}`
    }
  })
}

fn with_two_drills(scene: fn()) {
  with_shop(
    [("price", `{"type":"number","unit":"USD"}`), ("voltage", `{"type":"number","unit":"V"}`)],
    () => {
      add_product("DA", "Corded drill", "shop", `{"price":18,"voltage":230}`)
      add_product("DB", "Cordless drill", "shop", `{"price":99,"voltage":18}`)
      scene()
    },
  )
}

test "a number and a unit that are typed apart may match different attributes" {
  with_two_drills(() => {
    expect found_by("18 V drill") == "DA DB" and found_by("18V drill") == "DB"
  })
}

test "a new unit leaves a number as it is, and gives it new words" {
  with_two_drills(() => {
    redefine("price", `{"type":"number","unit":"EUR"}`)
    expect anonymous().get("/products/DA").json_at("attributes.price") == "18"
    expect found_by("18eur") == "DA" and found_by("18usd") == ""
  })
}

test "a leading point or a comma only parts words" {
  with_shop([], () => {
    add_product("RA", "Rod .5mm", "shop", `{}`)
    add_product("RC", "Rod 0.5mm", "shop", `{}`)
    add_product("PA", "Rope 1,000 ft", "shop", `{}`)
    add_product("PB", "Rope 1000 ft", "shop", `{}`)
    expect found_by("5mm") == "RA" and found_by("0.5mm") == "RC"
    expect found_by("1000") == "PB" and found_by("1,000") == "PA"
  })
}
