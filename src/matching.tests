import server/scenarios { anonymous, kill, start }
import ./shop {
  add_category, add_product, ask, clerk, found_by, manager, move_category, redefine, typing,
  with_shop,
}
import ./stocks { with_tools_and_curtains }

with scenarios

fn maybe_restart() {
  if each(false, true) {
    kill()
    start([])
  }
}

test "a category's name finds all below it, after the products whose own names match" {
  with_tools_and_curtains(() => {
    expect found_by("drill") == "D2 D3 D1" and found_by("drills") == "D1 D2 D3"
    expect found_by("power") == "S1 D1 D2 D3" and found_by("power", "category=saws") == "S1"
    expect found_by("power drill co") == "D3 D1" and found_by("ower") == ""
    expect ask(typing("drill", "offset=2&limit=1")).int_at("total") == 3
    expect found_by("drill", "offset=2&limit=1") == "D1"
  })
}

test "words follow a category that's renamed or moved" {
  with_tools_and_curtains(() => {
    expect manager().patch("/categories/drills", `{"name":"Drivers"}`).status() == 200
    add_category("garden", none, name: "Gardener's shed")
    expect move_category("tools", "garden").status() == 200
    maybe_restart()
    expect found_by("drills") == "" and found_by("drivers") == "D1 D2 D3"
    expect found_by("gardeners") == "S1 D1 D2 D3"

    expect move_category("tools", none).status() == 200
    expect found_by("gardeners") == ""
  })
}

test "a product is found by the options that it has, and by the label of what's true of it" {
  with_tools_and_curtains(() => {
    expect found_by("makita drill") == "D3 D1" and found_by("decker") == "S1"
    expect found_by("navy curtain") == "C1" and found_by("white") == "C1"
    expect found_by("cordless drill") == "D3 D1" and found_by("b") == "S1 D2"
    for typed in ["brand", "color", "voltage", "true", "false", "navy grey"] {
      expect found_by(typed) == ""
    }
  })
}

test "facets and subcategories are about the products that words find, and none is selected" {
  with_tools_and_curtains(() => {
    expect found_by("cordless", "filter=brand:Makita") == "D1 D3"
    reply = ask(typing("cordless", "filter=brand:Makita"))
    expect reply.json_at("facets.0.values")
      == `[{"value":"Makita","count":2,"selected":true},{"value":"Black+Decker","count":1,"selected":false}]`
    expect reply.json_at("subcategories") == `[{"key":"tools","name":"Power tools","count":2}]`
    expect not ask(typing("b")).contains(`"selected":true`)
  })
}

test "words follow a new label, a new order of options and a revised product" {
  with_tools_and_curtains(() => {
    redefine("cordless", `{"type":"yes_no"}`, label: "Battery run")
    redefine("brand", `{"type":"choice","options":["Ryobi","Black+Decker","Makita","Bosch"]}`)
    grey = `{"name":"Velvet drape","category":"curtains","attributes":{"color":["grey"]}}`
    expect clerk().put("/products/C1", grey).status() == 200
    maybe_restart()
    expect found_by("battery") == "S1 D1 D3" and found_by("cordless") == ""
    expect found_by("bosch") == "D2" and found_by("ryobi") == ""
    expect found_by("grey") == "C2 C1" and found_by("navy") == ""
  })
}

// Products keep the same terms through this change.
test "true is a word only while it's an option, and the label only while it's a yes" {
  with_tools_and_curtains(() => {
    redefine("cordless", `{"type":"choice","options":["true","false"]}`, label: "Cordless")
    expect found_by("true") == "S1 D1 D3" and found_by("false") == "D2"
    expect found_by("cordless") == ""

    redefine("cordless", `{"type":"yes_no"}`, label: "Cordless")
    expect found_by("true") == "" and found_by("cordless") == "S1 D1 D3"
  })
}

test "a number is found by itself, by its unit or by both, and never by a beginning" {
  with_tools_and_curtains(() => {
    for typed in ["18v", "18 V", "18"] { expect found_by(typed) == "S1 D1" }
    expect found_by("10.8v") == "D3" and found_by("230") == "D2"
    expect found_by("v") == "C1 S1 D1 D2 D3"
    for typed in ["23", "10v", "10", "18vv", "18.0", "018", "10.80v", "23e1"] {
      expect found_by(typed) == ""
    }
  })
}

test "zero and the extremes give words, and a negative number gives none" {
  with_tools_and_curtains(() => {
    add_product("X1", "X", "tools", `{"voltage":0}`)
    add_product("X2", "X", "tools", `{"voltage":1e-6}`)
    add_product("X3", "X", "tools", `{"voltage":999999999.999999}`)
    add_product("X4", "X", "tools", `{"voltage":-18}`)
    add_product("X5", "X", "tools", `{"voltage":-0.000001}`)
    expect found_by("0v") == "X1" and found_by("0.000001") == "X2"
    expect found_by("999999999.999999v") == "X3" and found_by("x v") == "X1 X2 X3"
    expect found_by("x 18") == "" and found_by("x -18v") == ""
  })
}

test "words follow a new unit, and there are none unless it's one word" {
  with_tools_and_curtains(() => {
    redefine("voltage", `{"type":"number","unit":"volt"}`)
    maybe_restart()
    expect found_by("18volt") == "S1 D1" and found_by("volt") == "S1 D1 D2 D3"
    for typed in ["18v", "18vol", "vol"] { expect found_by(typed) == "" }

    for unit in ["null", `"%"`, `"volt AC"`, `"volt/volt"`] {
      redefine("voltage", `{"type":"number","unit":UNIT}`.replace("UNIT", unit))
      for typed in ["18", "volt", "18volt"] { expect found_by(typed) == "" }
    }

    // Then 230 is both one number, and another with its unit.
    redefine("voltage", `{"type":"number","unit":"0"}`)
    add_product("X1", "X", "tools", `{"voltage":23}`)
    expect found_by("230") == "D2 X1"
  })
}

fn with_two_drills(scene: fn()) {
  with_shop(
    [("price", `{"type":"number","unit":"USD"}`), ("voltage", `{"type":"number","unit":"V"}`)],
    () => {
      add_product("DA", "Corded drill", "shop", `{"price":18,"voltage":230}`)
      add_product("DB", "Cordless drill", "shop", `{"price":99,"voltage":18}`)
      scene()
    },
  )
}

test "a number and a unit that are typed apart may match different attributes" {
  with_two_drills(() => {
    expect found_by("18 V drill") == "DA DB" and found_by("18V drill") == "DB"
  })
}

test "a new unit leaves a number as it is, and gives it new words" {
  with_two_drills(() => {
    redefine("price", `{"type":"number","unit":"EUR"}`)
    expect anonymous().get("/products/DA").json_at("attributes.price") == "18"
    expect found_by("18eur") == "DA" and found_by("18usd") == ""
  })
}

test "a leading point or a comma only parts words" {
  with_shop([], () => {
    add_product("RA", "Rod .5mm", "shop", `{}`)
    add_product("RC", "Rod 0.5mm", "shop", `{}`)
    add_product("PA", "Rope 1,000 ft", "shop", `{}`)
    add_product("PB", "Rope 1000 ft", "shop", `{}`)
    expect found_by("5mm") == "RA" and found_by("0.5mm") == "RC"
    expect found_by("1000") == "PB" and found_by("1,000") == "PA"
  })
}
