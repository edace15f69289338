import server/scenarios { anonymous, kill, start }
import ./shop {
  add_category, add_product, choice_of, clerk, manager, skus, try_attribute, try_product,
  with_server, with_shop,
}

with scenarios

const voltage = `{"key":"voltage","label":"Voltage","kind":{"type":"number","unit":"V"}}`

test "an attribute survives a crash, and its key can't be used again" {
  with_server(() => {
    expect manager().post("/attributes", voltage).body == voltage
    kill()
    start([])
    expect manager().post("/attributes", voltage).status() == 409
  })
}

test "only a manager defines an attribute" {
  with_server(() => {
    expect anonymous().post("/attributes", voltage).status() == 401
    expect clerk().post("/attributes", voltage).status() == 403
    expect manager().post("/attributes", voltage).status() == 201
  })
}

test "a bad definition is refused, by the field that's wrong" {
  with_server(() => {
    for (body, field) in [
      (`{"key":"Volt age","label":"V","kind":{"type":"yes_no"}}`, "key"),
      (`{"key":"a","label":" ","kind":{"type":"yes_no"}}`, "label"),
      (`{"key":"a","label":"A","kind":{"type":"choice","options":[]}}`, "kind.options"),
      (`{"key":"a","label":"A","kind":{"type":"choice","options":["Red","red"]}}`, "kind.options"),
    ] {
      reply = manager().post("/attributes", body)
      expect reply.status() == 400 and reply.text_at("field") == field
    }
  })
}

test "options that look the same are refused, as are control characters" {
  with_server(() => {
    expect try_attribute("a", choice_of(["red", "red\u{200b}"])).status() == 400
    expect try_attribute("a", choice_of(["off white", "off\u{a0}white"])).status() == 400
    expect try_attribute("a", choice_of(["off white", "off  white"])).status() == 400
    expect try_attribute("a", choice_of(["a\u{7f}b"])).status() == 400
    expect try_attribute("a", choice_of(["rose", "rosé", "off white", "offwhite"])).status() == 201

    add_category("c", none)
    expect try_product("H1", "Men\u{92}s hat", "c", `{}`).status() == 400
    expect try_product("H1", "Sun\u{ad}hat", "c", `{}`).status() == 201
  })
}

test "an attribute is redefined and deleted" {
  with_server(() => {
    millivolts = `{"label":"Voltage","kind":{"type":"number","unit":"mV"}}`
    expect manager().put("/attributes/voltage", millivolts).status() == 404
    expect manager().post("/attributes", voltage).status() == 201
    expect manager().put("/attributes/voltage", millivolts).status() == 200
    expect anonymous().get("/attributes/voltage").text_at("kind.unit") == "mV"
    expect manager().delete("/attributes/voltage").status() == 204
    expect anonymous().get("/attributes/voltage").status() == 404
  })
}

test "attributes are listed in pages" {
  with_server(() => {
    for key in ["c", "a", "b"] {
      expect manager().post("/attributes", voltage.replace("voltage", key)).status() == 201
    }

    first = anonymous().get("/attributes?limit=2")
    expect first.int_at("attributes.size") == 2 and first.text_at("attributes.0.key") == "a"
    second = anonymous().get("/attributes?limit=2&from={first.text_at("next")}")
    expect second.text_at("attributes.0.key") == "c" and second.json_at("next") == "null"
  })
}

test "a product's option is shown in a list just while its attribute is multiple" {
  with_shop([("fabric", choice_of(["linen", "silk"]))], () => {
    add_product("C1", "Curtain", "shop", `{"fabric":"silk"}`)
    for (multiple, shown) in [(true, `["silk"]`), (false, `"silk"`)] {
      shop.redefine("fabric", choice_of(["linen", "silk"], multiple))
      expect anonymous().get("/products/C1").json_at("attributes.fabric") == shown
      expect skus("filter=fabric:silk") == "C1"
    }
  })
}
