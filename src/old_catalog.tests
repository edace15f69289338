// test/old_catalog is a data folder that the server wrote at commit f59b116, when it still accepted
// control characters, look-alike options and any number of required attributes. It has:
//   hats, with the attribute color and the products AB-123 and H2
//   size, which is attached nowhere
//   top, which requires r1 to r60, and its child mid, which requires r61 to r102
import json
import server/scenarios { Reply, anonymous, kill, start }
import ./shop {
  add_product, choice_of, clerk, facet, manager, move_category, redefine, try_attach, try_product,
  try_redefine, with_server,
}

with scenarios

const saved = embed "../test/old_catalog/"

fn with_old_catalog(scene: fn()) { with_data(saved, scene) }

fn with_data(folder: [(Str, [u8])], scene: fn()) {
  files = folder.map(((name, bytes)) => ("data/{name}", copy bytes))
  with_server(files: files.map(file => (file.0[..], file.1[..])), scene)
}

fn get(path: Str) -> Reply { anonymous().get(path) }

test "an old catalog opens with nothing lost or altered" {
  with_old_catalog(() => {
    color = get("/attributes/color")
    expect color.text_at("label") == "Col\u{7f}or"
    expect color.json_at("kind.options") == json.encode(["red", "red\u{200b}", "bl\u{81}ue"])
    expect get("/attributes/size").text_at("kind.unit") == "c\u{9f}m"
    expect get("/categories/hats").text_at("name") == "Men\u{92}s hats"
    expect get("/products/H2").text_at("name") == "Kid\u{92}s cap"
    expect get("/products/H2").text_at("attributes.color") == "bl\u{81}ue"
    expect get("/products/AB-123").text_at("attributes.color") == "red\u{200b}"

    mid = get("/categories/mid")
    expect mid.int_at("attributes.size") == 102
    for i in 0..102 { expect mid.json_at("attributes.{i}.required") == "true" }
  })
}

test "an old catalog's products are found by the new rules for words" {
  with_old_catalog(() => {
    for (typed, skus) in [
      ("mens", "AB-123"),
      ("ab123", "AB-123"),
      ("3.5", "AB-123"),
      ("5", ""),
      ("hats", "H2 AB-123"),
      ("red", "AB-123"),
      ("bl\u{81}ue", "H2"),
      ("Kid\u{92}s cap", "H2"),
    ] {
      found = get("/search?q={typed.percent_encode()}")
      expect List.filled_by(found.int_at("total"), i => found.text_at("products.{i}.sku")).join(" ")
        == skus
    }
  })
}

fn revise_hat(sku: Str, name: Str, color: Str) -> Int {
  body = json.object().put("name", name).put("category", "hats")
  clerk()
    .put("/products/{sku}", body.object("attributes", json.object().put("color", color)).finish())
    .status()
}

test "staff can mend an old catalog's names and options, one at a time" {
  with_old_catalog(() => {
    expect move_category("hats", none).text_at("name") == "Men\u{92}s hats"
    expect try_attach("hats", "size").status() == 204
    expect manager().patch("/categories/hats", `{"name":"Hats"}`).status() == 200
    redefine("size", `{"type":"number","unit":"cm"}`)
    expect revise_hat("H2", "Kid\u{92}s cap", "bl\u{81}ue") == 400
    expect revise_hat("H2", "Kid's cap", "bl\u{81}ue") == 200

    expect try_redefine("color", choice_of(["red", "red\u{200b}", "bl\u{81}ue"])).status() == 400
    expect try_redefine("color", choice_of(["red", "bl\u{81}ue"])).status() == 409
    expect revise_hat("AB-123", "Hat", "red") == 200
    expect try_redefine("color", choice_of(["red", "bl\u{81}ue", "gr\u{81}een"])).status() == 400
    redefine("color", choice_of(["red", "bl\u{81}ue", "blue"]))
    expect revise_hat("H2", "Kid's cap", "blue") == 200
    redefine("color", choice_of(["red", "blue"]))
    expect try_redefine("color", choice_of(["red", "bl\u{81}ue", "blue"])).status() == 400

    kill()
    start([])
    expect get("/attributes/color").json_at("kind.options") == `["red","blue"]`
  })
}

test "a manager can mend an old category that requires 102 attributes, one at a time" {
  with_old_catalog(() => {
    expect try_attach("top", "size", required: true).status() == 409
    expect manager().patch("/categories/mid", `{"name":"Middle"}`).status() == 200
    expect try_attach("mid", "r102").status() == 204
    expect try_attach("mid", "r102", required: true).status() == 409
    expect try_attach("mid", "r101").status() == 204

    flags = Map.of(List.filled_by(100, i => i + 1), i => ("r{i}", true))
    expect try_product("M1", "M", "mid", json.encode(flags)).status() == 201
  })
}

test "an old catalog's number is cut by the service until a manager gives it bands" {
  with_old_catalog(() => {
    expect try_attach("hats", "size").status() == 204
    for i in 1..=10 { add_product("S{i}", "Hat", "hats", "\{\"size\":{i * 7}}") }
    expect not get("/attributes/size").contains("bands")
    expect facet("", "size") == "..20=2 20..30=2 30..50=3 50..60=1 60..=2"

    redefine("size", `{"type":"number","bands":["..25","25.."]}`)
    kill()
    start([])
    expect facet("", "size") == "..25=3 25..=7"
  })
}

// The server wrote this at commit de9feba, when it still accepted a text with nothing to see. It
// has the category hats, with the attribute color and the product H1, and the attribute size.
const saved_with_blanks = embed "../test/blank_catalog/"

test "a catalog with blank texts opens with nothing lost or altered" {
  with_data(saved_with_blanks, () => {
    color = get("/attributes/color")
    expect color.text_at("label") == "\u{ad} \u{200d}"
    expect color.json_at("kind.options") == json.encode(["red", "\u{200b}"])
    expect get("/attributes/size").text_at("kind.unit") == "\u{200b}"
    expect get("/categories/hats").text_at("name") == "\u{3164}"
    expect get("/products/H1").text_at("name") == "\u{200b}"
    expect facet("filter=color:%E2%80%8B", "color") == "\u{200b}=1*"
  })
}

test "staff can keep, use and mend an old catalog's blank texts" {
  with_data(saved_with_blanks, () => {
    expect move_category("hats", none).text_at("name") == "\u{3164}"
    expect try_attach("hats", "size").status() == 204
    expect try_product("H2", "Cap", "hats", `{"color":"\u200b","size":7}`).status() == 201
    expect manager().patch("/categories/hats", `{"name":"\u3164"}`).status() == 400
    expect manager().patch("/categories/hats", `{"name":"Hats"}`).status() == 200
    redefine("size", `{"type":"number","unit":"cm"}`)
    expect revise_hat("H1", "\u{200b}", "\u{200b}") == 400
    expect revise_hat("H1", "Hat", "\u{200b}") == 200

    expect try_redefine("color", choice_of(["red", "\u{200c}"])).status() == 400
    expect try_redefine("color", choice_of(["red"])).status() == 409
    redefine("color", choice_of(["red", "\u{200b}", "clear"]))
    for sku in ["H1", "H2"] { expect revise_hat(sku, "Hat", "clear") == 200 }
    redefine("color", choice_of(["red", "clear"]))
    expect try_redefine("color", choice_of(["red", "\u{200b}", "clear"])).status() == 400
  })
}

// The server wrote this at commit e00a1f8. It has the category hats, with the number size and the
// products H1 and H2.
const saved_with_bands = embed "../test/banded_catalog/"

test "a catalog with a manager's bands opens with those same bands" {
  with_data(saved_with_bands, () => {
    expect get("/attributes/size").json_at("kind.bands") == `["..-2.5","18","20..50.000001","60.."]`
    expect facet("", "size") == "18=1 20..50.000001=1"
  })
}
