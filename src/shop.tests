// Helpers for the tests that run the real server on a simulated network, disk and clock.
import json
import server/scenarios { Reply, TestClient, anonymous, as_user }
import ./main
import ./suggestions { Suggestion }

pub fn with_server(files: [(Str, [u8])] = [], scene: fn()) {
  tokens = ["MANAGER_TOKENS=mia:[REDACTED]", "CLERK_TOKENS=cal:[REDACTED]"]
  scenarios.run(main.main, settings: tokens, files: files, scene)
}

pub fn manager() -> TestClient {
  as_user("mia").with_header("authorization", "Bearer [REDACTED]")
}

pub fn clerk() -> TestClient {
  as_user("cal").with_header("authorization", "Bearer [REDACTED]")
}

// A helper that begins with try_ returns the reply, and the others expect their write to be saved.
// A name or a label that isn't given is the key in capitals.
pub fn try_category(key: Str, parent: Str?, name: Str? = none) -> Reply {
  body =
    json.object().put("key", key).put("name", name else key.upper_ascii()).put("parent", parent)
  manager().post("/categories", body.finish())
}

pub fn add_category(key: Str, parent: Str?, name: Str? = none) {
  expect try_category(key, parent, name).status() == 201
}

pub fn move_category(key: Str, parent: Str?) -> Reply {
  manager().patch("/categories/{key}", json.object().put("parent", parent).finish())
}

pub fn choice_of(options: [Text], multiple: Bool = false) -> Text {
  json.object().put("type", "choice").put("options", options).put("multiple", multiple).finish()
}

// `kind` is JSON, and is sent just as it's written.
fn definition(key: Str, kind: Str, label: Str?) -> Text {
  "\"label\":{json.quote(label else key.upper_ascii())},\"kind\":{kind}"
}

pub fn try_attribute(key: Str, kind: Str, label: Str? = none) -> Reply {
  manager().post("/attributes", "\{\"key\":\"{key}\",{definition(key, kind, label)}}")
}

pub fn add_attribute(key: Str, kind: Str, label: Str? = none) {
  expect try_attribute(key, kind, label).status() == 201
}

pub fn try_redefine(key: Str, kind: Str, label: Str? = none) -> Reply {
  manager().put("/attributes/{key}", "\{{definition(key, kind, label)}}")
}

pub fn redefine(key: Str, kind: Str, label: Str? = none) {
  expect try_redefine(key, kind, label).status() == 200
}

pub fn try_attach(category: Str, attribute: Str, required: Bool = false) -> Reply {
  body = json.object().put("required", required).finish()
  manager().put("/categories/{category}/attributes/{attribute}", body)
}

pub fn try_detach(category: Str, attribute: Str) -> Reply {
  manager().delete("/categories/{category}/attributes/{attribute}")
}

// Runs a scene in a catalog whose one category, shop, has these attributes, each a key and a kind.
pub fn with_shop(attributes: [(Str, Str)], scene: fn()) {
  with_server(() => {
    add_category("shop", none)
    for (key, kind) in attributes {
      add_attribute(key, kind)
      expect try_attach("shop", key).status() == 204
    }

    scene()
  })
}

// A store with these categories and attributes, and no products:
//   all: price (required), color
//     tools
//       drills: voltage, cordless
//     curtains: fabric (several)
pub fn build_store() {
  add_attribute("price", `{"type":"number","unit":"USD"}`)
  add_attribute("color", `{"type":"choice","options":["red","blue","green"]}`)
  add_attribute("voltage", `{"type":"number","unit":"V"}`)
  add_attribute("cordless", `{"type":"yes_no"}`)
  add_attribute("fabric", `{"type":"choice","options":["cotton","linen","silk"],"multiple":true}`)
  add_category("all", none)
  add_category("tools", "all")
  add_category("drills", "tools")
  add_category("curtains", "all")
  expect try_attach("all", "price", required: true).status() == 204
  expect try_attach("all", "color").status() == 204
  expect try_attach("drills", "voltage").status() == 204
  expect try_attach("drills", "cordless").status() == 204
  expect try_attach("curtains", "fabric").status() == 204
}

pub fn product_json(sku: Str, name: Str, category: Str, attributes: Str) -> Text {
  json.object()
    .put("sku", sku)
    .put("name", name)
    .put("category", category)
    .put("attributes", json.Tree.read_json(attributes) else panic("the test's JSON is bad"))
    .finish()
}

pub fn try_product(sku: Str, name: Str, category: Str, attributes: Str) -> Reply {
  clerk().post("/products", product_json(sku, name, category, attributes))
}

pub fn add_product(sku: Str, name: Str, category: Str, attributes: Str) {
  expect try_product(sku, name, category, attributes).status() == 201
}

pub fn ask(query: Str) -> Reply { anonymous().get("/search?{query}") }

pub fn skus(query: Str) -> Text {
  reply = ask(query)
  List.filled_by(reply.int_at("products.size"), i => reply.text_at("products.{i}.sku")).join(" ")
}

// Makes a query of what a shopper typed, and any other parameters.
pub fn typing(typed: Str, rest: Str = "") -> Text { "q={typed.percent_encode()}&{rest}" }

pub fn found_by(typed: Str, rest: Str = "") -> Text { skus(typing(typed, rest)) }

// Lists each suggestion as all that it drops, and then how many results that gives.
pub fn advice(query: Str) -> Text {
  json.decode<List<Suggestion>>(ask(query).json_at("suggestions"))
    .map(suggestion => {
      var dropped = (suggestion.drop_words else []) + suggestion.drop_filters
      if suggestion.drop_category { dropped.push("category") }
      if suggestion.drop_q { dropped.push("q") }
      "{dropped.join("+")}={suggestion.total}"
    })
    .join(" ")
}

// Lists a facet's values as VALUE=COUNT, with * after one that's selected.
pub fn facet(query: Str, attribute: Str) -> Text? {
  reply = json.parse(ask(query).body)
  found =
    try reply.at("facets").items().first_where(it => it.at("attribute").as_text() == attribute)
  var listed = List<Text>()
  for entry in found.at("values").items() {
    star = if entry.at("selected").bool() { "*" } else { "" }
    listed.push("{entry.at("value").text()}={entry.at("count").int()}{star}")
  }

  listed.join(" ")
}

pub fn facet_keys(query: Str) -> Text {
  reply = ask(query)
  List.filled_by(reply.int_at("facets.size"), i => reply.text_at("facets.{i}.attribute")).join(" ")
}
