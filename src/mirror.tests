// Keeps a running server in step with the plain catalog.
import json { Json }
import server/scenarios { Reply, TestClient, anonymous }
import ./plain { Caption, Catalog, Change, Draft, Feature, Held, Place, Shape, Span, Stocked, Unit }
import ./shop { clerk, manager }

fn list_json(terms: [Text]) -> Text { "[{terms.map(term => json.quote(term)).join(",")}]" }

fn kind_json(shape: Shape, unit: Unit?) -> Text {
  match shape {
    :number if unit is some(it) => `{"type":"number","unit":"UNIT"}`.replace("UNIT", it.text)
    :number => `{"type":"number"}`
    :yes_no => `{"type":"yes_no"}`
    :one_of(_) | :some_of(_) => `{"type":"choice","options":OPTIONS,"multiple":MULTIPLE}`
      .replace("MULTIPLE", "{shape is :some_of(_)}")
      .replace("OPTIONS", list_json(shape.terms()))
  }
}

// The members of an attribute's JSON, other than its key.
fn definition(caption: Caption?, shape: Shape, spans: [Span]) -> Text {
  var kind = kind_json(shape, caption?.unit)
  if not spans.is_empty() {
    kind = kind.replace("}", ",\"bands\":{list_json(spans.map(span => span.text()))}}")
  }

  "\"label\":\"{caption?.label.text else "A"}\",\"kind\":{kind}"
}

fn value_json(held: Held, shape: Shape?) -> Text {
  match held {
    :number(text) => text
    :terms(terms) if shape is some(:yes_no) => terms[0]
    :terms(terms) if shape is some(:some_of(_)) => list_json(terms)
    :terms(terms) => json.quote(terms[0])
  }
}

// The members of a product's JSON, other than its SKU.
fn members_of(catalog: Catalog, product: Stocked) -> Text {
  values =
    product.values.map((key, held) => "\"{key}\":{value_json(held, catalog.shapes.get(key))}")
  `"name":"NAME","category":"PLACE","attributes":{VALUES}`
    .replace("NAME", product.name.text)
    .replace("PLACE", product.place.name)
    .replace("VALUES", values.join(","))
}

pub fn product_json(catalog: Catalog, sku: Str) -> Text {
  "\{\"sku\":\"{sku}\",{members_of(catalog, catalog.stock[sku])}}"
}

// Asks a server that holds `catalog` to make a change. Sending the same `key` again is a retry.
pub fn send(catalog: Catalog, change: Change, key: Str? = none) -> Reply {
  var client: TestClient = if change is :enter(_, _) | :delete_product(_) {
    clerk()
  } else {
    manager()
  }

  if key is some(it) { client = client.with_header("idempotency-key", it) }
  match change {
    :define(feature, shape) => {
      members = definition(catalog.captions.get(feature.name), shape, [])
      save(client, "/attributes", "key", feature.name, members, catalog.shapes.has(feature.name))
    }
    :relabel(feature, caption) => {
      shape = catalog.shapes.get(feature.name) else :number
      members = definition(caption, shape, catalog.bands.get(feature.name) else [])
      client.put("/attributes/{feature.name}", "\{{members}}")
    }
    :set_bands(feature, banding) => {
      shape = catalog.shapes.get(feature.name) else :number
      members = definition(catalog.captions.get(feature.name), shape, banding.spans())
      client.put("/attributes/{feature.name}", "\{{members}}")
    }
    :delete_attribute(feature) => client.delete("/attributes/{feature.name}")
    :place(place, parent) => if catalog.shelves.has(place.name) {
      client.patch("/categories/{place.name}", json.object().put("parent", parent?.name).finish())
    } else {
      body = json.object().put("key", place.name).put("name", "C").put("parent", parent?.name)
      client.post("/categories", body.finish())
    }
    :rename(place, name) =>
      client.patch("/categories/{place.name}", json.object().put("name", name.text).finish())
    :delete_category(place) => client.delete("/categories/{place.name}")
    :attach(place, feature, required) => client.put(
      "/categories/{place.name}/attributes/{feature.name}",
      json.object().put("required", required).finish(),
    )
    :detach(place, feature) => client.delete("/categories/{place.name}/attributes/{feature.name}")
    :enter(serial, draft) => {
      members = members_of(catalog, catalog.product_from(draft))
      save(client, "/products", "sku", "P{serial}", members, catalog.stock.has("P{serial}"))
    }
    :delete_product(serial) => client.delete("/products/P{serial}")
  }
}

fn save(client: TestClient, path: Str, id_name: Str, id: Str, members: Str, exists: Bool) -> Reply {
  if exists { return client.put("{path}/{id}", "\{{members}}") }
  client.post(path, "\{\"{id_name}\":\"{id}\",{members}}")
}

// Returns the catalog after a change, or none if the server has to refuse it.
pub fn outcome(catalog: Catalog, change: Change) -> Catalog? {
  var changed = copy catalog
  if changed.apply(change) and changed.is_sound() { changed } else { none }
}

// Makes a change in both, or expects the server to refuse it. A 500 won't do, since it means that
// only the store's rules stood in the way.
pub fn make(edit catalog: Catalog, change: Change) {
  status = send(catalog, change).status()
  if outcome(catalog, change) is some(changed) {
    expect status is 200 | 201 | 204
    catalog = changed
  } else {
    expect status is 400 | 404 | 409
  }
}

pub fn open_store() -> Catalog {
  var catalog = Catalog {}
  for change in plain.opening { make(edit catalog, change) }
  catalog
}

// Enters products that drawn changes leave alone.
pub fn stock_up(edit catalog: Catalog, drafts: [Draft]) {
  for draft in drafts {
    sku = "S{catalog.stock.size}"
    catalog.stock[sku] = catalog.product_from(Draft { ..draft, is_careless: false })
    expect clerk().post("/products", product_json(catalog, sku)).status() == 201
  }
}

data ShownAttribute { key: Text, required: Bool, inherited: Bool }

data ShownCategory is Json {
  name: Text,
  path: List<Text>,
  children: List<Text>,
  attributes: List<ShownAttribute>,
}

fn shows_category(catalog: Catalog, key: Str) -> Bool {
  reply = anonymous().get("/categories/{key}")
  if not catalog.shelves.has(key) { return reply.status() == 404 }
  shown = json.try_decode<ShownCategory>(reply.body) else return false
  attributes = Feature.all.filter_map(feature => ShownAttribute {
    key: feature.name,
    required: try catalog.need(key, feature.name),
    inherited: not catalog.shelves[key].attached.has(feature.name),
  })

  shown.name == (catalog.shelves[key].name?.text else "C")
    and shown.path.reversed() == catalog.lineage(key)
    and shown.children == catalog.children(key)
    and shown.attributes.sorted_by(it => it.key[..]) == attributes.sorted_by(it => it.key[..])
}

fn shows_attribute(catalog: Catalog, key: Str) -> Bool {
  reply = anonymous().get("/attributes/{key}")
  shape = catalog.shapes.get(key) else return reply.status() == 404
  spans = plain.lowest_first(catalog.bands.get(key) else [])
  reply.status() == 200
    and reply.body == "\{\"key\":\"{key}\",{definition(catalog.captions.get(key), shape, spans)}}"
}

fn shows_product(catalog: Catalog, sku: Str) -> Bool {
  reply = anonymous().get("/products/{sku}")
  if catalog.stock.has(sku) {
    reply.body == product_json(catalog, sku)
  } else {
    reply.status() == 404
  }
}

// Whether the server has just these categories, attributes and products.
pub fn server_has(catalog: Catalog) -> Bool {
  Place.all.all(place => shows_category(catalog, place.name))
    and Feature.all.all(feature => shows_attribute(catalog, feature.name))
    and catalog.stock.all((sku, _) => shows_product(catalog, sku))
    and anonymous().get("/search").int_at("total") == catalog.stock.size
}
