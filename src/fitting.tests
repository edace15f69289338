import tasks
import server/saved_state
import server/scenarios { Reply, anonymous }
import ./attributes { Attribute, ChoiceKind, Kind, NumberKind }
import ./plain { Catalog, Change, Place, Shape, Shelf, Stocked }
import ./products { Product }
import ./staff
import ./texts { SavedText }
import ./tree { Category }
import ./shop {
  add_product, build_store, manager, move_category, redefine, try_attach, try_detach, try_product,
  try_redefine, with_server,
}

with scenarios

fn with_products(scene: fn()) {
  with_server(() => {
    build_store()
    add_product("D1", "Drill", "drills", `{"price":90,"color":"red"}`)
    add_product("C1", "Drape", "curtains", `{"price":20,"fabric":["silk","linen"]}`)
    scene()
  })
}

fn blocker(reply: Reply) -> Text {
  expect reply.status() == 409 and reply.text_at("error") == "products_unfit"
  reply.text_at("field")
}

test "a change that would leave a product unfit is refused, and the product is named" {
  with_products(() => {
    expect blocker(try_detach("all", "color")) == "products.D1.attributes.color"
    expect blocker(try_attach("all", "color", required: true)) == "products.C1.attributes.color"
    expect blocker(move_category("tools", none)) == "products.D1.attributes.color"
    expect blocker(try_redefine("price", `{"type":"yes_no"}`)) == "products.C1.attributes.price"

    without_red = `{"type":"choice","options":["blue"]}`
    expect blocker(try_redefine("color", without_red)) == "products.D1.attributes.color"
    single = `{"type":"choice","options":["silk","linen"]}`
    expect blocker(try_redefine("fabric", single)) == "products.C1.attributes.fabric"

    expect manager().delete("/categories/drills").text_at("error") == "in_use"
    expect anonymous().get("/products/D1").json_at("attributes") == `{"price":90,"color":"red"}`
  })
}

test "a change that every product survives is made" {
  with_products(() => {
    redefine("color", `{"type":"choice","options":["red","pink"]}`)
    expect try_detach("drills", "voltage").status() == 204
    expect move_category("tools", "curtains").status() == 200

    // An attribute moves down the tree by being attached there first.
    expect try_attach("tools", "color", required: true).status() == 204
    expect try_detach("all", "color").status() == 204
  })
}

test "if a clerk uses an attribute as a manager detaches it, just one of them succeeds" {
  with_products(() => {
    statuses = simulate(only: [], () => tasks.map_index(2, i => match i {
      0 => try_product("D2", "Drill", "drills", `{"price":1,"voltage":18}`).status()
      else => try_detach("drills", "voltage").status()
    }))

    expect statuses == [201, 409] or statuses == [400, 204]
  })
}

table kind_of(shape: Shape) -> Kind {
  :number     => :number(NumberKind { unit: none })
  :yes_no     => :yes_no
  :one_of(_)  => :choice(ChoiceKind { options: options_of(shape) })
  :some_of(_) => :choice(ChoiceKind { options: options_of(shape), multiple: true })
}

fn options_of(shape: Shape) -> List<SavedText> { shape.terms().map<SavedText>(term => term) }

fn product_of(stocked: Stocked) -> Product {
  var product = Product { name: "P", category: stocked.place.name, values: Map() }
  for key, held in stocked.values {
    product.values[key] = match held {
      :number(_) => :number(1)
      :terms(terms) => :terms(terms)
    }
  }

  product
}

fn category_of(shelf: Shelf) -> Category {
  var category = Category { name: "C", parent: shelf.parent?.name }
  for key, required in shelf.attached {
    category.attached[key] = if required { :required } else { :optional }
  }

  category
}

// Makes a change in the model, and copies its row to the tables with no check, as a faulty route
// might.
fn force(edit state: State, edit catalog: Catalog, change: Change) {
  // Bad bands are ruled out by their type, so there's no forcing them.
  if change is :set_bands(_, _) or not catalog.apply(change) { return }
  match change {
    :define(feature, shape) =>
      state.attributes.put(feature.name, Frozen.of(Attribute { label: "A", kind: kind_of(shape) }))
    :relabel(_, _) | :set_bands(_, _) => {}  // No rule goes by a label or a band.
    :delete_attribute(feature) => state.attributes.remove(feature.name)
    :place(place, _) | :rename(place, _) | :attach(place, _, _) | :detach(place, _) =>
      state.categories.put(place.name, category_of(catalog.shelves[place.name]))
    :delete_category(place) => state.categories.remove(place.name)
    :enter(serial, _) =>
      state.products.put("P{serial}", Frozen.of(product_of(catalog.stock["P{serial}"])))
    :delete_product(serial) => state.products.remove("P{serial}")
  }
}

// Each batch is saved as one change, if the rules let it be.
fn check_batches(batches: [Batch]) {
  var state = State {}, catalog = Catalog {}
  for change in plain.opening { force(edit state, edit catalog, change) }
  force(edit state, edit catalog, :enter(0, plain.full_draft(:hammer, :drills)))
  force(edit state, edit catalog, :enter(1, plain.full_draft(:drape, :curtains)))
  for batch in batches {
    var after = copy state
    var changed = copy catalog
    var tx = saved_state.fake_tx("mia", Moment.epoch(), staff.manager_role)
    for change in batch { force(edit after, edit changed, change) }
    saved_state.run_rules(state, after, edit tx)
    expect (tx.broken_rule is none) == changed.is_sound()
    if changed.is_sound() { (state, catalog) = (after, changed) }
  }
}

type Batch = List<Change> where 1 <= it.size <= 3

test "the rules, which ask the indexes, judge an edit as reading every product does" (
  changes: List<Change>,
) {
  check_batches(changes.map<Batch>(change => [change]))
}

test "the rules judge several edits at once as reading everything does" (batches: List<Batch>) {
  check_batches(batches)
}

test "the rules judge every two moves or deletions as reading everything does" {
  var changes = List<Change>()
  for place in Place.all {
    changes.extend([:delete_category(place), :place(place, none)])
    for parent in Place.all { changes.push(:place(place, parent)) }
  }

  for first in changes {
    for second in changes {
      check_batches([[first, second]])
      check_batches([[first], [second]])
    }
  }
}
