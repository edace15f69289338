import tasks
import server/scenarios { Reply, anonymous }
import ./attributes { Attribute, ChoiceKind, Kind, NumberKind }
import ./products { Product }
import ./tree { Category, Need }
import ./values { Value }
import ./shop {
  add_product, build_store, manager, move_category, try_attach, try_detach, try_product,
  with_server,
}

with scenarios

fn with_products(scene: fn()) {
  with_server(() => {
    build_store()
    add_product("D1", "Drill", "drills", `{"price":90,"color":"red"}`)
    add_product("C1", "Drape", "curtains", `{"price":20,"fabric":["silk","linen"]}`)
    scene()
  })
}

fn redefine(key: Str, kind: Str) -> Reply {
  manager().put("/attributes/{key}", `{"label":"Label","kind":KIND}`.replace("KIND", kind))
}

fn blocker(reply: Reply) -> Text {
  expect reply.status() == 409 and reply.text_at("error") == "products_unfit"
  reply.text_at("field")
}

test "a change that would leave a product unfit is refused, and the product is named" {
  with_products(() => {
    expect blocker(try_detach("all", "color")) == "products.D1.attributes.color"
    expect blocker(try_attach("all", "color", required: true)) == "products.C1.attributes.color"
    expect blocker(move_category("tools", none)) == "products.D1.attributes.color"
    expect blocker(redefine("price", `{"type":"yes_no"}`)) == "products.C1.attributes.price"

    without_red = `{"type":"choice","options":["blue"]}`
    expect blocker(redefine("color", without_red)) == "products.D1.attributes.color"
    single = `{"type":"choice","options":["silk","linen"]}`
    expect blocker(redefine("fabric", single)) == "products.C1.attributes.fabric"

    expect manager().delete("/categories/drills").text_at("error") == "in_use"
    expect anonymous().get("/products/D1").json_at("attributes") == `{"price":90,"color":"red"}`
  })
}

test "a change that every product survives is made" {
  with_products(() => {
    expect redefine("color", `{"type":"choice","options":["red","pink"]}`).status() == 200
    expect try_detach("drills", "voltage").status() == 204
    expect move_category("tools", "curtains").status() == 200

    // An attribute moves down the tree by being attached there first.
    expect try_attach("tools", "color", required: true).status() == 204
    expect try_detach("all", "color").status() == 204
  })
}

test "if a clerk uses an attribute as a manager detaches it, just one of them succeeds" {
  with_products(() => {
    statuses = simulate(only: [], () => tasks.map_index(2, i => match i {
      0 => try_product("D2", "Drill", "drills", `{"price":1,"voltage":18}`).status()
      else => try_detach("drills", "voltage").status()
    }))

    expect statuses == [201, 409] or statuses == [400, 204]
  })
}

type Small = Int where 0 <= it <= 2

type Step =
  | define(attribute: Small, kind: Shape)
  | attach(category: Small, attribute: Small, need: Need?)
  | enter(sku: Small, category: Small, values: [Shape?; 3])

// As a kind, this is what an attribute allows, and as a value, it's what a product has.
type Shape = number | a | b | a_and_b | one_of_a_and_b

table kind_of(shape: Shape) -> Kind {
  :number         => :number(NumberKind { unit: none })
  :a              => :choice(ChoiceKind { options: ["a"], multiple: true })
  :b              => :choice(ChoiceKind { options: ["b"] })
  :a_and_b        => :choice(ChoiceKind { options: ["a", "b"], multiple: true })
  :one_of_a_and_b => :choice(ChoiceKind { options: ["a", "b"] })
}

table value_of(shape: Shape) -> Value {
  :number               => :number(1)
  :a or :one_of_a_and_b => :terms(["a"])
  :b                    => :terms(["b"])
  :a_and_b              => :terms(["a", "b"])
}

fn State.take_step(edit self, step: Step) {
  match step {
    :define(attribute, shape) =>
      @attributes.put("a{attribute}", Frozen.of(Attribute { label: "A", kind: kind_of(shape) }))
    :attach(category, attribute, need) => expect @categories.update("c{category}", row => {
      _ = row.attached.swap_remove("a{attribute}")
      if need is some(it) { row.attached["a{attribute}"] = it }
    })
    :enter(sku, category, shapes) => {
      var product = Product { name: "P", category: "c{category}", values: Map() }
      for attribute, shape in shapes {
        if shape is some(it) { product.values["a{attribute}"] = value_of(it) }
      }

      @products.put("P{sku}", Frozen.of(product))
    }
  }
}

test "asking the indexes gives the same answer as reading every product" (steps: List<Step>) {
  var state = State {}
  for i in 0..3 {
    state.categories.put("c{i}", Category {
      name: "C",
      parent: if i > 0 { "c{i - 1}" } else { none },
    })

    state.take_step(:define(i, :a_and_b))
    state.take_step(:attach(0, i, :optional))
  }

  state.take_step(:enter(0, 1, [:a, :b, none]))
  state.take_step(:enter(1, 1, [:a_and_b, :b, none]))
  for step in steps {
    var after = copy state
    after.take_step(step)
    all_fit = after.products.all().values().all(it => it.misfit(after.form(it.category)) is none)
    expect all_still_fit(state, after) == all_fit
    if all_fit { state = after }
  }
}
