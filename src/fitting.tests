import tasks
import server/scenarios { Reply, anonymous }
import ./shop {
  add_product, build_store, manager, move_category, try_attach, try_detach, try_product,
  with_server,
}

with scenarios

fn with_products(scene: fn()) {
  with_server(() => {
    build_store()
    add_product("D1", "Drill", "drills", `{"price":90,"color":"red"}`)
    add_product("C1", "Drape", "curtains", `{"price":20,"fabric":["silk","linen"]}`)
    scene()
  })
}

fn redefine(key: Str, kind: Str) -> Reply {
  manager().put("/attributes/{key}", `{"label":"Label","kind":KIND}`.replace("KIND", kind))
}

fn blocker(reply: Reply) -> Text {
  expect reply.status() == 409 and reply.text_at("error") == "products_unfit"
  reply.text_at("field")
}

test "a change that would leave a product unfit is refused, and the product is named" {
  with_products(() => {
    expect blocker(try_detach("all", "color")) == "products.D1.attributes.color"
    expect blocker(try_attach("all", "color", required: true)) == "products.C1.attributes.color"
    expect blocker(move_category("tools", none)) == "products.D1.attributes.price"
    expect blocker(redefine("price", `{"type":"yes_no"}`)) == "products.C1.attributes.price"

    without_red = `{"type":"choice","options":["blue"]}`
    expect blocker(redefine("color", without_red)) == "products.D1.attributes.color"
    single = `{"type":"choice","options":["silk","linen"]}`
    expect blocker(redefine("fabric", single)) == "products.C1.attributes.fabric"

    expect manager().delete("/categories/drills").text_at("error") == "in_use"
    expect anonymous().get("/products/D1").json_at("attributes") == `{"price":90,"color":"red"}`
  })
}

test "a change that every product survives is made" {
  with_products(() => {
    expect redefine("color", `{"type":"choice","options":["red","pink"]}`).status() == 200
    expect try_detach("drills", "voltage").status() == 204
    expect move_category("tools", "curtains").status() == 200

    // An attribute moves down the tree by being attached there first.
    expect try_attach("tools", "color", required: true).status() == 204
    expect try_detach("all", "color").status() == 204
  })
}

test "if a clerk uses an attribute as a manager detaches it, just one of them succeeds" {
  with_products(() => {
    statuses = simulate(only: [], () => tasks.map_index(2, i => match i {
      0 => try_product("D2", "Drill", "drills", `{"price":1,"voltage":18}`).status()
      else => try_detach("drills", "voltage").status()
    }))

    expect statuses == [201, 409] or statuses == [400, 204]
  })
}
