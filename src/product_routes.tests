import tasks
import server/scenarios { anonymous }
import ./shop { add_product, build_store, clerk, product_json, try_product, with_server }

with scenarios

test "a product is entered, revised and deleted" {
  with_server(() => {
    build_store()
    described = `{"price":89.5,"voltage":18,"cordless":true,"color":"red"}`
    add_product("D1", "Drill", "drills", described)
    expect anonymous().get("/products/D1").body == product_json("D1", "Drill", "drills", described)
    expect try_product("D1", "Other drill", "drills", described).status() == 409

    curtain = `{"name":"Drape","category":"curtains","attributes":{"price":5,"fabric":["silk"]}}`
    expect clerk().put("/products/D2", curtain).status() == 404
    expect clerk().put("/products/D1", curtain).status() == 200
    expect anonymous().get("/products/D1").json_at("attributes") == `{"price":5,"fabric":["silk"]}`

    expect clerk().delete("/products/D1").status() == 204
    expect anonymous().get("/products/D1").status() == 404
  })
}

test "a product that doesn't fit its category is refused, by the field that's wrong" {
  with_server(() => {
    build_store()
    for (category, described, field) in [
      ("saws", `{"price":1}`, "category"),
      ("drills", `{"voltage":18}`, "attributes.price"),
      ("drills", `{"price":"1"}`, "attributes.price"),
      ("drills", `{"price":1,"color":"pink"}`, "attributes.color"),
      ("drills", `{"price":1,"fabric":["silk"]}`, "attributes.fabric"),
      ("tools", `{"price":1,"voltage":18}`, "attributes.voltage"),
    ] {
      reply = try_product("D1", "Drill", category, described)
      expect reply.status() == 400 and reply.text_at("field") == field
    }
  })
}

fn enter_drill(i: Int) -> scenarios.Reply {
  body = product_json("D{i}", "Drill", "drills", `{"price":1}`)
  clerk().with_header("idempotency-key", "key-{i}").post("/products", body)
}

test "whatever fails, an acknowledged product is kept, and a retry succeeds" {
  with_server(() => {
    build_store()
    replies = simulate(() => tasks.map_index(2, enter_drill))
    for i, reply in replies {
      if reply.end is :status(201) { expect anonymous().get("/products/D{i}").status() == 200 }
      expect enter_drill(i).status() == 201
    }
  })
}

test "spaces around a value make no difference" {
  with_server(() => {
    build_store()
    described = `{"price": 1.50 , "color": "r\u0065d" , "fabric": [ "silk" , "linen" ] }`
    body = `{"sku":"C1","name":"Drape","category":"curtains","attributes":SENT}`
    expect clerk().post("/products", body.replace("SENT", described)).json_at("attributes")
      == `{"price":1.5,"color":"red","fabric":["silk","linen"]}`
  })
}

test "a product with a list of 4,000,000 zeros is refused" {
  with_server(() => {
    build_store()
    zeros = "0,".repeat(3_999_999) + "0"
    body = `{"sku":"Z","name":"Z","category":"drills","attributes":{"cordless":[ZEROS]}}`
    refused = clerk().post("/products", body.replace("ZEROS", zeros))
    expect refused.status() == 400 and refused.text_at("field") == "attributes.cordless"
    expect anonymous().get("/products/Z").status() == 404
  })
}
