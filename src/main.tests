import server/access_test { Customer }
import server/request_search
import server/scenarios { anonymous }
import ./shop { add_product, build_store, clerk, manager, with_server }

with scenarios

const catalog_writes = [
  ("POST", "/attributes"),
  ("PUT", "/attributes/color"),
  ("DELETE", "/attributes/color"),
  ("POST", "/categories"),
  ("PATCH", "/categories/drills"),
  ("DELETE", "/categories/drills"),
  ("PUT", "/categories/drills/attributes/color"),
  ("DELETE", "/categories/drills/attributes/voltage"),
]

const product_writes = [("POST", "/products"), ("PUT", "/products/D1"), ("DELETE", "/products/D1")]

test "only managers change the catalog, and only staff change products" {
  with_server(() => {
    forger = anonymous().with_header("authorization", "Bearer [REDACTED]")
    for (method, path) in catalog_writes {
      expect clerk().call(method, path, "\{}").status() == 403
    }

    for (method, path) in catalog_writes[..] + product_writes[..] {
      expect anonymous().call(method, path, "\{}").status() == 401
      expect forger.call(method, path, "\{}").status() == 401
    }
  })
}

fn with_a_drill(scene: fn()) {
  with_server(() => {
    build_store()
    add_product("D1", "Drill", "drills", `{"price":90,"color":"red","voltage":18}`)
    scene()
  })
}

fn set_up(_name: Str) -> Customer { Customer { people: [manager(), clerk()] } }

// This sends generated requests, and fails if one breaks a rule in state.stet, panics or gets
// a 500.
test "no sequence of requests breaks a rule" (seed: request_search.Seed) {
  set_time_limit(120s)
  request_search.run(with_a_drill, seed, set_up)
}

test "an unknown parameter is ignored, but an unknown field of a body is refused" {
  with_a_drill(() => {
    expect anonymous().get("/search?filters=price:18").body == anonymous().get("/search").body

    refused = manager().post("/categories", `{"key":"x","name":"X","parnet":"shop"}`)
    expect refused.status() == 400 and refused.text_at("field") == "parnet"
    expect anonymous().get("/categories/x").status() == 404
  })
}

test "a page of any list may have 1 to 200 rows" {
  with_server(() => {
    for path in ["/categories", "/attributes", "/search"] {
      for limit in [1, 200] {
        expect anonymous().get("{path}?limit={limit}").status() == 200
      }

      for limit in [0, 201] {
        refused = anonymous().get("{path}?limit={limit}")
        expect refused.status() == 400 and refused.text_at("field") == "limit"
      }
    }
  })
}
