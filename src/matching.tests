import server/scenarios { Reply, anonymous, kill, start }
import ./shop { add_product, manager, move_category, try_attach, with_server }

with scenarios

fn create(path: Str, body: Str) { expect manager().post(path, body).status() == 201 }

fn with_tools_and_curtains(scene: fn()) {
  with_server(() => {
    for body in [
      `{"key":"brand","label":"Brand","kind":{"type":"choice","options":["Makita","Bosch","Black+Decker"]}}`,
      `{"key":"color","label":"Color","kind":{"type":"choice","options":["navy","off white","grey"],"multiple":true}}`,
      `{"key":"cordless","label":"Cordless","kind":{"type":"yes_no"}}`,
      `{"key":"voltage","label":"Voltage","kind":{"type":"number","unit":"V"}}`,
    ] {
      create("/attributes", body)
    }

    create("/categories", `{"key":"tools","name":"Power tools"}`)
    create("/categories", `{"key":"drills","name":"Drills","parent":"tools"}`)
    create("/categories", `{"key":"saws","name":"Saws","parent":"tools"}`)
    create("/categories", `{"key":"home","name":"Home"}`)
    create("/categories", `{"key":"curtains","name":"Curtains","parent":"home"}`)
    for key in ["brand", "cordless", "voltage"] { expect try_attach("tools", key).status() == 204 }
    expect try_attach("home", "color").status() == 204

    add_product("D1", "Compact driver", "drills", `{"brand":"Makita","cordless":true,"voltage":18}`)
    add_product("D2", "Hammer drill", "drills", `{"brand":"Bosch","cordless":false,"voltage":230}`)
    add_product(
      "D3",
      "Makita combi drill",
      "drills",
      `{"brand":"Makita","cordless":true,"voltage":10.8}`,
    )
    add_product(
      "S1",
      "Circular saw",
      "saws",
      `{"brand":"Black+Decker","cordless":true,"voltage":18}`,
    )
    add_product("C1", "Velvet drape", "curtains", `{"color":["navy","off white"]}`)
    add_product("C2", "Linen curtain", "curtains", `{"color":["grey"]}`)
    scene()
  })
}

fn ask(typed: Str, rest: Str = "") -> Reply {
  anonymous().get("/search?q={typed.percent_encode()}&{rest}")
}

fn found_by(typed: Str, rest: Str = "") -> Text {
  reply = ask(typed, rest)
  List.filled_by(reply.int_at("products.size"), i => reply.text_at("products.{i}.sku")).join(" ")
}

fn maybe_restart() {
  if each(false, true) {
    kill()
    start([])
  }
}

test "a category's name finds all below it, after the products whose own names match" {
  with_tools_and_curtains(() => {
    expect found_by("drill") == "D2 D3 D1" and found_by("drills") == "D1 D2 D3"
    expect found_by("power") == "S1 D1 D2 D3" and found_by("power", "category=saws") == "S1"
    expect found_by("power drill co") == "D3 D1" and found_by("ower") == ""
    expect ask("drill", "offset=2&limit=1").int_at("total") == 3
    expect found_by("drill", "offset=2&limit=1") == "D1"
  })
}

test "words follow a category that's renamed or moved" {
  with_tools_and_curtains(() => {
    expect manager().patch("/categories/drills", `{"name":"Drivers"}`).status() == 200
    create("/categories", `{"key":"garden","name":"Gardener's shed"}`)
    expect move_category("tools", "garden").status() == 200
    maybe_restart()
    expect found_by("drills") == "" and found_by("drivers") == "D1 D2 D3"
    expect found_by("gardeners") == "S1 D1 D2 D3"

    expect move_category("tools", none).status() == 200
    expect found_by("gardeners") == ""
  })
}
