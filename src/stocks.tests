// Small catalogs that several files of tests search.
import ./shop {
  add_attribute, add_category, add_product, build_store, choice_of, try_attach, with_server,
}

pub fn with_stock(scene: fn()) {
  with_server(() => {
    build_store()
    add_product(
      "D1",
      "Compact drill",
      "drills",
      `{"price":49,"color":"red","voltage":12,"cordless":true}`,
    )
    add_product(
      "D2",
      "Hammer drill",
      "drills",
      `{"price":100,"color":"blue","voltage":18,"cordless":true}`,
    )
    add_product(
      "D3",
      "Drill press",
      "drills",
      `{"price":240,"color":"red","voltage":230,"cordless":false}`,
    )
    add_product("T1", "Claw hammer", "tools", `{"price":15}`)
    add_product(
      "C1",
      "Café curtain",
      "curtains",
      `{"price":20,"color":"red","fabric":["cotton","linen"]}`,
    )
    add_product(
      "C2",
      "blackout curtain",
      "curtains",
      `{"price":65,"color":"green","fabric":["linen"]}`,
    )
    scene()
  })
}

pub fn with_tools_and_curtains(scene: fn()) {
  with_server(() => {
    add_attribute("brand", choice_of(["Makita", "Bosch", "Black+Decker"]))
    add_attribute("color", choice_of(["navy", "off white", "grey"], multiple: true))
    add_attribute("cordless", `{"type":"yes_no"}`, label: "Cordless")
    add_attribute("voltage", `{"type":"number","unit":"V"}`)
    add_category("tools", none, name: "Power tools")
    add_category("drills", "tools", name: "Drills")
    add_category("saws", "tools", name: "Saws")
    add_category("home", none, name: "Home")
    add_category("curtains", "home", name: "Curtains")
    for key in ["brand", "cordless", "voltage"] { expect try_attach("tools", key).status() == 204 }
    expect try_attach("home", "color").status() == 204

    add_product("D1", "Compact driver", "drills", `{"brand":"Makita","cordless":true,"voltage":18}`)
    add_product("D2", "Hammer drill", "drills", `{"brand":"Bosch","cordless":false,"voltage":230}`)
    add_product(
      "D3",
      "Makita combi drill",
      "drills",
      `{"brand":"Makita","cordless":true,"voltage":10.8}`,
    )
    add_product(
      "S1",
      "Circular saw",
      "saws",
      `{"brand":"Black+Decker","cordless":true,"voltage":18}`,
    )
    add_product("C1", "Velvet drape", "curtains", `{"color":["navy","off white"]}`)
    add_product("C2", "Linen curtain", "curtains", `{"color":["grey"]}`)
    scene()
  })
}
