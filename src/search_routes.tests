import server/scenarios { Reply, anonymous }
import ./shop { add_product, build_store, with_server }

with scenarios

fn with_stock(scene: fn()) {
  with_server(() => {
    build_store()
    add_product(
      "D1",
      "Compact drill",
      "drills",
      `{"price":49,"color":"red","voltage":12,"cordless":true}`,
    )
    add_product(
      "D2",
      "Hammer drill",
      "drills",
      `{"price":100,"color":"blue","voltage":18,"cordless":true}`,
    )
    add_product(
      "D3",
      "Drill press",
      "drills",
      `{"price":240,"color":"red","voltage":230,"cordless":false}`,
    )
    add_product("T1", "Claw hammer", "tools", `{"price":15}`)
    add_product(
      "C1",
      "Café curtain",
      "curtains",
      `{"price":20,"color":"red","fabric":["cotton","linen"]}`,
    )
    add_product(
      "C2",
      "blackout curtain",
      "curtains",
      `{"price":65,"color":"green","fabric":["linen"]}`,
    )
    scene()
  })
}

fn ask(query: Str) -> Reply { anonymous().get("/search?{query}") }

fn skus(query: Str) -> Text {
  reply = ask(query)
  List.filled_by(reply.int_at("products.size"), i => reply.text_at("products.{i}.sku")).join(" ")
}

test "a category includes those below it, and results are in pages by name" {
  with_stock(() => {
    expect skus("") == "C2 C1 T1 D1 D3 D2"
    expect skus("category=tools") == "T1 D1 D3 D2"
    expect skus("category=tools&offset=1&limit=2") == "D1 D3"
    expect skus("offset=99") == "" and ask("offset=99").int_at("total") == 6
  })
}

test "each word has to begin a word of the name or the SKU" {
  with_stock(() => {
    expect skus("q=hammer") == "T1 D2" and skus("q=ammer") == ""
    expect skus("q=DRI+ham") == "D2"
    expect skus("q=cafe") == "C1" and skus("q=c2") == "C2"
    expect skus("q=c") == "C2 C1 T1 D1"
    expect skus("q=hammer&category=drills") == "D2"
    expect skus("q=drill&filter=color:red") == "D1 D3"
    expect skus("q=") == skus("")
  })
}

test "choices within a facet widen the results, and choices across facets narrow them" {
  with_stock(() => {
    expect skus("filter=color:red") == "C1 D1 D3"
    expect skus("filter=color:red&filter=color:blue") == "C1 D1 D3 D2"
    expect skus("filter=color:red&filter=cordless:true&filter=color:blue") == "D1 D2"
    expect skus("filter=fabric:cotton&filter=fabric:linen") == "C2 C1"
  })
}

test "a range has its lower end, and not its upper" {
  with_stock(() => {
    expect skus("filter=price:49..100") == "C2 D1"
    expect skus("filter=price:..20&filter=price:100..") == "T1 D3 D2"
    expect skus("filter=voltage:18") == "D2"
  })
}

test "a search that makes no sense is refused" {
  with_stock(() => {
    expect ask("category=saws").text_at("field") == "category"
    for text in ["color", "size:9", "color:pink", "price:cheap", "price:9..1", "cordless:1"] {
      reply = ask("filter=color:red&filter={text}")
      expect reply.status() == 400 and reply.text_at("field") == "filter[1]"
    }

    expect ask("filter=price:1&".repeat(100)).status() == 200
    expect ask("filter=price:1&".repeat(101)).status() == 400
  })
}
