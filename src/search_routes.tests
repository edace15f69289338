import server/scenarios { kill, start }
import ./shop {
  add_category, add_product, advice, ask, facet, facet_keys, found_by, skus, with_server,
}
import ./stocks { with_stock }

with scenarios

test "a category includes those below it, and results are in pages by name" {
  with_stock(() => {
    expect skus("") == "C2 C1 T1 D1 D3 D2"
    expect skus("category=tools") == "T1 D1 D3 D2"
    expect skus("category=tools&offset=1&limit=2") == "D1 D3"
    expect skus("offset=99") == "" and ask("offset=99").int_at("total") == 6

    add_product("T2", "Étau", "tools", `{"price":30}`)
    expect skus("category=tools") == "T1 D1 D3 T2 D2"
  })
}

test "a word matches the beginning of a word of the name or the SKU" {
  with_stock(() => {
    expect skus("q=hammer") == "T1 D2" and skus("q=ammer") == ""
    expect skus("q=DRI+ham") == "D2"
    expect skus("q=cafe") == "C1" and skus("q=c2") == "C2"
    expect skus("q=c") == "C2 C1 T1 D1 D2"  // D2 is last, since it's only cordless.
    expect skus("q=hammer&category=drills") == "D2"
    expect skus("q=drill&filter=color:red") == "D1 D3"
    expect skus("q=") == skus("")
  })
}

test "a product is found by its name as a shopper would type it" {
  (name, typed) = each(
    ("Søren chair", "soren"),
    ("Łódź rug", "lodz"),
    ("Işık lamp", "IŞIK"),
    ("Bohr\u{ad}maschine", "bohrmaschine"),
    ("\u{feff}Lamp", "lamp"),
    ("❤\u{fe0f}Heart mug", "heart"),
    ("Tape\u{200b}measure", "measure"),
    ("Acme drill", "Acme™"),
    ("2½ in pipe", "2 1/2"),
  )

  with_server(() => {
    add_category("all", none)
    add_product("P", name, "all", `{}`)
    expect found_by(typed) == "P"
  })
}

test "an apostrophe, a decimal point or a SKU's hyphen hides no product, and finds no wrong one" {
  with_server(() => {
    add_category("c", none)
    add_product("AB-123", "Men's work gloves", "c", `{}`)
    add_product("S1", "Mens socks", "c", `{}`)
    add_product("W1", "Women’s jacket", "c", `{}`)
    add_product("N1", "O'Neill wetsuit", "c", `{}`)
    for typed in ["mens", "men's", "men’s"] { expect found_by(typed) == "AB-123 S1" }
    expect found_by("womens") == "W1"
    for typed in ["oneill", "o'neill", "neill"] { expect found_by(typed) == "N1" }

    add_product("J1", "3.5mm jack", "c", `{}`)
    add_product("B1", "5.3 mm drill bit", "c", `{}`)
    add_product("H1", "35 mm hinge", "c", `{}`)
    add_product("T1", "Tarp 3' x 5'", "c", `{}`)
    expect found_by("3.5") == "J1" and found_by("5.3") == "B1" and found_by("35") == "H1"
    expect found_by("3") == "J1 H1 T1" and found_by("5") == "B1 T1"

    if each(false, true) {
      kill()
      start([])
    }

    for typed in ["ab123", "AB12", "ab-123", "123"] { expect found_by(typed) == "AB-123" }
    expect ask("q=b123").int_at("total") == 0 and advice("q=b123") == "b123+q=8"
  })
}

test "choices within a facet widen the results, and choices across facets narrow them" {
  with_stock(() => {
    expect skus("filter=color:red") == "C1 D1 D3"
    expect skus("filter=color:red&filter=color:blue") == "C1 D1 D3 D2"
    expect skus("filter=color:red&filter=cordless:true&filter=color:blue") == "D1 D2"
    expect skus("filter=fabric:cotton&filter=fabric:linen") == "C2 C1"
  })
}

test "a range has its lower end, and not its upper" {
  with_stock(() => {
    expect skus("filter=price:49..100") == "C2 D1"
    expect skus("filter=price:..20&filter=price:100..") == "T1 D3 D2"
    expect skus("filter=voltage:18") == "D2"
  })
}

test "a search that makes no sense is refused" {
  with_stock(() => {
    expect ask("category=saws").text_at("field") == "category"
    for text in ["color", "size:9", "color:pink", "price:cheap", "price:9..1", "cordless:1"] {
      reply = ask("filter=color:red&filter={text}")
      expect reply.status() == 400 and reply.text_at("field") == "filter[1]"
    }

    expect ask("filter=price:1&".repeat(100)).status() == 200
    expect ask("filter=price:1&".repeat(101)).status() == 400
  })
}

test "a count heeds the other facets' filters, and not its own facet's" {
  with_stock(() => {
    expect facet("", "color") == "red=3 blue=1 green=1"
    expect facet("filter=color:blue", "color") == "red=3 blue=1* green=1"

    both = "filter=color:red&filter=cordless:true"
    expect facet(both, "color") == "blue=1 red=1*"
    expect facet(both, "cordless") == "false=1 true=1*"
    expect facet("category=curtains", "fabric") == "linen=2 cotton=1"
  })
}

test "a selected value is listed even if nothing has it" {
  with_stock(() => {
    expect facet("filter=fabric:silk", "fabric") == "linen=2 cotton=1 silk=0*"
    expect facet("category=drills&filter=fabric:silk", "fabric") == "silk=0*"
  })
}

test "each subcategory that has matches says how many" {
  with_stock(() => {
    expect ask("").json_at("subcategories") == `[{"key":"all","name":"ALL","count":6}]`
    red = ask("category=all&filter=color:red")
    expect red.int_at("subcategories.0.count") == 1 and red.int_at("subcategories.1.count") == 2
    expect ask("category=all&q=drill").int_at("subcategories.size") == 1
  })
}

test "a few numbers get a band each, and many are grouped" {
  with_stock(() => {
    expect facet("", "voltage") == "12=1 18=1 230=1"
    for i in 1..=9 {
      add_product("S{i}", "Saw", "tools", `{"price":N.99}`.replace("N", "{i * 7}"))
    }

    expect facet("", "price") == "..20=3 20..30=3 30..50=4 50..100=3 100..=2"
    expect facet("filter=price:20..30", "price") == "..20=3 20..30=3* 30..50=4 50..100=3 100..=2"
  })
}

test "a shopper's own ranges stay as bands, and are split if they overlap" {
  with_stock(() => {
    expect facet("filter=voltage:10..20", "voltage") == "10..20=2* 230=1"
    expect facet("filter=voltage:500..", "voltage") == "12=1 18=1 230=1 500..=0*"
    expect facet("filter=voltage:..20&filter=voltage:15..", "voltage")
      == "..15=1* 15..20=1* 20..=1*"
  })
}

test "the facets that are shown follow the results" {
  with_stock(() => {
    expect facet_keys("facets=2") == "price color"
    expect facet_keys("q=drill") == "price voltage color cordless"
    expect facet_keys("category=drills&filter=cordless:true") == "cordless color price voltage"
    expect facet_keys("filter=color:green") == "color"
  })
}
