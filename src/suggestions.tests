// What's suggested when nothing matches.
import json
import server/scenarios
import ./shop { add_category, add_product, advice, ask, found_by, typing, with_server, with_shop }
import ./stocks { with_stock, with_tools_and_curtains }

with scenarios

test "when nothing matches, the filter whose loss gives the most results is suggested first" {
  with_stock(() => {
    expect advice("filter=color:green") == ""
    expect advice("filter=color:green&filter=cordless:true") == "color=2 cordless=1"
    expect advice("category=drills&filter=fabric:linen&filter=color:red") == "fabric=2"
  })
}

test "if no one filter is enough to drop, the fewest that are enough are suggested" {
  with_stock(() => {
    expect advice("filter=fabric:silk&filter=voltage:9&filter=color:red") == "fabric+voltage=3"
  })
}

test "the order of the filters settles which of many equal suggestions are given" {
  keys = ["a", "b", "c", "d"]
  with_shop(keys.map(key => (key, `{"type":"yes_no"}`)), () => {
    for pair in ["ab", "ac", "ad", "bc", "bd", "cd"] {
      values = json.encode(Map.of(keys, key => ("{key}", not pair.contains(key))))
      add_product(pair.upper_ascii(), "P", "shop", values)
    }

    filters = keys.map(key => "filter={key}:true")
    expect advice(filters.join("&")) == "a+b=1 a+c=1 a+d=1"
    expect advice(filters.reversed().join("&")) == "b+a=1 c+a=1 c+b=1"
  })
}

test "the category and the words are dropped only if no filter is to blame" {
  with_stock(() => {
    expect advice("q=curtain&filter=cordless:true") == "cordless=2"
    expect advice("q=curtain&category=drills") == "category=2"
    expect advice("q=zzz&category=drills&filter=color:green") == "zzz+color+q=3"

    add_category("saws", "tools")
    expect advice("category=saws") == "category=6"
    expect advice("q=zzz&category=saws") == "zzz+category+q=6"
  })
}

test "only the words that are to blame are dropped" {
  with_tools_and_curtains(() => {
    expect ask(typing("Makita drll")).json_at("suggestions")
      == `[{"drop_filters":[],"drop_category":false,"drop_q":false,"drop_words":["drll"],"q":"makita","total":2}]`
    expect ask(typing("xyzzy")).json_at("suggestions")
      == `[{"drop_filters":[],"drop_category":false,"drop_q":true,"drop_words":["xyzzy"],"q":"","total":6}]`
    expect ask(typing("Zéd POWER drll zed Makita power")).json_at("suggestions")
      == `[{"drop_filters":[],"drop_category":false,"drop_q":false,"drop_words":["zed","drll"],"q":"power makita","total":2}]`
    expect advice(typing("navy drill")) == "navy=3 drill=1"
  })
}

test "a word outweighs any filters, and the category is kept if it has a product" {
  with_tools_and_curtains(() => {
    expect ask(typing("bosch drll", "filter=cordless:true")).json_at("suggestions")
      == `[{"drop_filters":["cordless"],"drop_category":false,"drop_q":false,"drop_words":["drll"],"q":"bosch","total":1}]`
    expect ask(typing("navy", "category=drills")).json_at("suggestions")
      == `[{"drop_filters":[],"drop_category":true,"drop_q":false,"total":1}]`
    expect ask(typing("navy makita", "category=drills")).json_at("suggestions")
      == `[{"drop_filters":[],"drop_category":false,"drop_q":false,"drop_words":["navy"],"q":"makita","total":2}]`
    expect advice(typing("navy drill", "filter=color:navy")) == "drill=1"

    add_category("empty", none, name: "Empty")
    expect ask(typing("navy drll", "category=empty")).json_at("suggestions")
      == `[{"drop_filters":[],"drop_category":true,"drop_q":false,"drop_words":["drll"],"q":"navy","total":1}]`
  })
}

test "of suggestions that tie, the first three go by their sorted words and then their filters" {
  with_tools_and_curtains(() => {
    expect advice(typing("velvet saw linen hammer"))
      == "saw+linen+hammer=1 velvet+linen+hammer=1 velvet+saw+hammer=1"
    expect advice(typing("drll", "filter=voltage:10.8&filter=brand:Bosch"))
      == "drll+brand+q=1 drll+voltage+q=1"
  })
}

// The first two are over 200 bytes once they're spelled out, and the last has marks out of order.
test "a suggestion's q can be sent back, however it's spelled" {
  name = each("한글".repeat(20), "Ⅷ".repeat(60), "ל\u{5b7}\u{200d}\u{5b4}ם")
  with_tools_and_curtains(() => {
    add_product("X1", name, "tools", `{}`)
    reply = ask(typing("{name} drll"))
    expect reply.int_at("suggestions.0.total") == 1
    expect found_by(reply.text_at("suggestions.0.q")) == "X1"
  })
}

test "an empty catalog has nothing to suggest" {
  with_server(() => {
    expect ask("q=a").body
      == `{"total":0,"products":[],"subcategories":[],"facets":[],"suggestions":[]}`
  })
}
