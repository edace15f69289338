// Each quota in NOTES.md, at its limit and one past it. state.tests has the whole catalog's.
import json
import server/scenarios
import ./shop { add_attribute, add_category, manager, try_attach, try_product, with_server }

with scenarios

fn options(count: Size) -> Text { json.encode(List.filled_by(count, i => "o{i}")) }

fn choice_of(count: Size) -> Text {
  `{"type":"choice","multiple":true,"options":OPTIONS}`.replace("OPTIONS", options(count))
}

test "an attribute may have 1,000 options, and a product 50 of them" {
  with_server(() => {
    add_category("all", none)
    add_attribute("tags", choice_of(1_000))
    too_many = `{"label":"Tags","kind":KIND}`.replace("KIND", choice_of(1_001))
    expect manager().put("/attributes/tags", too_many).text_at("field") == "kind.options"

    expect try_attach("all", "tags").status() == 204
    expect try_product("A", "A", "all", "\{\"tags\":{options(50)}}").status() == 201
    refused = try_product("B", "B", "all", "\{\"tags\":{options(51)}}")
    expect refused.status() == 400 and refused.text_at("field") == "attributes.tags"
  })
}

fn flags(count: Size) -> Text {
  json.encode(Map.of(List.filled_by(count, i => i), i => ("a{i}", true)))
}

test "a category may have 100 attributes of its own, and a product 100 in all" {
  with_server(() => {
    add_category("all", none)
    add_category("tools", "all")
    for i in 0..=100 { add_attribute("a{i}", `{"type":"yes_no"}`) }
    for i in 0..100 { expect try_attach("all", "a{i}").status() == 204 }
    expect try_attach("all", "a100").status() == 409
    expect try_attach("tools", "a100").status() == 204

    expect try_product("A", "A", "tools", flags(100)).status() == 201
    refused = try_product("B", "B", "tools", flags(101))
    expect refused.status() == 400 and refused.text_at("field") == "attributes"
  })
}

test "a name may have 200 bytes" {
  with_server(() => {
    add_category("all", none)
    expect try_product("A", "é".repeat(100), "all", `{}`).status() == 201
    refused = try_product("B", "é".repeat(100) + "e", "all", `{}`)
    expect refused.status() == 400 and refused.text_at("field") == "name"
  })
}
