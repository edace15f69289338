// Each quota in README.md, at its limit and one past it. state.tests has the whole catalog's.
import json
import tasks
import server/scenarios { Reply, anonymous }
import ./shop {
  add_attribute, add_category, choice_of, move_category, try_attach, try_product, try_redefine,
  with_server,
}

with scenarios

fn options(count: Size) -> List<Text> { List.filled_by(count, i => "o{i}") }

test "an attribute may have 1,000 options, and a product 50 of them" {
  with_server(() => {
    add_category("all", none)
    add_attribute("tags", choice_of(options(1_000), multiple: true))
    too_many = choice_of(options(1_001), multiple: true)
    expect try_redefine("tags", too_many).text_at("field") == "kind.options"

    expect try_attach("all", "tags").status() == 204
    expect try_product("A", "A", "all", "\{\"tags\":{json.encode(options(50))}}").status() == 201
    refused = try_product("B", "B", "all", "\{\"tags\":{json.encode(options(51))}}")
    expect refused.status() == 400 and refused.text_at("field") == "attributes.tags"
  })
}

fn flags(count: Size) -> Text {
  json.encode(Map.of(List.filled_by(count, i => i), i => ("a{i}", true)))
}

test "a category may have 100 attributes of its own, and a product 100 in all" {
  with_server(() => {
    add_category("all", none)
    add_category("tools", "all")
    for i in 0..=100 { add_attribute("a{i}", `{"type":"yes_no"}`) }
    for i in 0..100 { expect try_attach("all", "a{i}").status() == 204 }
    expect try_attach("all", "a100").status() == 409
    expect try_attach("tools", "a100").status() == 204

    expect try_product("A", "A", "tools", flags(100)).status() == 201
    refused = try_product("B", "B", "tools", flags(101))
    expect refused.status() == 400 and refused.text_at("field") == "attributes"
  })
}

// The root `top` requires a0 to a59, and its child `mid` a60 to a99. a100 isn't attached.
fn with_100_required(scene: fn()) {
  with_server(() => {
    add_category("top", none)
    add_category("mid", "top")
    for i in 0..=100 { add_attribute("a{i}", `{"type":"yes_no"}`) }
    for i in 0..100 {
      expect try_attach(if i < 60 { "top" } else { "mid" }, "a{i}", required: true).status() == 204
    }

    scene()
  })
}

fn is_over_limit(reply: Reply) -> Bool {
  reply.status() == 409 and reply.text_at("message").contains("at most 100 attributes")
}

test "attaching, requiring or moving can't make a category require 101 attributes" {
  with_100_required(() => {
    expect is_over_limit(try_attach("mid", "a100", required: true))
    expect is_over_limit(try_attach("top", "a100", required: true))
    expect try_attach("mid", "a0", required: true).status() == 204
    expect try_attach("top", "a100").status() == 204
    top = anonymous().get("/categories/top").body
    expect is_over_limit(try_attach("top", "a100", required: true))

    add_category("other", none)
    expect try_attach("other", "a100", required: true).status() == 204
    expect is_over_limit(move_category("top", "other"))
    expect anonymous().get("/categories/top").body == top
    expect try_attach("mid", "a99").status() == 204
    expect move_category("top", "other").status() == 200
  })
}

test "the limit on required attributes is given, and not a product that could never meet it" {
  with_100_required(() => {
    expect try_product("A", "A", "mid", flags(100)).status() == 201
    expect is_over_limit(try_attach("top", "a100", required: true))
  })
}

test "two managers can't pass the limit on required attributes between them" {
  with_100_required(() => {
    expect try_attach("mid", "a99").status() == 204
    wanted = [("mid", "a99"), ("top", "a100")]
    statuses = simulate(only: [], () => {
      tasks.map_index(2, i => try_attach(wanted[i].0, wanted[i].1, required: true).status())
    })

    expect statuses.has(204) and statuses.has(409)
  })
}

test "a name may have 200 bytes" {
  with_server(() => {
    add_category("all", none)
    expect try_product("A", "é".repeat(100), "all", `{}`).status() == 201
    refused = try_product("B", "é".repeat(100) + "e", "all", `{}`)
    expect refused.status() == 400 and refused.text_at("field") == "name"
  })
}
