import tasks
import server/scenarios { anonymous }
import ./shop {
  add_category, build_store, manager, move_category, try_attach, try_category, try_detach,
  with_server,
}

with scenarios

test "a category is added, renamed, moved and deleted" {
  with_server(() => {
    add_category("tools", none)
    add_category("drills", "tools")
    expect try_category("drills", none).status() == 409
    expect try_category("saws", "nowhere").text_at("field") == "parent"
    expect anonymous().get("/categories/tools").json_at("children") == `["drills"]`
    expect anonymous().get("/categories").text_at("categories.0.parent") == "tools"

    renamed = manager().patch("/categories/drills", `{"name":"Power drills"}`)
    expect renamed.text_at("name") == "Power drills"
    expect renamed.json_at("path") == `["tools","drills"]`

    expect manager().delete("/categories/tools").text_at("error") == "in_use"
    expect move_category("drills", none).json_at("path") == `["drills"]`
    expect manager().delete("/categories/tools").status() == 204
    expect anonymous().get("/categories/tools").status() == 404
  })
}

test "categories are listed in pages, by key" {
  with_server(() => {
    for key in ["c", "a", "b"] { add_category(key, none) }
    first = anonymous().get("/categories?limit=2")
    expect first.json_at("categories")
      == `[{"key":"a","name":"A","parent":null},{"key":"b","name":"B","parent":null}]`
    expect anonymous().get("/categories?limit=2&from={first.text_at("next")}").body
      == `{"categories":[{"key":"c","name":"C","parent":null}],"next":null}`
  })
}

test "a category can't be moved inside itself" {
  with_server(() => {
    add_category("a", none)
    add_category("b", "a")
    add_category("c", "b")
    for parent in ["a", "b", "c"] { expect move_category("a", parent).status() == 409 }
    expect anonymous().get("/categories/c").json_at("path") == `["a","b","c"]`
  })
}

test "two managers can't make a cycle between them" {
  with_server(() => {
    add_category("a", none)
    add_category("b", none)
    moves = [("a", "b"), ("b", "a")]
    statuses = simulate(only: [], () => {
      tasks.map_index(2, i => move_category(moves[i].0, moves[i].1).status())
    })

    expect statuses.has(200) and statuses.has(409)
  })
}

test "neither a new category nor a move makes the tree too deep" {
  with_server(() => {
    add_category("level-1", none)
    for level in 2..=20 { add_category("level-{level}", "level-{level - 1}") }
    expect try_category("level-21", "level-20").status() == 409

    add_category("top", none)
    expect move_category("level-1", "top").status() == 409
    expect move_category("level-2", "top").status() == 200
  })
}

// Lists a category's attributes, with ! after one that's required and ^ after one that's inherited.
fn attributes_of(category: Str) -> Text {
  reply = anonymous().get("/categories/{category}")
  List
    .filled_by(reply.int_at("attributes.size"), i => {
      var word = reply.text_at("attributes.{i}.key")
      if reply.json_at("attributes.{i}.required") == "true" { word.add("!") }
      if reply.json_at("attributes.{i}.inherited") == "true" { word.add("^") }
      word
    })
    .join(" ")
}

test "attributes pass down the tree, and not up or across" {
  with_server(() => {
    build_store()
    expect attributes_of("all") == "price! color"
    expect attributes_of("drills") == "price!^ color^ voltage cordless"
    expect attributes_of("curtains") == "price!^ color^ fabric"

    expect move_category("drills", "curtains").status() == 200
    expect attributes_of("drills") == "price!^ color^ fabric^ voltage cordless"
    expect try_detach("all", "color").status() == 204
    expect attributes_of("drills") == "price!^ fabric^ voltage cordless"
  })
}

test "a subcategory can require an inherited attribute, but can't relax or drop one" {
  with_server(() => {
    build_store()
    expect try_detach("tools", "price").status() == 404
    expect try_attach("tools", "price", required: false).status() == 204
    expect try_attach("tools", "color", required: true).status() == 204
    expect attributes_of("drills") == "price!^ color!^ voltage cordless"
    expect attributes_of("all") == "price! color"
  })
}

test "an attribute has to exist while it's attached" {
  with_server(() => {
    build_store()
    expect try_attach("drills", "torque").status() == 404
    expect manager().delete("/attributes/fabric").text_at("error") == "in_use"
    expect try_detach("curtains", "fabric").status() == 204
    expect manager().delete("/attributes/fabric").status() == 204
  })
}
