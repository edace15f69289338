// Each test breaks a rule in `State.rules` on purpose, as a faulty route might.
import ./attributes { ChoiceKind, Kind, NumberKind }
import ./products { Product }
import ./texts { SavedText }
import ./tree { Category, Need }

fn small_catalog() -> State {
  var state = State {}
  state.categories.insert("tools", Category { name: "Tools", parent: none })
  state.categories.insert("drills", Category { name: "Drills", parent: "tools" })
  state.put_attribute("voltage", :number(NumberKind { unit: "V" }))
  state.attach("tools", "voltage", :optional)
  state.put_drill("drills", "voltage")
  state
}

fn State.put_drill(edit self, category: Str, attribute: Str) {
  var drill = Product { name: "Drill", category, values: Map() }
  drill.values[attribute] = :number(18)
  @products.put("D1", Frozen.of(drill))
}

fn State.put_attribute(edit self, key: Str, kind: Kind) {
  @attributes.put(key, Frozen.of(Attribute { label: "Label", kind }))
}

fn State.attach(edit self, key: Str, attribute: Str, need: Need) {
  expect @categories.update(key, category => { category.attached[attribute] = need })
}

fn is_allowed(change: fn(edit State), role: Int = staff.manager_role) -> Bool {
  before = small_catalog()
  var after = copy before, tx = saved_state.fake_tx("", Moment.epoch(), role)
  change(edit after)
  saved_state.run_rules(before, after, edit tx)
  tx.broken_rule is none
}

fn State.move(edit self, key: Str, parent: Str?) {
  expect @categories.update(key, category => { category.parent = parent })
}

test "only managers change the tree and the attributes" {
  role = each(0..=2)
  expect is_allowed(state => state.put_attribute("torque", :yes_no), role) == (role == 2)
  expect is_allowed(state => state.attach("drills", "voltage", :optional), role) == (role == 2)
}

test "only staff change products" {
  role = each(0..=2)
  expect is_allowed(state => state.put_drill("tools", "voltage"), role) == (role > 0)
  expect is_allowed(state => state.products.remove("D1"), role) == (role > 0)
}

test "every category is under a root" {
  expect is_allowed(state => state.categories.put("saws", Category {
    name: "Saws",
    parent: "tools",
  }))

  expect not is_allowed(state => state.move("tools", "drills"))
  expect not is_allowed(state => state.move("tools", "nowhere"))
  expect not is_allowed(state => state.categories.remove("tools"))
}

test "the catalog is within its quotas" {
  for total in [2_000, 2_001] {
    is_kept = is_allowed(state => {
      for i in state.attributes.size()..total { state.put_attribute("a{i}", :yes_no) }
    })

    expect is_kept == (total == 2_000)
  }
}

test "the catalog may have 10,000 categories" {
  for total in [10_000, 10_001] {
    is_kept = is_allowed(state => {
      for i in state.categories.size()..total {
        state.categories.insert("c{i}", Category { name: "C", parent: none })
      }
    })

    expect is_kept == (total == 10_000)
  }
}

test "a category is within its quota" {
  for total in [100, 101] {
    is_kept = is_allowed(state => {
      for i in 0..total {
        state.put_attribute("a{i}", :yes_no)
        state.attach("drills", "a{i}", :optional)
      }
    })

    expect is_kept == (total == 100)
  }
}

test "every attached attribute is defined" {
  expect is_allowed(state => state.attach("drills", "voltage", :optional))
  expect not is_allowed(state => state.attach("drills", "torque", :optional))
  expect not is_allowed(state => state.attributes.remove("voltage"))
}

test "no new name is blank or has a control character" {
  name: SavedText = each("ab", "a\u{7f}b", "\u{200b}")
  category = Category { name, parent: none }
  product = Product { name, category: "tools", values: Map() }
  expect is_allowed(state => state.categories.put("saws", category)) == (name == "ab")
  expect is_allowed(state => state.products.put("D1", Frozen.of(product))) == (name == "ab")
}

test "no new definition has a blank text, a control character or look-alike options" {
  other: SavedText = each("blue", "bl\u{7f}ue", "red\u{200b}", "\u{200b}")
  kind: Kind = :choice(ChoiceKind { options: ["red", other] })
  expect is_allowed(state => state.put_attribute("color", kind)) == (other == "blue")
}

test "every product fits its category" {
  expect is_allowed(state => state.put_drill("tools", "voltage"))
  expect not is_allowed(state => state.put_drill("saws", "voltage"))
  expect not is_allowed(state => state.put_drill("drills", "torque"))
  expect not is_allowed(state => state.move("drills", none))
  expect not is_allowed(state => state.categories.remove("drills"))
  expect not is_allowed(state => state.put_attribute("voltage", :yes_no))
  expect not is_allowed(state => {
    state.put_attribute("cordless", :yes_no)
    state.attach("tools", "cordless", :required)
  })
}
