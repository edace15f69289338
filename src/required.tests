import server/store
import ./tree { Need }

// Each of the attributes a0, a1 and so on that's in the range.
fn attaching(from: Size, to: Size, parent: Text?, need: Need = :required) -> Category {
  var category = Category { name: "C", parent }
  for i in from..to { category.attached["a{i}"] = need }
  category
}

// As an older release could save: `top` requires 60, and `mid` and `leaf` below it 110.
fn allows_saving(key: Str, category: Category) -> Bool {
  var before: Categories = store.Table()
  before.put("top", attaching(0, 60, none))
  before.put("mid", attaching(60, 110, "top"))
  before.put("leaf", attaching(0, 0, "mid"))
  before.put("other", attaching(200, 260, none))
  before.put("small", attaching(200, 255, none))
  var after = copy before
  after.put(key, category)
  allows(before, after, key)
}

test "a category that's already over the limit may stay there or come down, but not rise" {
  expect allows_saving("mid", attaching(60, 110, "top"))
  expect allows_saving("mid", attaching(60, 109, "top"))
  expect allows_saving("mid", attaching(60, 110, "other"))
  expect allows_saving("mid", attaching(60, 110, "small"))
  expect allows_saving("top", attaching(0, 61, none))  // `mid` already required a60.
  expect allows_saving("leaf", attaching(110, 111, "mid", :optional))
  expect allows_saving("new", attaching(0, 0, "mid"))

  expect not allows_saving("mid", attaching(60, 111, "top"))
  expect not allows_saving("leaf", attaching(110, 111, "mid"))
  expect not allows_saving("top", attaching(0, 60, "small"))
  expect not allows_saving("small", attaching(0, 0, "mid"))
}
