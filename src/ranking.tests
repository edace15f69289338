import ./facets { Entry }

fn facet(key: Str, counts: [Int]) -> Facet {
  Facet {
    key,
    entries: counts.map(count => Entry { choice: :term("x"), count, is_selected: false }),
  }
}

fn order(all: [Facet], in_use: [Text] = [], wanted: Size = 9) -> Text {
  chosen: Filters = Map.of(in_use, key => (key, []))
  best(all, chosen, 100, wanted).map(it => it.key).join(" ")
}

test "an even split beats a lopsided one, and one that few results have" {
  expect order([facet("lopsided", [95, 5]), facet("rare", [10, 10]), facet("even", [50, 50])])
    == "even rare lopsided"
}

test "a few large groups beat a value for each product" {
  expect order([facet("serial", List.filled(100, 1)), facet("size", [60, 40])]) == "size serial"
}

test "a facet doesn't rank higher because its products have several values each" {
  expect order([facet("tags", List.filled(10, 90)), facet("size", [60, 40])]) == "size tags"
}

test "a facet that can't narrow the results is shown only while it's in use" {
  all = [facet("same", [100]), facet("b", [50]), facet("a", [50])]
  expect order(all) == "a b"
  expect order(all, in_use: ["same"], wanted: 1) == "same a"
}
