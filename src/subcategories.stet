// Counts a search's matches in each child of its category.
part proofs/subcategories

import ./scope { Item }
import ./state { State }
import ./texts { SavedText }
import ./tree

pub data SubcategoryView { key: Text, name: SavedText, count: Int }

spec fn true_count_within(state: State, top: Text, items: [Item]) -> Int {
  items.count(item => tree.is_within(state.categories, item.product.category, top))
}

// Just the children that have matches are listed, each once and with its count.
pub spec fn are_true_subcategories(
  views: [SubcategoryView],
  state: State,
  parent: Str?,
  matches: [Item],
) -> Bool {
  opaque
  (every view in views { view.count == true_count_within(state, view.key, matches) })
    and (every i in 0..views.size, j in 0..i { views[j].key != views[i].key })
    and every key: Text {
      views.any(view => view.key == key)
        == (state.categories.row(key) is some(child)
          and child.parent == parent
          and true_count_within(state, key, matches) > 0)
    }
}

// A child that has no matches is left out.
pub fn of(state: State, parent: Str?, matches: [Item]) -> List<SubcategoryView> {
  claim if tree.is_tree(state.categories) and parent != "" {
    are_true_subcategories(result, state, parent, matches)
  }

  counts = counts_by_category(matches)
  keys = tree.children(state.categories, parent)
  var views = List<SubcategoryView>()
  for at, key in keys {
    invariant if tree.is_tree(state.categories) {
      every view in views { view.count == true_count_within(state, view.key, matches) }
    }

    invariant if tree.is_tree(state.categories) {
      every each_key: Text {
        views.any(view => view.key == each_key)
          == (keys[..at].has(each_key) and true_count_within(state, each_key, matches) > 0)
      }
    }

    invariant every view in views { keys[..at].has(view.key) }
    invariant every i in 0..views.size, j in 0..i { views[j].key != views[i].key }

    child = state.categories.get(key) else panic("an index only has rows that exist")
    count = count_within(state, key, counts, matches)
    if count > 0 { views.push(SubcategoryView { key, name: child.name, count }) }
  }

  proof no_parent_is_blank(state.categories, keys)
  views
}

fn counts_by_category(items: [Item]) -> Map<Text, Int> {
  claim every key: Text {
    (result.get(key) else 0) == items.count(item => item.product.category == key)
  }

  var counts = Map<Text, Int>()
  for item in items { counts.increment(item.product.category) }
  counts
}

// Adds up the counts of a category and all below it. Only the proof reads `items`.
fn count_within(state: State, top: Text, counts: Map<Text, Int>, items: [Item]) -> Int {
  proved require every key: Text {
    (counts.get(key) else 0) == items.count(item => item.product.category == key)
  }

  claim if tree.is_tree(state.categories) and state.categories.has(top) {
    result == true_count_within(state, top, items)
  }

  keys = tree.subtree(state.categories, top)
  prove if tree.has_no_repeats(keys) {
    keys.sum(key => counts.get(key) else 0) == items.count(item => keys.has(item.product.category))
  } by {
    counts_add_up(keys, counts, items)
  }

  keys.sum(key => counts.get(key) else 0)
}
