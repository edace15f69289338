// Rule 9 of NOTES.md. No product could be entered in a category that required more attributes than
// a product may have.
part proofs/required

import error
import ./products { max_values }
import ./soundness { agree_but_at }
import ./tree { Categories, Category, is_tree, requires }

spec fn attached_at(categories: Categories, key: Text) -> [Text] {
  if categories.row(key) is some(category) { category.attached.keys() } else { [] }
}

spec fn all_of(categories: Categories, key: Text) -> SpecSet<Text> {
  claim every attribute: Text {
    result.has(attribute) == requires(categories, key, attribute)
  }

  attached = tree.lineage(categories, key).flat_map(above => attached_at(categories, above))
  SpecSet.of(attached).filter(attribute => requires(categories, key, attribute))
}

// A category that was saved before there was a limit may be over it, but can't go further over.
spec fn is_within_limit(before: Categories, after: Categories, key: Text) -> Bool {
  all_of(after, key).size() <= max(100, all_of(before, key).size())
}

pub spec fn limit_is_kept(before: Categories, after: Categories) -> Bool {
  every key: Text {
    before.row(key) is none or is_within_limit(before, after, key)
  }
}

// Returns what a category requires, in far less time than its whole schema would take.
fn of(categories: Categories, key: Str) -> Set<Text> {
  claim every attribute: Text {
    result.has(attribute) == requires(categories, key, attribute)
  }

  claim result.size == all_of(categories, key).size()

  path = tree.path(categories, key)
  var found = Set<Text>()
  for at, above in path {
    invariant every attribute: Text {
      found.has(attribute) == any done in path[..at] {
        categories.row(done) is some(category) and category.attached.get(attribute) == :required
      }
    }

    _ = categories.read(above, category => add_own(edit found, category))
  }

  prove every attribute: Text { found.has(attribute) == requires(categories, key, attribute) }
  proof pigeonhole(found.keys(), attribute => attribute, all_of(categories, key).keys())
  proof pigeonhole(all_of(categories, key).keys(), attribute => attribute, found.keys())
  found
}

fn add_own(edit found: Set<Text>, category: Category) {
  claim every attribute: Text {
    found.has(attribute)
      == ((old found).has(attribute) or category.attached.get(attribute) == :required)
  }

  for attribute, need in category.attached {
    if need is :required { found.add(attribute) }
  }
}

// Whether a change to `top` leaves it, and all below it, within the limit.
pub fn allows(before: Categories, after: Categories, top: Text) -> Bool {
  claim if is_change_at(before, after, top) { result == limit_is_kept(before, after) }

  // Those below can only come to require what `top` has begun to.
  if not before.has(top) or of(before, top).has_all(of(after, top)) {
    prove if is_change_at(before, after, top) { limit_is_kept(before, after) } by {
      nothing_rises(before, after, top)
    }

    return true
  }

  keys = tree.subtree(after, top)
  for at, key in keys {
    invariant every done in keys[..at] { is_within_limit(before, after, done) }

    if not has_room(before, after, key) { return false }
  }

  prove if is_change_at(before, after, top) { limit_is_kept(before, after) } by {
    only_subtree_rises(before, after, top, keys)
  }

  true
}

fn has_room(before: Categories, after: Categories, key: Text) -> Bool {
  claim result == is_within_limit(before, after, key)

  count = of(after, key).size
  count <= max_values or count <= of(before, key).size
}

pub fn refusal() -> error.Error {
  error.conflict(
    "a category may require at most {max_values} attributes, counting those that it inherits",
    code: "too_many_required",
  )
}
