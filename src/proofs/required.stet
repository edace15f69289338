part of required

// Both are trees, and they differ only in that `top` was saved.
spec fn is_change_at(before: Categories, after: Categories, top: Text) -> Bool {
  agree_but_at(before, after, top)
    and is_tree(before)
    and is_tree(after)
    and after.row(top) is not none
}

spec fn begins_to_require(before: Categories, after: Categories, key: Text) -> Bool {
  any attribute: Text {
    requires(after, key, attribute) and not requires(before, key, attribute)
  }
}

proof fn rises_from_top(before: Categories, after: Categories, top: Text, key: Text) {
  require is_change_at(before, after, top) and before.row(key) is not none
  claim if all_of(after, key).size() > all_of(before, key).size() {
    tree.is_within(after, key, top)
      and before.row(top) is not none
      and begins_to_require(before, after, top)
  }

  soundness.outside_is_untouched(before, after, top, key)
  soundness.outside_is_untouched(after, before, top, key)
  prove every attribute: Text {
    if requires(after, key, attribute) and not requires(before, key, attribute) {
      requires(after, top, attribute) and not requires(before, top, attribute)
    }
  } by {
    soundness.demands_little(before, after, top, key, attribute)
  }

  rises_by_something(before, after, key)
}

proof fn nothing_rises(before: Categories, after: Categories, top: Text) {
  require is_change_at(before, after, top)
  require before.row(top) is none or not begins_to_require(before, after, top)
  claim limit_is_kept(before, after)

  prove every key: Text {
    before.row(key) is none or is_within_limit(before, after, key)
  } by {
    if before.row(key) is not none { rises_from_top(before, after, top, key) }
  }
}

proof fn only_subtree_rises(before: Categories, after: Categories, top: Text, keys: [Text]) {
  require is_change_at(before, after, top)
  require every key: Text { not tree.is_within(after, key, top) or keys.has(key) }
  require every key in keys { is_within_limit(before, after, key) }
  claim limit_is_kept(before, after)

  prove every key: Text {
    before.row(key) is none or is_within_limit(before, after, key)
  } by {
    if before.row(key) is not none { rises_from_top(before, after, top, key) }
  }
}

proof fn rises_by_something(before: Categories, after: Categories, key: Text) {
  claim begins_to_require(before, after, key)
    or all_of(after, key).size() <= all_of(before, key).size()

  if not begins_to_require(before, after, key) {
    pigeonhole(all_of(after, key).keys(), attribute => attribute, all_of(before, key).keys())
  }
}

pub proof fn removing_category(before: Categories, after: Categories, top: Text) {
  require agree_but_at(before, after, top) and is_tree(after) and after.row(top) is none
  claim limit_is_kept(before, after)

  prove every key: Text { is_within_limit(before, after, key) } by {
    soundness.outside_is_untouched(before, after, top, key)
    rises_by_something(before, after, key)
  }
}
