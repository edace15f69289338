part of required

spec fn begins_to_require(before: Categories, after: Categories, key: Text) -> Bool {
  any attribute: Text {
    requires(after, key, attribute) and not requires(before, key, attribute)
  }
}

proof fn rises_by_something(before: Categories, after: Categories, key: Text) {
  claim begins_to_require(before, after, key)
    or all_of(after, key).size() <= all_of(before, key).size()

  if not begins_to_require(before, after, key) {
    pigeonhole(all_of(after, key).keys(), attribute => attribute, all_of(before, key).keys())
  }
}

pub proof fn removing_category(before: Categories, after: Categories, top: Text) {
  require agree_but_at(before, after, top) and is_tree(after) and after.row(top) is none
  claim limit_is_kept(before, after)

  prove every key: Text { is_within_limit(before, after, key) } by {
    soundness.outside_is_untouched(before, after, top, key)
    rises_by_something(before, after, key)
  }
}
