// Rule 9 of NOTES.md. No product could be entered in a category that required more attributes than
// a product may have.
part proofs/required

import ./soundness { agree_but_at }
import ./tree { Categories, is_tree, requires }

spec fn attached_at(categories: Categories, key: Text) -> [Text] {
  if categories.row(key) is some(category) { category.attached.keys() } else { [] }
}

spec fn all_of(categories: Categories, key: Text) -> SpecSet<Text> {
  claim every attribute: Text {
    result.has(attribute) == requires(categories, key, attribute)
  }

  attached = tree.lineage(categories, key).flat_map(above => attached_at(categories, above))
  SpecSet.of(attached).filter(attribute => requires(categories, key, attribute))
}

// A category that was saved before there was a limit may be over it, but can't go further over.
spec fn is_within_limit(before: Categories, after: Categories, key: Text) -> Bool {
  all_of(after, key).size() <= max(100, all_of(before, key).size())
}

pub spec fn limit_is_kept(before: Categories, after: Categories) -> Bool {
  every key: Text {
    before.row(key) is none or is_within_limit(before, after, key)
  }
}
