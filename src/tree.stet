// The tree of categories. It may have several roots.
import server/store
import ./attributes { Label }

pub const max_depth = 20

pub data Category { name: Label, parent: Text? }

pub type Categories = store.Table<Text, Category, store.InMemory, CategoryIndexes>

pub data CategoryIndexes { parent: store.Index<Text> }

pub CategoryIndexes is store.Indexes<Text, Category> {
  // No category has the key "", so the roots are kept under it.
  fn add_keys(edit self, _key: Text, category: Category) { @parent.add(category.parent else "") }
}

// Returns the keys of a category's children, or of the roots.
pub fn children(categories: Categories, parent: Str?) -> List<Text> {
  categories.all_with_key(it => it.parent, parent else "").keys()
}

// Returns the category's own key, and those of all below it. It mustn't be in a cycle.
pub fn subtree(categories: Categories, key: Str) -> List<Text> {
  var keys: List<Text> = [key], done = 0
  while done < keys.size {
    keys.append(children(categories, keys[done]))
    done += 1
  }

  keys
}

// Returns the keys from a root down to this category. Returns none if one on the way is missing, or
// if there's no root within max_depth, as in a cycle.
fn find_path(categories: Categories, key: Str) -> List<Text>? {
  var upward: List<Text> = [key]
  for at in 0..max_depth {
    category = try categories.get(upward[at])
    upward.push(category.parent else return upward.reversed())
  }

  none
}

// The same, for a category that's known to be in the tree.
pub fn path(categories: Categories, key: Str) -> List<Text> {
  find_path(categories, key) else panic("the rules keep every category under a root")
}

// Whether this category, and all below it, are within max_depth of a root.
pub fn is_rooted(categories: Categories, key: Str) -> Bool {
  // The category goes first, since a cycle has no end of descendants.
  find_path(categories, key) is not none
    and subtree(categories, key).all(below => find_path(categories, below) is not none)
}
