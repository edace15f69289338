// The tree of categories, and the attributes that they pass down. It may have several roots.
import server/store
import ./attributes { Label }

pub const max_depth = 20

pub type Need = optional | required

// The attributes that a category's products may have, by key.
pub type Schema = Map<Text, Need>

// `attached` leaves out what's inherited.
pub data Category { name: Label, parent: Text?, attached: Schema = Map() }

pub type Categories = store.Table<Text, Category, store.InMemory, CategoryIndexes>

pub data CategoryIndexes { parent: store.Index<Text>, attribute: store.Index<Text> }

pub CategoryIndexes is store.Indexes<Text, Category> {
  fn add_keys(edit self, _key: Text, category: Category) {
    @parent.add(category.parent else "")  // No category has the key "", so it stands for none.
    for attribute, _ in category.attached { @attribute.add(attribute) }
  }
}

// Returns the keys of a category's children, or of the roots.
pub fn children(categories: Categories, parent: Str?) -> List<Text> {
  categories.all_with_key(it => it.parent, parent else "").keys()
}

// Returns the category's own key, and those of all below it. It mustn't be in a cycle.
pub fn subtree(categories: Categories, key: Str) -> List<Text> {
  var keys: List<Text> = [key], done = 0
  while done < keys.size {
    keys.append(children(categories, keys[done]))
    done += 1
  }

  keys
}

// Returns the keys from a root down to this category. Returns none if one on the way is missing, or
// if there's no root within max_depth, as in a cycle.
fn find_path(categories: Categories, key: Str) -> List<Text>? {
  var upward: List<Text> = [key]
  for at in 0..max_depth {
    category = try categories.get(upward[at])
    upward.push(category.parent else return upward.reversed())
  }

  none
}

// The same, for a category that's known to be in the tree.
pub fn path(categories: Categories, key: Str) -> List<Text> {
  find_path(categories, key) else panic("the rules keep every category under a root")
}

// Whether this category, and all below it, are within max_depth of a root.
pub fn is_rooted(categories: Categories, key: Str) -> Bool {
  // The category goes first, since a cycle has no end of descendants.
  find_path(categories, key) is not none
    and subtree(categories, key).all(below => find_path(categories, below) is not none)
}

// Returns the keys of the categories that an attribute is attached to.
pub fn attached_to(categories: Categories, attribute: Str) -> List<Text> {
  categories.all_with_key(it => it.attribute, attribute).keys()
}

// Returns a category's own attributes, together with those that it inherits.
pub fn schema(categories: Categories, key: Str) -> Schema {
  inherit(categories.get_all(path(categories, key)).map(((_, category)) => category))
}

// A subcategory can add an attribute or require one, but can't drop one or make it optional.
fn inherit(lineage: [Category]) -> Schema {
  claim every key: Text {
    result.has(key) == lineage.any(category => category.attached.has(key))
  }

  claim every key: Text {
    (result.get(key) == :required)
      == lineage.any(category => category.attached.get(key) == :required)
  }

  var schema = Schema()
  for category in lineage {
    for key, need in category.attached {
      if need is :required or not schema.has(key) { schema[key] = need }
    }
  }

  schema
}
