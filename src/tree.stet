// The tree of categories, and the attributes that they pass down. It may have several roots.
part proofs/tree

import server/store
import ./texts { SavedText }
import ./words

pub const max_depth = 20

pub type Need = optional | required

// The attributes that a category's products may have, by key.
pub type Schema = Map<Text, Need>

// `attached` leaves out what's inherited.
pub data Category { name: SavedText, parent: Text?, attached: Schema = Map() }

pub type Categories = store.Table<Text, Category, store.InMemory, CategoryIndexes>

pub data CategoryIndexes {
  parent: store.Index<Text>,
  attribute: store.Index<Text>,
  word: store.Index<Text>,
}

pub CategoryIndexes is store.Indexes<Text, Category> {
  fn add_keys(edit self, _key: Text, category: Category) {
    claim every key: Text {
      @parent.has(key) == ((old @parent).has(key) or key == (category.parent else ""))
    }

    claim every key: Text {
      @attribute.has(key) == ((old @attribute).has(key) or category.attached.has(key))
    }

    for word in words.of_name(category.name) { @word.add(word) }
    @parent.add(category.parent else "")  // No category has the key "", so it stands for none.
    for attribute, _ in category.attached { @attribute.add(attribute) }
  }
}

pub spec fn parent_of(categories: Categories, key: Text) -> Text? {
  (try categories.row(key)).parent
}

// A category's key, then its parent's, and so on, up to `room` of them.
pub spec fn climb(categories: Categories, key: Text, room: Int) -> [Text] {
  decreases room
  claim 1 <= result.size <= max(room, 1) and result[0] == key
  claim every i in 1..result.size { parent_of(categories, result[i - 1]) == result[i] }
  claim result.size >= room or parent_of(categories, result[result.size - 1]) is none

  if room > 1 and parent_of(categories, key) is some(parent) {
    [key] + climb(categories, parent, room - 1)
  } else {
    [key]
  }
}

// The category itself, and all that are above it.
pub spec fn lineage(categories: Categories, key: Text) -> [Text] {
  climb(categories, key, max_depth)
}

pub spec fn is_within(categories: Categories, key: Text, top: Text) -> Bool {
  lineage(categories, key).has(top)
}

pub spec fn reaches_root(categories: Categories, key: Text) -> Bool {
  keys = lineage(categories, key)
  categories.row(keys[keys.size - 1]) is some(top) and top.parent is none
}

pub spec fn is_tree(categories: Categories) -> Bool {
  categories.row("") is none
    and every key: Text { categories.row(key) is none or reaches_root(categories, key) }
}

// Whether the category or one above it attaches the attribute.
pub spec fn has_attribute(categories: Categories, key: Text, attribute: Text) -> Bool {
  any above in lineage(categories, key) {
    categories.row(above) is some(category) and category.attached.has(attribute)
  }
}

pub spec fn requires(categories: Categories, key: Text, attribute: Text) -> Bool {
  any above in lineage(categories, key) {
    categories.row(above) is some(category) and category.attached.get(attribute) == :required
  }
}

pub spec fn has_no_repeats(keys: [Text]) -> Bool {
  every i in 0..keys.size, j in 0..i { keys[j] != keys[i] }
}

pub proof fn is_never_inside_itself(categories: Categories, key: Text) {
  require is_tree(categories)
  claim if parent_of(categories, key) is some(parent) { not is_within(categories, parent, key) }

  if parent_of(categories, key) is some(parent) {
    child_extends_lineage(categories, key, parent)
    if lineage(categories, parent).find(key) is some(at) {
      ancestor_has_rest(categories, parent, at)
    }
  }
}

pub proof fn attributes_pass_down(categories: Categories, key: Text, attribute: Text) {
  require is_tree(categories)
  claim if parent_of(categories, key) is some(parent) {
    (not has_attribute(categories, parent, attribute) or has_attribute(categories, key, attribute))
      and (not requires(categories, parent, attribute) or requires(categories, key, attribute))
  }

  if parent_of(categories, key) is some(parent) { child_extends_lineage(categories, key, parent) }
}

// Returns the keys of a category's children, or of the roots.
pub fn children(categories: Categories, parent: Str?) -> List<Text> {
  claim has_no_repeats(result)
  claim every key: Text {
    result.has(key)
      == (categories.row(key) is some(child) and (child.parent else "") == (parent else ""))
  }

  categories.all_with_key(it => it.parent, parent else "").keys()
}

// Returns the category's own key, and those of all below it. It mustn't be in a cycle.
pub fn subtree(categories: Categories, key: Str) -> List<Text> {
  claim every below: Text { not is_within(categories, below, key) or result.has(below) }
  claim if is_tree(categories) and categories.has(key) {
    has_no_repeats(result) and every below in result { is_within(categories, below, key) }
  }

  var keys: List<Text> = [key], done = 0
  while done < keys.size {
    invariant 0 <= done <= keys.size and keys.size > 0 and keys[0] == key

    // This is why none is left out.
    invariant has_children_of(categories, keys, done)

    // This is why no key comes twice, and none is from outside the category.
    invariant if is_tree(categories) and categories.has(key) { grew_from(categories, keys, done) }

    found = children(categories, keys[done])
    prove if is_tree(categories) and categories.has(key) {
      grew_from(categories, keys + found, done + 1)
    } by {
      grows_by_children(categories, keys, done, found)
    }

    keys.append(found)
    done += 1
  }

  prove every below: Text { not is_within(categories, below, key) or keys.has(below) } by {
    has_descendants(categories, keys, below, key, max_depth)
  }

  keys
}

// Returns the keys from a root down to this category. Returns none if one on the way is missing, or
// if there's no root within max_depth, as in a cycle.
fn find_path(categories: Categories, key: Str) -> List<Text>? {
  claim (result is not none) == reaches_root(categories, key)
  claim if result is some(keys) { keys == lineage(categories, key).reversed() }

  var upward: List<Text> = [key]
  for at in 0..max_depth {
    invariant upward.size == at + 1
    invariant at == max_depth or upward.is_prefix_of(lineage(categories, key))
    invariant at < max_depth or not reaches_root(categories, key)

    parent = try categories.read(upward[at], category => copy category.parent)
    upward.push(parent else return upward.reversed())
  }

  none
}

// The same, for a category that's known to be in the tree.
pub fn path(categories: Categories, key: Str) -> List<Text> {
  find_path(categories, key) else panic("the rules keep every category under a root")
}

// Whether this category, and all below it, are within max_depth of a root.
pub fn is_rooted(categories: Categories, key: Str) -> Bool {
  claim if result {
    every below: Text {
      not is_within(categories, below, key) or reaches_root(categories, below)
    }
  }

  claim if is_tree(categories) and categories.has(key) { result }

  // The category goes first, since a cycle has no end of descendants.
  find_path(categories, key) is not none
    and subtree(categories, key).all(below => find_path(categories, below) is not none)
}

// Returns the keys of the categories that an attribute is attached to.
pub fn attached_to(categories: Categories, attribute: Str) -> List<Text> {
  claim every key: Text {
    result.has(key) == (categories.row(key) is some(category) and category.attached.has(attribute))
  }

  categories.all_with_key(it => it.attribute, attribute).keys()
}

// Returns a category's own attributes, together with those that it inherits.
pub fn schema(categories: Categories, key: Str) -> Schema {
  claim every attribute: Text {
    result.has(attribute) == has_attribute(categories, key, attribute)
  }

  claim every attribute: Text {
    (result.get(attribute) == :required) == requires(categories, key, attribute)
  }

  inherit(categories.get_all(path(categories, key)).map(((_, category)) => category))
}

// A subcategory can add an attribute or require one, but can't drop one or make it optional.
fn inherit(line: [Category]) -> Schema {
  claim every key: Text {
    result.has(key) == line.any(category => category.attached.has(key))
  }

  claim every key: Text {
    (result.get(key) == :required) == line.any(category => category.attached.get(key) == :required)
  }

  var schema = Schema()
  for category in line {
    for key, need in category.attached {
      if need is :required or not schema.has(key) { schema[key] = need }
    }
  }

  schema
}
