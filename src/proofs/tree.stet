part of tree

// A climb that ends at a root is the same with more room.
proof fn more_room(categories: Categories, key: Text, room: Int) {
  require room >= 1
  decreases room
  claim if parent_of(categories, climb(categories, key, room).last() else key) is none {
    climb(categories, key, room + 1) == climb(categories, key, room)
  }

  if room > 1 and parent_of(categories, key) is some(parent) {
    more_room(categories, parent, room - 1)
  }
}

pub proof fn child_extends_lineage(categories: Categories, key: Text, parent: Text) {
  require reaches_root(categories, key) and parent_of(categories, key) == parent
  claim lineage(categories, key) == [key] + lineage(categories, parent)
  claim reaches_root(categories, parent)

  more_room(categories, parent, max_depth - 1)
}

pub proof fn ancestor_has_rest(categories: Categories, key: Text, at: Int) {
  require reaches_root(categories, key) and 0 <= at < lineage(categories, key).size
  decreases at
  claim lineage(categories, lineage(categories, key)[at]) == lineage(categories, key)[at..]
  claim reaches_root(categories, lineage(categories, key)[at])

  if at > 0 {
    ancestor_has_rest(categories, key, at - 1)
    child_extends_lineage(
      categories,
      lineage(categories, key)[at - 1],
      lineage(categories, key)[at],
    )
  }
}

// The first `done` keys have all their children among the keys.
spec fn has_children_of(categories: Categories, keys: [Text], done: Int) -> Bool {
  0 <= done <= keys.size and every child: Text {
    if parent_of(categories, child) is some(parent) and keys[..done].has(parent) { keys.has(child) }
  }
}

proof fn has_descendants(categories: Categories, keys: [Text], key: Text, top: Text, room: Int) {
  require has_children_of(categories, keys, keys.size) and keys.has(top)
  decreases room
  claim not climb(categories, key, room).has(top) or keys.has(key)

  if room > 1 and parent_of(categories, key) is some(parent) {
    has_descendants(categories, keys, parent, top, room - 1)
  }
}

// Each key after the first is deeper than it, and is the child of one that's done.
spec fn grew_from(categories: Categories, keys: [Text], done: Int) -> Bool {
  0 <= done <= keys.size
    and keys.size > 0
    and has_no_repeats(keys)
    and (every key in keys {
      categories.row(key) is not none and is_within(categories, key, keys[0])
    })
    and every i in 1..keys.size {
      parent_of(categories, keys[i]) is some(parent)
        and keys[..done].has(parent)
        and lineage(categories, keys[i]).size > lineage(categories, keys[0]).size
    }
}

proof fn grows_by_children(categories: Categories, keys: [Text], done: Int, found: [Text]) {
  require is_tree(categories) and grew_from(categories, keys, done) and done < keys.size
  require has_no_repeats(found)
  require every child in found { parent_of(categories, child) == keys[done] }
  claim grew_from(categories, keys + found, done + 1)

  prove every child in found {
    lineage(categories, child) == [child] + lineage(categories, keys[done])
  } by {
    child_extends_lineage(categories, child, keys[done])
  }
}
