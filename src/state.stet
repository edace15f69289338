// The stored data, and the rules that it follows.
import server/saved_state { Tx }
import server/store
import ./attributes { Attribute, Attributes }
import ./fitting
import ./products { Field, Form, Products }
import ./required
import ./soundness { is_sound }
import ./staff
import ./texts { may_be_sent }
import ./tree { Categories }

const max_attributes = 2_000
const max_attached = 100
const max_categories = 10_000

// Attributes and products are Frozen, so that a search can read many without copying them.
pub type State {
  pub attributes: Attributes = store.Table(),
  pub categories: Categories = store.Table(),
  pub products: Products = store.Table(),
}

pub State is store.Tables

pub const database = saved_state.Database<State>.new()

pub proof fn new_catalog_is_sound() { claim is_sound(State {}) }

// Returns an attribute that a category or a product refers to.
pub fn State.attribute(self, key: Str) -> Frozen<Attribute> {
  @attributes.get(key) else panic("the rules keep every attribute that's in use")
}

// Returns what a category asks of its products.
pub fn State.form(self, category: Str) -> Form {
  claim every key: Text {
    if result.get(key) is some(field) {
      tree.has_attribute(@categories, category, key)
        and identical(@attributes.row(key), some(field.attribute))
        and (field.need is :required) == tree.requires(@categories, category, key)
    } else {
      not tree.has_attribute(@categories, category, key)
    }
  }

  var form = Form()
  for key, need in tree.schema(@categories, category) {
    form[key] = Field { attribute: @attribute(key), need }
  }

  form
}

pub State is saved_state.Stored {
  // These run after every change, whichever route made it. If one is broken, nothing is saved.
  fn rules(before: State, after: State, edit tx: Tx) {
    // A new table won't compile until it's listed here.
    State { attributes, categories, products } = after

    is_catalog_kept = attributes.all_changes(before.attributes, (_, _, _) => false)
      and categories.all_changes(before.categories, (_, _, _) => false)
    tx.guard_rule(
      "only managers change the tree and the attributes",
      tx.role >= staff.manager_role or is_catalog_kept,
    )

    tx.guard_rule(
      "only staff change products",
      tx.role >= staff.clerk_role or products.all_changes(before.products, (_, _, _) => false),
    )

    is_tree = categories.all_changes(before.categories, (key, _, category) => match category {
      some(_) => tree.is_rooted(categories, key)
      none => tree.children(categories, key).is_empty()
    })

    tx.guard_rule("every category is under a root", is_tree)

    are_defined = categories.all_new_values(
      before.categories,
      category => category.attached.keys(),
      keys => keys.all(key => attributes.has(key)),
    )

    none_lost = attributes.all_changes(before.attributes, (key, _, attribute) => {
      attribute is not none or tree.attached_to(categories, key).is_empty()
    })

    tx.guard_rule("every attached attribute is defined", are_defined and none_lost)

    // What a category asks of a product can only be worked out if the rules above hold.
    if is_tree and are_defined and none_lost {
      tx.guard_rule("every product fits its category", fitting.all_still_fit(before, after))
    }

    // These leave alone what an older release saved, until it's changed.
    are_names_legible = categories.all_new_values(before.categories, it => it.name, may_be_sent)
      and products.all_new_values(before.products, it => it.name, may_be_sent)
    tx.guard_rule("no new name is blank or has a control character", are_names_legible)

    are_flawless = attributes.all_changes(before.attributes, (_, was, attribute) => {
      attribute?.flaw(was?.kind) is none
    })

    tx.guard_rule(
      "no new definition has a blank text, a control character or look-alike options",
      are_flawless,
    )

    has_room = categories.all_new_values(
      before.categories,
      category => category.attached.size,
      size => size <= max_attached,
    )

    tx.guard_rule(
      "a category is within its quota",
      has_room,
      message: "A category may have 100 attributes of its own.",
    )

    tx.guard_rule(
      "the catalog is within its quotas",
      attributes.size() <= max_attributes and categories.size() <= max_categories,
      message: "A catalog may have 2,000 attributes and 10,000 categories.",
    )

    // The guards above share their code with the routes, and these don't. They're proved for every
    // route, including one that's added later. Only tests skip them.
    if not tx.skips_proof {
      proved require if is_sound(before) { is_sound(after) }
      proved require if is_sound(before) { required.limit_is_kept(before.categories, categories) }
    }
  }
}
