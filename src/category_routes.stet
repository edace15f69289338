// The routes by which managers build the category tree and attach attributes to it.
import error
import json { Json }
import server/http { Anyone, Created, Reply, Request, Response }
import server/verbs { Verbs }
import ./attributes { Kind, Slug }
import ./fitting
import ./lookups
import ./paging { PageWanted }
import ./required
import ./route_limits
import ./soundness { is_sound }
import ./staff { Manager }
import ./state { database, State }
import ./texts { NewText, SavedText }
import ./tree { Category }
import ./writing

pub fn add_routes(edit router: http.Router<Text>) {
  router.read("GET /categories", list)
  router.with(route_limits.show_category, it => it.read("GET /categories/:key", show))
  router.with(route_limits.save_category, it => it.write("POST /categories", create))
  router.with(route_limits.small_write, it => it.write("DELETE /categories/:key", delete))
  router.with(route_limits.save_category, it => it.write("PATCH /categories/:key", change))
  router.with(route_limits.change_attachment, it => {
    it.write("PUT /categories/:key/attributes/:attribute", attach)
    it.write("DELETE /categories/:key/attributes/:attribute", detach)
  })
}

data Summary { key: Text, name: SavedText, parent: Text? }
Summary is Json { writes_null = true }

data CategoryPage { categories: List<Summary>, next: Text? }
CategoryPage is Json { writes_null = true }

fn list(_: Anyone, request: Request, wanted: PageWanted) -> CategoryPage {
  database.read(request, state => {
    page = state.categories.all().page(wanted.from, wanted.limit, (key, category) => {
      Summary { key, name: category.name, parent: category.parent }
    })

    CategoryPage { categories: page.items, next: page.next }
  })
}

data AttributeView { key: Text, label: SavedText, kind: Kind, required: Bool, inherited: Bool }

data CategoryView {
  key: Text,
  name: SavedText,
  parent: Text?,
  path: List<Text>,
  children: List<Text>,
  attributes: List<AttributeView>,
}

CategoryView is Json { writes_null = true }

fn view(state: State, key: Str) -> CategoryView {
  category = error.found(state.categories.get(key))
  attribute_views = tree.schema(state.categories, key).map((attribute_key, need) => {
    attribute = state.attribute(attribute_key)
    AttributeView {
      key: attribute_key,
      label: attribute.label,
      kind: attribute.kind,
      required: need is :required,
      inherited: not category.attached.has(attribute_key),
    }
  })

  CategoryView {
    key,
    name: category.name,
    parent: category.parent,
    path: tree.path(state.categories, key),
    children: tree.children(state.categories, key),
    attributes: attribute_views,
  }
}

// The JSON is written inside the read, so that other requests go on meanwhile.
fn show(_: Anyone, request: Request, key: Str) -> Response {
  database.read(request, state => http.json_of(200, view(state, key)))
}

// Saves a new or changed category, and fails if that would spoil the tree or a product.
fn save(edit state: State, key: Str, take category: Category) {
  claim if succeeds
      and is_sound(old state)
      and key != ""
      and soundness.are_defined(old state, category.attached) {
    is_sound(state) and required.limit_is_kept(old state.categories, state.categories)
  }

  spec before = state
  spec is_fair = is_sound(state) and key != "" and soundness.are_defined(state, category.attached)
  if category.parent is some(parent) and not state.categories.has(parent) {
    fail error.with_field(error.bad_request("isn't a category"), "parent")
  }

  had = fitting.schema_so_far(state, key)
  old_tree = copy state.categories
  state.categories.put(key, category)
  if not tree.is_rooted(state.categories, key) {
    fail error.conflict(
      "a category can't be inside itself, or more than {tree.max_depth} levels deep",
      code: "bad_parent",
    )
  }

  if not required.allows(old_tree, state.categories, key) { fail required.refusal() }
  if fitting.after_changing(state, key, had) is some(unfit) { fail unfit.refusal() }
  prove if is_fair { is_sound(state) } by {
    soundness.stays_a_tree(before.categories, state.categories, key)
    soundness.saving_category(before, state, key, had)
  }
}

fn remove(edit state: State, key: Str) {
  claim if succeeds and is_sound(old state) {
    is_sound(state) and required.limit_is_kept(old state.categories, state.categories)
  }

  if not state.categories.has(key) { fail error.not_found() }
  if not tree.children(state.categories, key).is_empty()
      or lookups.count_in(state.products, key) > 0 {
    fail error.conflict("the category has subcategories or products", code: "in_use")
  }

  spec before = state
  state.categories.remove(key)
  prove if is_sound(before) { is_sound(state) } by {
    soundness.removing_category(before, state, key)
  }

  prove if is_sound(before) { required.limit_is_kept(before.categories, state.categories) } by {
    required.removing_category(before.categories, state.categories, key)
  }
}

data NewCategory is Json { key: Slug, name: NewText, parent: Slug? }

fn create(manager: Manager, request: Request, new: NewCategory) -> Response {
  writing.by_manager(request, manager, (state, _) => {
    if state.categories.has(new.key) {
      fail error.conflict("another category has that key", code: "taken")
    }

    save(edit state, new.key, Category { name: new.name, parent: new.parent })
    Created(view(state, new.key)).respond()
  })
}

// A field that's left out stays as it is, and a null parent makes the category a root.
data Changes is Json { name: NewText?, parent: Slug?? }

fn change(manager: Manager, request: Request, key: Str, changes: Changes) -> Response {
  writing.by_manager(request, manager, (state, _) => {
    var category = error.found(state.categories.get(key))
    if changes.name is some(name) { category.name = name }
    if changes.parent is some(parent) { category.parent = parent }
    save(edit state, key, category)
    http.json_of(200, view(state, key))
  })
}

fn delete(manager: Manager, request: Request, key: Str) -> Response {
  writing.by_manager(request, manager, (state, _) => {
    remove(edit state, key)
    http.empty(204)
  })
}

data Attachment is Json { required: Bool = false }

fn attach(
  manager: Manager,
  request: Request,
  key: Str,
  attribute: Str,
  sent: Attachment,
) -> Response {
  writing.by_manager(request, manager, (state, _) => {
    var category = error.found(state.categories.get(key))
    if not state.attributes.has(attribute) { fail error.not_found() }
    category.attached[attribute] = if sent.required { :required } else { :optional }
    save(edit state, key, category)
    http.empty(204)
  })
}

fn detach(manager: Manager, request: Request, key: Str, attribute: Str) -> Response {
  writing.by_manager(request, manager, (state, _) => {
    var category = error.found(state.categories.get(key))
    if not category.attached.has(attribute) { fail error.not_found() }
    category.attached.retain((each_key, _) => each_key != attribute)
    save(edit state, key, category)
    http.empty(204)
  })
}
