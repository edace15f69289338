// The routes by which managers define attributes.
import error
import json { Json }
import server/http { Anyone, Created, Reply, Request, Response }
import server/verbs { Verbs }
import ./attributes { Attribute, Kind, Slug }
import ./fitting
import ./paging { PageWanted }
import ./route_limits
import ./soundness { is_sound }
import ./staff { Manager }
import ./state { database, State }
import ./texts { SavedText }
import ./tree
import ./writing

pub fn add_routes(edit router: http.Router<Text>) {
  router.read("GET /attributes", list)
  router.read("GET /attributes/:key", show)
  router.with(route_limits.delete_attribute, it => it.write("DELETE /attributes/:key", delete))
  router.with(route_limits.create_attribute, it => it.write("POST /attributes", create))
  router.with(route_limits.redefine_attribute, it => it.write("PUT /attributes/:key", redefine))
}

data AttributeView is Json { key: Text, label: SavedText, kind: Kind }

fn view(key: Str, attribute: Attribute) -> AttributeView {
  AttributeView { key, label: attribute.label, kind: attribute.kind }
}

data AttributePage { attributes: List<AttributeView>, next: Text? }
AttributePage is Json { writes_null = true }

fn list(_: Anyone, request: Request, wanted: PageWanted) -> AttributePage {
  database.read(request, state => {
    page = state.attributes.all().page(wanted.from, wanted.limit, (key, row) => view(key, row))
    AttributePage { attributes: page.items, next: page.next }
  })
}

fn show(_: Anyone, key: Str) -> AttributeView {
  view(key, error.found(database.state().attributes.get(key)))
}

fn check_definition(attribute: Attribute, was: Kind?) {
  if attribute.flaw(was) is some(flaw) {
    fail error.with_field(error.bad_request(flaw.reason), flaw.field)
  }
}

fn add(edit state: State, key: Slug, attribute: Attribute) {
  claim if succeeds and is_sound(old state) { is_sound(state) }

  check_definition(attribute, none)
  if state.attributes.has(key) {
    fail error.conflict("another attribute has that key", code: "taken")
  }

  state.attributes.insert(key, Frozen.of(attribute))
}

fn replace_definition(edit state: State, key: Str, attribute: Attribute) {
  claim if succeeds and is_sound(old state) { is_sound(state) }

  was = error.found(state.attributes.get(key))
  check_definition(attribute, was.kind)
  state.attributes.put(key, Frozen.of(attribute))
  if fitting.after_redefining(state, key, was.kind) is some(unfit) { fail unfit.refusal() }
}

fn remove(edit state: State, key: Str) {
  claim if succeeds and is_sound(old state) { is_sound(state) }

  if not state.attributes.has(key) { fail error.not_found() }
  if not tree.attached_to(state.categories, key).is_empty() {
    fail error.conflict("the attribute is attached to a category", code: "in_use")
  }

  state.attributes.remove(key)
}

data NewAttribute is Json { key: Slug, label: SavedText, kind: Kind }

fn create(manager: Manager, request: Request, new: NewAttribute) -> Response {
  writing.by_manager(request, manager, (state, _) => {
    attribute = Attribute { label: new.label, kind: new.kind }
    add(edit state, new.key, attribute)
    Created(view(new.key, attribute)).respond()
  })
}

data Definition is Json { label: SavedText, kind: Kind }

fn redefine(manager: Manager, request: Request, key: Str, sent: Definition) -> Response {
  writing.by_manager(request, manager, (state, _) => {
    attribute = Attribute { label: sent.label, kind: sent.kind }
    replace_definition(edit state, key, attribute)
    http.json_of(200, view(key, attribute))
  })
}

fn delete(manager: Manager, request: Request, key: Str) -> Response {
  writing.by_manager(request, manager, (state, _) => {
    remove(edit state, key)
    http.empty(204)
  })
}
