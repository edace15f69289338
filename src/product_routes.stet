// The routes by which clerks enter products.
import error
import json { Json }
import server/http { Anyone, Created, Reply, Request, Response }
import server/verbs { Verbs }
import ./attributes { Slug }
import ./products { Fault, Product, Sku }
import ./route_limits
import ./soundness
import ./staff { Clerk }
import ./state { database, State }
import ./texts { NewText, SavedText }
import ./values { Value }
import ./writing

pub fn add_routes(edit router: http.Router<Text>) {
  router.read("GET /products/:sku", show)
  router.with(route_limits.small_write, it => it.write("DELETE /products/:sku", delete))
  router.with(route_limits.save_product, it => {
    it.write("POST /products", create)
    it.write("PUT /products/:sku", revise)
  })
}

pub data ProductView {
  sku: Text,
  name: SavedText,
  category: Text,
  attributes: Map<Text, json.Tree>,
}

pub ProductView is Json

pub fn view(state: State, sku: Str, product: Product) -> ProductView {
  claim result.sku == sku and result.name == product.name and result.category == product.category

  var shown = Map<Text, json.Tree>()
  for key, value in product.values { shown[key] = value.to_json(state.attribute(key).kind) }
  ProductView { sku, name: product.name, category: product.category, attributes: shown }
}

fn show(_: Anyone, request: Request, sku: Str) -> ProductView {
  database.read(request, state => view(state, sku, error.found(state.products.get(sku))))
}

// A value stays as text until its kind is known, since a tree of it can take far more memory.
type SentValues = Map<Text, json.RawJson>
  where it.size <= products.max_values, "must have at most 100 attributes"

data Description is Json { name: NewText, category: Slug, attributes: SentValues = Map() }

fn bad_value(key: Str, reason: Literal) -> error.Error {
  error.with_field(error.bad_request("{reason}"), "attributes.{key}")
}

// Fails unless what was sent describes a product that fits its category.
fn read_product(state: State, sent: Description) -> Product {
  claim if succeeds { soundness.fits(state, result) }

  if not state.categories.has(sent.category) {
    fail error.with_field(error.bad_request("isn't a category"), "category")
  }

  form = state.form(sent.category)
  var product = Product { name: sent.name, category: sent.category, values: Map() }
  for key, sent_value in sent.attributes {
    field = form.get(key) else fail bad_value(key, Fault.not_attached.words)
    product.values[key] = values.from_json(sent_value.text(), field.attribute.kind)
      else fail bad_value(key, values.expectation(field.attribute.kind))
  }

  if product.misfit(form) is some(misfit) { fail bad_value(misfit.attribute, misfit.fault.words) }
  product
}

data NewProduct is Json { sku: Sku, name: NewText, category: Slug, attributes: SentValues = Map() }

fn create(clerk: Clerk, request: Request, new: NewProduct) -> Response {
  sent = Description { name: new.name, category: new.category, attributes: new.attributes }
  writing.by_clerk(request, clerk, (state, _) => {
    if state.products.has(new.sku) {
      fail error.conflict("another product has that SKU", code: "taken")
    }

    product = read_product(state, sent)
    state.products.insert(new.sku, Frozen.of(product))
    Created(view(state, new.sku, product)).respond()
  })
}

fn revise(clerk: Clerk, request: Request, sku: Str, sent: Description) -> Response {
  writing.by_clerk(request, clerk, (state, _) => {
    if not state.products.has(sku) { fail error.not_found() }
    product = read_product(state, sent)
    state.products.put(sku, Frozen.of(product))
    http.json_of(200, view(state, sku, product))
  })
}

fn delete(clerk: Clerk, request: Request, sku: Str) -> Response {
  writing.by_clerk(request, clerk, (state, _) => {
    if not state.products.has(sku) { fail error.not_found() }
    state.products.remove(sku)
    http.empty(204)
  })
}
