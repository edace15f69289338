// The routes by which managers define attributes.
import error
import json { Json }
import server/http { Created, Reply, Request, Response }
import server/verbs { Verbs }
import ./attributes { Attribute, Kind, Label, Slug }
import ./staff { Manager }
import ./state { database }

pub fn add_routes(edit router: http.Router<Text>) { router.write("POST /attributes", create) }

data KeyedAttribute is Json { key: Slug, label: Label, kind: Kind }

fn create(manager: Manager, request: Request, new: KeyedAttribute) -> Response {
  database.write(request, manager.caller, (state, _) => {
    if state.attributes.has(new.key) {
      fail error.conflict("another attribute has that key", code: "taken")
    }

    state.attributes.insert(new.key, Attribute { label: new.label, kind: new.kind })
    Created(new).respond()
  })
}
