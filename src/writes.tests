// Every kind of write, against the plain catalog.
import tasks
import server/scenarios { kill, power_loss, start }
import ./mirror { make, open_store, outcome, send, server_has }
import ./plain { Catalog, Change, full_draft }
import ./shop { with_server }

with scenarios

fn stocked_store() -> Catalog {
  var catalog = open_store()
  make(edit catalog, :enter(0, full_draft(:hammer, :drills)))
  make(edit catalog, :enter(1, full_draft(:drape, :curtains)))
  catalog
}

type Changes = List<Change> where it.size <= 24

test "a write is accepted exactly when it leaves the catalog sound" (changes: Changes) {
  set_time_limit(120s)
  with_server(() => {
    var catalog = stocked_store()
    for change in changes { make(edit catalog, change) }
    expect server_has(catalog)
    power_loss()
    start([])
    expect server_has(catalog)
  })
}
