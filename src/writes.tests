// Every kind of write, against the plain catalog.
import tasks
import server/scenarios { anonymous, kill, power_loss, start }
import ./mirror { make, open_store, outcome, send, server_has }
import ./plain { Banding, Caption, Catalog, Change, full_draft }
import ./shop { with_server }

with scenarios

fn stocked_store() -> Catalog {
  var catalog = open_store()
  make(edit catalog, :enter(0, full_draft(:hammer, :drills)))
  make(edit catalog, :enter(1, full_draft(:drape, :curtains)))
  catalog
}

type Changes = List<Change> where it.size <= 24

test "a write is accepted exactly when it leaves the catalog sound" (changes: Changes) {
  set_time_limit(120s)
  with_server(() => {
    var catalog = stocked_store()
    for change in changes { make(edit catalog, change) }
    expect server_has(catalog)
    power_loss()
    start([])
    expect server_has(catalog)
  })
}

// The store has a drill, an empty category of saws, and a fabric that's attached nowhere.
fn store_with_room() -> Catalog {
  var catalog = open_store()
  make(edit catalog, :enter(0, full_draft(:hammer, :drills)))
  make(edit catalog, :place(:saws, :tools))
  make(edit catalog, :detach(:curtains, :fabric))
  catalog
}

// Whatever fails during a write, all of it is saved or none, and all if it was acknowledged. A
// retry then succeeds, and outlasts a power cut. `first` is a change that makes way for the write.
fn check_under_faults(change: Change, first: Change? = none) {
  with_server(() => {
    var before = store_with_room()
    if first is some(it) { make(edit before, it) }
    after = outcome(before, change) else panic("the test's change is a fair one")
    expect after != before

    reply = simulate(() => send(before, change, key: "once"))
    is_acknowledged = reply.end is :status(200 | 201 | 204)
    expect server_has(after) or (not is_acknowledged and server_has(before))

    expect send(before, change, key: "once").status() is 200 | 201 | 204
    power_loss()
    start([])
    expect server_has(after)
  })
}

test "creating an attribute is all or nothing under faults" {
  check_under_faults(:define(:fabric, :yes_no), first: :delete_attribute(:fabric))
}

test "redefining an attribute is all or nothing under faults" {
  check_under_faults(:define(:color, :some_of(:odd)))
}

const two_bands = Banding { cuts: [8], gaps: [], stray: none }

test "setting bands is all or nothing under faults" {
  check_under_faults(:set_bands(:price, two_bands))
}

test "deleting an attribute is all or nothing under faults" {
  check_under_faults(:delete_attribute(:fabric))
}

test "creating a category is all or nothing under faults" {
  check_under_faults(:place(:saws, :shop), first: :delete_category(:saws))
}

test "moving a category is all or nothing under faults" {
  check_under_faults(:place(:tools, :curtains))
}

test "deleting a category is all or nothing under faults" {
  check_under_faults(:delete_category(:saws))
}

test "attaching an attribute is all or nothing under faults" {
  check_under_faults(:attach(:shop, :price, true))
}

test "detaching an attribute is all or nothing under faults" {
  check_under_faults(:detach(:tools, :fabric), first: :attach(:tools, :fabric, false))
}

test "creating a product is all or nothing under faults" {
  check_under_faults(:enter(1, full_draft(:vise, :tools)))
}

test "revising a product is all or nothing under faults" {
  check_under_faults(:enter(0, full_draft(:vise, :saws)))
}

test "deleting a product is all or nothing under faults" { check_under_faults(:delete_product(0)) }

// Each pair's changes are fair alone, but not together.
const rivals: List<(Change, Change)> = [
  (:enter(1, full_draft(:vise, :saws)), :delete_category(:saws)),
  (:enter(1, full_draft(:vise, :saws)), :place(:saws, none)),
  (:enter(1, full_draft(:vise, :saws)), :attach(:saws, :fabric, true)),
  (:attach(:saws, :fabric, false), :delete_attribute(:fabric)),
  (:place(:curtains, :saws), :delete_category(:saws)),
]

test "of two writes at once that would clash, just one is saved" {
  set_time_limit(120s)
  (one, other) = rivals[each(0..rivals.size)]
  changes = [one, other]
  with_server(() => {
    before = store_with_room()
    statuses = simulate(only: [], () => tasks.map_index(2, i => send(before, changes[i]).status()))
    winner = statuses.find_where(status => status < 300) else panic("both were refused")
    expect statuses[1 - winner] is 400 | 404 | 409
    expect outcome(before, changes[winner]) is some(after) and server_has(after)
  })
}

fn search_tools(q: Str) -> Text {
  anonymous().get("/search?category=tools&q={q}&filter=color:red").body
}

const disturbances: List<Change> = [
  :enter(1, full_draft(:vise, :saws)),
  :enter(0, full_draft(:vise, :saws)),
  :delete_product(0),
]

test "a search during a write sees all of it or none of it" {
  set_time_limit(120s)
  check_search_during(disturbances[each(0..disturbances.size)], "drill")
}

const rewordings: List<Change> = [
  :rename(:shop, :curtain),
  :relabel(:cordless, Caption { label: :curtain, unit: none }),
  :relabel(:voltage, Caption { label: :drape, unit: :volt }),
]

test "a search while a name, a label or a unit changes goes by the old one or the new" {
  set_time_limit(120s)
  check_search_during(rewordings[each(0..rewordings.size)], "drill+curtain+1.5v")
}

fn check_search_during(change: Change, q: Str) {
  with_server(() => {
    catalog = store_with_room()
    before = search_tools(q)
    bodies = simulate(only: [], () => tasks.map_index(3, i => {
      if i == 0 { send(catalog, change).body } else { search_tools(q) }
    }))

    after = search_tools(q)
    expect after != before
    for body in bodies[1..] { expect body == before or body == after }
  })
}
