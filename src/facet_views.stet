// The facets as a search's reply shows them.
part proofs/facet_views

import ./facets { Facet }
import ./filters { Filters }
import ./ranking
import ./scope { Item }
import ./search_query { are_valid_filters, is_valid_filter }
import ./soundness { is_sound }
import ./state { State }
import ./texts { SavedText }

// To choose a value, a client adds `filter=ATTRIBUTE:VALUE` to its query.
pub data EntryView { value: Text, count: Int, selected: Bool }
pub data FacetView { attribute: Text, label: SavedText, unit: SavedText?, values: List<EntryView> }

pub spec fn are_true_facets(
  views: [FacetView],
  state: State,
  items: [Item],
  chosen: Filters,
) -> Bool {
  opaque
  (every view in views { is_true_facet(view, state, items, chosen) })
    and (every key, _ in chosen { views.any(view => view.attribute == key) })
    and every i in 0..views.size, j in 0..i { views[j].attribute != views[i].attribute }
}

// There are no more facets than there's room for, and one that could narrow the results is only
// left out for want of room.
pub spec fn fills_its_room(
  views: [FacetView],
  all: [Facet],
  chosen: Filters,
  total: Int,
  room: Int,
) -> Bool {
  opaque
  offered = views.count(view => not chosen.has(view.attribute))
  offered == room
    or (offered < room and every facet in all {
      if facet.entries.any(entry => 0 < entry.count < total) {
        views.any(view => view.attribute == facet.key)
      }
    })
}

// It writes out an accurate facet, each of whose values can be sent back (see
// search_query.filter_reads_back).
spec fn is_true_facet(view: FacetView, state: State, items: [Item], chosen: Filters) -> Bool {
  opaque
  any facet: Facet {
    facets.is_accurate(facet, items, chosen)
      and writes_out(view, facet)
      and facets.lists_manager_bands(facet, state, items, chosen)
      and every entry in facet.entries { is_valid_filter(state, facet.key, entry.choice) }
  }
}

spec fn writes_out(view: FacetView, facet: Facet) -> Bool {
  view.attribute == facet.key
    and view.values.size == facet.entries.size
    and every i, entry in facet.entries {
      view.values[i].value == entry.choice.text()
        and view.values[i].count == entry.count
        and view.values[i].selected == entry.is_selected
    }
}

pub fn of(
  state: State,
  items: [Item],
  chosen: Filters,
  total: Size,
  wanted: Size,
) -> List<FacetView> {
  claim if is_sound(state) and scope.are_stored(items, state) and are_valid_filters(state, chosen) {
    are_true_facets(result, state, items, chosen)
  }

  claim fills_its_room(result, facets.all_of(state, items, chosen), chosen, total, wanted)

  shown = ranking.best(facets.all_of(state, items, chosen), chosen, total, wanted)
  views = views_of(state, shown)
  prove views.count(view => not chosen.has(view.attribute))
    == shown.count(facet => not chosen.has(facet.key))
  prove if is_sound(state) and scope.are_stored(items, state) and are_valid_filters(state, chosen) {
    every i in 0..views.size { is_true_facet(views[i], state, items, chosen) }
  } by {
    views_are_true(views, shown, state, items, chosen)
  }

  views
}

fn views_of(state: State, shown: [Facet]) -> List<FacetView> {
  claim result.size == shown.size
  claim every i, facet in shown {
    writes_out(result[i], facet) and state.attributes.row(facet.key) is not none
  }

  shown.map(facet => view_of(state, facet))
}

fn view_of(state: State, facet: Facet) -> FacetView {
  claim writes_out(result, facet) and state.attributes.row(facet.key) is not none

  attribute = state.attribute(facet.key)
  FacetView {
    attribute: facet.key,
    label: attribute.label,
    unit: if attribute.kind is :number(number) { number.unit } else { none },
    values: facet.entries.map(entry => {
      EntryView { value: entry.choice.text(), count: entry.count, selected: entry.is_selected }
    }),
  }
}
