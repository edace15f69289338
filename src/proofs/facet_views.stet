part of facet_views

proof fn views_are_true(
  views: [FacetView],
  shown: [Facet],
  state: State,
  items: [Item],
  chosen: Filters,
) {
  require is_sound(state) and scope.are_stored(items, state) and are_valid_filters(state, chosen)
  require views.size == shown.size
  require every i, facet in shown {
    facets.is_accurate(facet, items, chosen)
      and facets.lists_manager_bands(facet, state, items, chosen)
      and writes_out(views[i], facet)
      and state.attributes.row(facet.key) is not none
  }

  claim every i in 0..views.size { is_true_facet(views[i], state, items, chosen) }

  prove every i in 0..views.size { is_true_facet(views[i], state, items, chosen) } by {
    view_is_true(views[i], shown[i], state, items, chosen)
  }
}

proof fn view_is_true(view: FacetView, facet: Facet, state: State, items: [Item], chosen: Filters) {
  require is_sound(state) and scope.are_stored(items, state) and are_valid_filters(state, chosen)
  require facets.is_accurate(facet, items, chosen) and writes_out(view, facet)
  require facets.lists_manager_bands(facet, state, items, chosen)
  require state.attributes.row(facet.key) is not none
  claim is_true_facet(view, state, items, chosen)

  if state.attributes.row(facet.key) is some(attribute) {
    facets.lists_only_choices(facet, items, chosen, attribute.kind)
  }
}
