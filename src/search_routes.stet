// The route by which shoppers search, which puts the parts of a reply together.
import json { Json }
import server/http { Anyone, Request }
import server/verbs { Verbs }
import ./facet_views { FacetView, are_true_facets, fills_its_room }
import ./facets
import ./filters { passes_all }
import ./listing { is_cut_from, is_page_of }
import ./product_routes { ProductView }
import ./route_limits
import ./scope
import ./search_query { Wanted, read_filters, read_scope }
import ./soundness { is_sound }
import ./state { database, State }
import ./subcategories { SubcategoryView, are_true_subcategories }
import ./suggestions { Suggestion, are_true_suggestions }
import ./words

pub fn add_routes(edit router: http.Router<Text>) {
  router.with(route_limits.search, it => it.read("GET /search", search))
}

data Results is Json {
  total: Int,
  products: List<ProductView>,
  subcategories: List<SubcategoryView>,
  facets: List<FacetView>,
  suggestions: List<Suggestion>,
}

fn search(_: Anyone, request: Request, wanted: Wanted) -> Results {
  database.read(request, state => answer(state, wanted))
}

fn answer(state: State, wanted: Wanted) -> Results {
  // Every part of the reply is about the same products and the same filters.
  claim if succeeds and is_sound(state) {
    searched = read_scope(state, wanted)
    chosen = read_filters(state, wanted.filter)
    items = searched.items(state)
    matches = items.filter(item => passes_all(item.product, chosen))
    searched.category == wanted.category
      and searched.words == words.of_query(wanted.q).keys()
      and scope.are_found_by(items, state, wanted.category, searched.words)
      and result.total == matches.size
      and is_page_of(result.products, matches, wanted)
      and is_cut_from(result.products, listing.ranked(state, matches, searched), wanted.offset)
      and are_true_subcategories(result.subcategories, state, wanted.category, matches)
      and are_true_facets(result.facets, state, items, chosen)
      and fills_its_room(
        result.facets,
        facets.all_of(state, items, chosen),
        chosen,
        result.total,
        wanted.facets,
      )
      and are_true_suggestions(result.suggestions, state, searched, chosen, result.total)
  }

  searched = read_scope(state, wanted)
  chosen = read_filters(state, wanted.filter)
  items = searched.items(state)
  matches = items.filter(item => filters.passes(item.product, chosen))
  advice = if matches.is_empty() {
    suggestions.for_search(state, searched, items, chosen)
  } else {
    []
  }

  // This step saves the prover a long search.
  prove if is_sound(state) {
    are_true_suggestions(advice, state, searched, chosen, matches.size)
  }

  Results {
    total: matches.size,
    subcategories: subcategories.of(state, searched.category, matches),
    facets: facet_views.of(state, items, chosen, matches.size, wanted.facets),
    suggestions: advice,
    products: listing.page_of(state, matches, searched, wanted),
  }
}
