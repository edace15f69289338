// A product catalog with faceted search. NOTES.md lists the rules that must always hold, and
// README.md says what checks each of them.

import cores
import settings
import system
import server/config
import server/http
import server/saved_state
import ./attribute_routes
import ./category_routes
import ./product_routes
import ./route_limits
import ./search_routes
import ./staff
import ./state { database }

fn add_routes(edit router: http.Router<Text>) {
  // No route that writes is open to a caller who hasn't signed in.
  claim before http.Router.adds(_, route, _) { route.entry is :credential or not route.writes }

  attribute_routes.add_routes(edit router)
  category_routes.add_routes(edit router)
  product_routes.add_routes(edit router)
  search_routes.add_routes(edit router)
  router.health("/healthz", () => true)
}

pub fn main() {
  system.private_file_modes()  // so that this machine's other users can't read what it saves
  host = settings.host("HOST") else "127.0.0.1"
  port = settings.port("PORT") else 8080
  tokens = staff.read_tokens()
  http_config = http.Config {
    max_body: route_limits.default_body,
    max_kept_response: 4 << 20,  // for a write that's repeated
  }

  // Check the settings first, since opening the data may upgrade it, and that can't be undone.
  http_config.validate(host)
  with saved_state.Store = database.open() {
    cores.each(config.core_count(port), _ => {
      http.serve(
        host,
        port,
        http_config,
        request => tokens.sign_in(request),
        http.coded_errors,
        add_routes,
        store: database.upkeep(),
      )
    })
  }
}
