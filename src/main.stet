// A planner for a shared kitchen's proofing racks and oven decks. NOTES.md lists the rules that
// must always hold, and README.md says what checks each of them.
import cores
import settings
import system
import tasks
import server/config
import server/http
import server/rules
import server/saved_state
import ./access
import ./batch_routes
import ./queries
import ./recipe_routes
import ./state { database }
import ./station_routes

fn add_routes(edit router: http.Router<Text>) {
  recipe_routes.add_routes(edit router)
  station_routes.add_routes(edit router)
  batch_routes.add_routes(edit router)
  router.health("/healthz", () => true)
  router.background(() => follow_clock())
}

const route_queries =
  recipe_routes.route_queries + station_routes.route_queries + batch_routes.route_queries

// The store's time stands still while the clock is up to a minute behind its last change. An empty
// change makes it follow a larger step at once, and not stand still later as the clock catches up.
fn follow_clock() {
  var before = Clock.now()
  while tasks.sleep(1s) is :woke {
    now = Clock.now()
    if now < before {
      database.change(rules.no_caller(), (_, _) => {})
    }

    before = now
  }
}

fn main() {
  system.private_file_modes()
  host = settings.host("HOST") else "127.0.0.1"
  port = settings.port("PORT") else 8080
  roster = access.read_roster()
  http_config = http.Config {
    max_body: 65_536,
    staff_role: access.lead_role,
    logged_params: ["name", "id"],
  }

  // Check the settings first, since opening the data may upgrade it, and that can't be undone.
  http_config.validate(host)
  with saved_state.Store = database.open() {
    cores.each(config.core_count(port), _ => {
      http.serve(
        host,
        port,
        http_config,
        request => roster.sign_in(request),
        http.coded_errors,
        add_routes,
        store: database.upkeep(),
        order: queries.KnownNamesOnly { routes: route_queries },
      )
    })
  }
}
