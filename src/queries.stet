// Refuses a query name that a route doesn't use, which the library would ignore.
import error
import format
import url
import server/http

// A GET route, and the query names that it uses.
pub type RouteQuery { route: Text, names: List<Text> }

// Says that a GET route uses the fields of `Q`, which is the query that its handler takes.
pub fn of<Q: http.Query>(route: Str) -> RouteQuery {
  RouteQuery { route, names: format.names_of<Q, http.InQuery>().map(name => copy name) }
}

// Every request goes through this before its handler, except for the health check. A route that
// isn't listed in `routes` uses no query names.
pub data KnownNamesOnly { routes: List<RouteQuery> }

fn KnownNamesOnly.is_used(self, method: Str, route: Str, name: Str) -> Bool {
  method is "GET" | "HEAD"
    and @routes.any(listed => listed.route == route and listed.names.has(name))
}

pub KnownNamesOnly is http.Order<Text> {
  fn answer(self, edit arrived: http.Arrived<Text>, steps: http.OrderSteps<Text>) -> http.Response {
    arrived.require_path()
    route = arrived.require_route()
    if arrived.request().target().cut('?') is (_, some(query)) {
      for param in url.parse_query(query) {
        if @is_used(route.method, arrived.pattern(route), param.name) { continue }
        arrived.require_caller()  // A stranger gets 401 first.
        refusal = error.bad_request("isn't a query name that this route uses", code: "unknown_name")
        fail error.with_field(refusal, param.name)
      }
    }

    arrived.run(steps, route)
  }
}
