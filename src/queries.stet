// Refuses a query name that a route doesn't use, which the library would ignore.
import error
import url
import server/http

// A route that isn't listed here uses none.
fn is_used(method: Str, route: Str, name: Str) -> Bool {
  method is "GET" | "HEAD" and match route {
    "/batches" => name is "from" | "limit" | "baker"
    "/batches/held" | "/batches/:id/history" | "/decks" | "/racks" | "/recipes" =>
      name is "from" | "limit"
    else => false
  }
}

// Every request goes through this before its handler, except for the health check.
pub data KnownNamesOnly {}

pub KnownNamesOnly is http.Order<Text> {
  fn answer(self, edit arrived: http.Arrived<Text>, steps: http.OrderSteps<Text>) -> http.Response {
    arrived.require_path()
    route = arrived.require_route()
    if arrived.request().target().cut('?') is (_, some(query)) {
      for param in url.parse_query(query) {
        if is_used(route.method, arrived.pattern(route), param.name) { continue }
        arrived.require_caller()  // A stranger gets 401 first.
        refusal = error.bad_request("isn't a query name that this route uses", code: "unknown_name")
        fail error.with_field(refusal, param.name)
      }
    }

    arrived.run(steps, route)
  }
}
