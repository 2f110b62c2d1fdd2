// Changes a batch's trays on the built server, when its rack and its deck each have all the open
// bookings that they may, and every other one starts during its own.
import exec
import json
import web
import ./built { book, check, send }

fn recount(api: web.Client, id: Str, trays: Int, status: Int) {
  body = json.object().put("trays", trays).finish()
  began = Clock.monotonic()
  check(send(api, "PUT", "/batches/{id}/trays", body) == status, "{trays} trays get {status}")
  Console.print("{trays} trays got {status} in {Clock.monotonic() - began}")
}

fn main() {
  api = built.client()
  server = built.start()
  _ = send(api, "PUT", "/recipes/rye", `{"min_proof_minutes":0,"max_proof_minutes":525600}`)
  _ = send(api, "PUT", "/racks/busy", `{"capacity":100000}`)
  _ = send(api, "PUT", "/decks/busy", `{"capacity":100000}`)
  soon = Clock.now() + 1h
  for i in 0..5_000 {
    check(book(api, "busy", soon + 1s * i, 100) == 201, "a batch fits")
  }

  first = json.parse(api.get("/racks/busy").body).at("bookings").item(0).at("batch").text()
  recount(api, first, 95_001, status: 200)
  recount(api, first, 95_002, status: 409)
  recount(api, first, 1, status: 200)
  check(exec.stop(server, :term, 10s) is :exited(0), "the server stops cleanly")
}
