// Changes a batch's trays on the built server, when its rack and its deck each have all the open
// bookings that they may, and every other one starts during its own.
import json
import web
import ./built { book, check, send }

fn recount(api: web.Client, id: Str, trays: Int, status: Int) {
  body = json.object().put("trays", trays).finish()
  _ = built.timed("a change to {trays} trays that got {status}", () => {
    check(send(api, "PUT", "/batches/{id}/trays", body) == status, "{trays} trays get {status}")
  })
}

fn main() {
  api = built.client()
  server = built.start()
  built.set_up(api, "busy", rack_trays: 100_000, deck_trays: 100_000)
  soon = Clock.now() + 1h
  for i in 0..built.max_open_bookings {
    check(book(api, "busy", soon + 1s * i, 100) == 201, "a batch fits")
  }

  first = built.first_batch_on(api, "busy")
  recount(api, first, 95_001, status: 200)
  recount(api, first, 95_002, status: 409)
  recount(api, first, 1, status: 200)
  built.stop(server)
}
