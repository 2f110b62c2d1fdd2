// Times searches of 14 days on the built server, with 20 stations and 5,000 open batches.
import exec
import json
import tasks
import web
import ./built { book, check, send }

// Sends a search for one tray, which has to get this status within a second.
fn search(api: web.Client, from: Moment, bake_minutes: Int, status: Int) {
  find = json.object()
    .put("bake_minutes", bake_minutes)
    .put("from", "{from}")
    .put("until", "{from + 24h * 14}")
    .put("prefer", "latest")
  body = json.object().put("recipe", "rye").put("trays", 1).object("find", find).finish()
  began = Clock.monotonic()
  check(send(api, "POST", "/batches", body) == status, "a search gets {status}")
  took = Clock.monotonic() - began
  Console.print("a search that got {status} took {took}")
  check(took < 1s, "a search is answered within a second")
}

fn main() {
  api = built.client()
  server = built.start()
  _ = send(api, "PUT", "/recipes/rye", `{"min_proof_minutes":0,"max_proof_minutes":525600}`)

  // For over 14 days, each station is full for 40 minutes and then free for one.
  soon = Clock.now().round_up(1m) + 1h
  _ = tasks.map_index(10, station => {
    _ = send(api, "PUT", "/racks/s{station}", `{"capacity":1}`)
    _ = send(api, "PUT", "/decks/s{station}", `{"capacity":1}`)
    for i in 0..500 {
      check(book(api, "s{station}", soon + 41m * i, 40) == 201, "a batch fits")
    }
  })

  search(api, soon + 1h, bake_minutes: 2, status: 409)
  search(api, soon + 1h, bake_minutes: 1, status: 201)
  check(exec.stop(server, :term, 10s) is :exited(0), "the server stops cleanly")
}
