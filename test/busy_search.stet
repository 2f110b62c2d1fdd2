// Times searches of 14 days on the built server, with 20 stations and 5,000 open batches.
import json
import tasks
import web
import ./built { book, check, send }

// Sends a search for one tray, which has to get this status within a second.
fn search(api: web.Client, from: Moment, bake_minutes: Int, status: Int) {
  find = json.object()
    .put("bake_minutes", bake_minutes)
    .put("from", "{from}")
    .put("until", "{from + 24h * 14}")
    .put("prefer", "latest")
  body = json.object().put("recipe", "rye").put("trays", 1).object("find", find).finish()
  built.time_search("a search that got {status}", () => {
    check(send(api, "POST", "/batches", body) == status, "a search gets {status}")
  })
}

fn main() {
  api = built.client()
  server = built.start()

  // For over 14 days, each station is full for 40 minutes and then free for one.
  soon = Clock.now().round_up(1m) + 1h
  _ = tasks.map_index(10, station => {
    built.set_up(api, "s{station}", rack_trays: 1, deck_trays: 1)
    for i in 0..500 {
      check(book(api, "s{station}", soon + 41m * i, 40) == 201, "a batch fits")
    }
  })

  search(api, soon + 1h, bake_minutes: 2, status: 409)
  search(api, soon + 1h, bake_minutes: 1, status: 201)
  built.stop(server)
}
