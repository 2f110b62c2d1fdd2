// Runs the built server with real sockets and files: a race for one deck, a station with as many
// open bookings as it may have, and a kill.
import exec
import json
import tasks
import web
import ./built { book, check, max_open_bookings, send }

fn count_bookings(api: web.Client, path: Url) -> Int {
  json.parse(api.get(path).body).at("bookings").items().count()
}

fn main() {
  api = built.client()
  var server = built.start()
  for station in ["small", "busy"] {
    built.set_up(api, station, rack_trays: 100_000, deck_trays: 10)
  }

  soon = Clock.now() + 1h
  raced = tasks.map_index(50, _ => book(api, "small", soon, 30))
  check(raced.count(status => status == 201) == 10, "10 of 50 bakers get the deck")
  check(raced.count(status => status == 409) == 40, "the other 40 are refused")

  // The last batch spans all of the others on the rack, which makes for the longest search.
  for i in 1..max_open_bookings {
    check(book(api, "busy", soon + 1m * i, 1) == 201, "a station takes its quota of bookings")
  }

  _ = built.timed("the two slowest changes", () => {
    check(book(api, "busy", soon, max_open_bookings) == 201, "the longest search ends")
    check(send(api, "PUT", "/decks/busy", `{"capacity":2}`) == 200, "a busy deck can shrink")
  })

  check(book(api, "busy", soon, 1) == 409, "a booking over the quota is refused")

  _ = exec.stop(server, :kill, 0s)
  server = built.start()
  check(count_bookings(api, "/racks/small") == 10, "the losers of the race have no rack")
  check(count_bookings(api, "/decks/busy") == max_open_bookings, "bookings outlast a kill")
  built.stop(server)
}
