// Runs the built server with real sockets and files: a race for one deck, a station with as many
// open bookings as it may have, and a kill. It's given PROGRAM, PORT and URL, and an empty folder.
import exec
import json
import settings
import tasks
import web

const token = "a-token-for-this-script-only"
const max_open_bookings = 5_000

// Starts the server, and waits until it says that it's ready.
fn start() -> exec.Child {
  program = settings.program("PROGRAM") else panic("PROGRAM isn't set")
  options = exec.Start {
    output: :pipe,
    settings: [exec.EnvVar { name: "LEAD_TOKENS", value: "lea:a-token-for-this-script-only" }],
    overrides: exec.any_environment(),
  }

  :started(server) = exec.start(program, options) else panic("the server didn't start")
  if Exec.stream(server, :output)?.next() is none { panic("the server didn't start") }
  server
}

fn check(holds: Bool, what: Str) {
  if not holds {
    Log.line("expected that {what}")
    panic("a check failed")
  }
}

// Returns the status of the reply.
fn send(api: web.Client, method: Str, path: Url, body: Str) -> Int {
  sent = api.send(path, web.Request { method, body: :bytes("application/json", body) })
  sent.status() else panic("the server didn't reply")
}

fn time_on(kind: Str, station: Str, from: Moment, minutes: Int) -> json.Writer {
  json.object().put(kind, station).put("start", "{from}").put("end", "{from + 1m * minutes}")
}

// Books one tray for this many minutes on a rack, and then as many on the deck of the same name.
fn book(api: web.Client, station: Str, from: Moment, minutes: Int) -> Int {
  plan = json
    .object()
    .object("proof", time_on("rack", station, from, minutes))
    .object("bake", time_on("deck", station, from + 1m * minutes, minutes))
  body = json.object().put("recipe", "rye").put("trays", 1).object("plan", plan).finish()
  send(api, "POST", "/batches", body)
}

fn count_bookings(api: web.Client, path: Url) -> Int {
  json.parse(api.get(path).body).at("bookings").items().count()
}

fn main() {
  url = settings.url("URL") else panic("URL isn't set")
  api = web.Client { site: web.site(url), auth: web.bearer_from_secret(token, url) }
  var server = start()
  _ = send(api, "PUT", "/recipes/rye", `{"min_proof_minutes":0,"max_proof_minutes":525600}`)
  for station in ["small", "busy"] {
    _ = send(api, "PUT", "/racks/{station}", `{"capacity":100000}`)
    _ = send(api, "PUT", "/decks/{station}", `{"capacity":10}`)
  }

  soon = Clock.now() + 1h
  raced = tasks.map_index(50, _ => book(api, "small", soon, 30))
  check(raced.count(status => status == 201) == 10, "10 of 50 bakers get the deck")
  check(raced.count(status => status == 409) == 40, "the other 40 are refused")

  // The last batch spans all of the others on the rack, which makes for the longest search.
  for i in 1..max_open_bookings {
    check(book(api, "busy", soon + 1m * i, 1) == 201, "a station takes its quota of bookings")
  }

  began = Clock.monotonic()
  check(book(api, "busy", soon, max_open_bookings) == 201, "the longest search ends")
  check(send(api, "PUT", "/decks/busy", `{"capacity":2}`) == 200, "a busy deck can shrink")
  Console.print("the two slowest changes took {Clock.monotonic() - began}")
  check(book(api, "busy", soon, 1) == 409, "a booking over the quota is refused")

  _ = exec.stop(server, :kill, 0s)
  server = start()
  check(count_bookings(api, "/racks/small") == 10, "the losers of the race have no rack")
  check(count_bookings(api, "/decks/busy") == max_open_bookings, "bookings outlast a kill")
  check(exec.stop(server, :term, 10s) is :exited(0), "the server stops cleanly")
}
