// Helpers for the scripts, which are given PROGRAM, PORT and URL, and an empty folder.
import exec
import json
import settings
import web

const token: Literal = "a-token-for-this-script-only"
pub const max_open_bookings = 5_000

pub fn client() -> web.Client {
  url = settings.url("URL") else panic("URL isn't set")
  web.Client { site: web.site(url), auth: web.bearer_from_secret(token, url) }
}

// Starts the server, and waits until it says that it's ready.
pub fn start() -> exec.Child {
  program = settings.program("PROGRAM") else panic("PROGRAM isn't set")
  options = exec.Start {
    output: :pipe,
    settings: [exec.EnvVar { name: "LEAD_TOKENS", value: "lea:{token}" }],
    overrides: exec.any_environment(),
  }

  :started(server) = exec.start(program, options) else panic("the server didn't start")
  if Exec.stream(server, :output)?.next() is none { panic("the server didn't start") }
  server
}

pub fn stop(take server: exec.Child) {
  check(exec.stop(server, :term, 10s) is :exited(0), "the server stops cleanly")
}

pub fn check(holds: Bool, what: Str) {
  if not holds {
    Log.line("expected that {what}")
    panic("a check failed")
  }
}

// Prints how long some work takes, and returns that.
pub fn timed(what: Str, work: fn()) -> Duration {
  began = Clock.monotonic()
  work()
  took = Clock.monotonic() - began
  Console.print("{what} took {took}")
  took
}

pub fn time_search(what: Str, search: fn()) {
  check(timed(what, search) < 1s, "a search is answered within a second")
}

// Returns the status of the reply.
pub fn send(api: web.Client, method: Str, path: Url, body: Str) -> Int {
  sent = api.send(path, web.Request { method, body: :bytes("application/json", body) })
  sent.status() else panic("the server didn't reply")
}

// Sets up what `book` needs: a rack and a deck of this name, and a rye that any plan suits.
pub fn set_up(api: web.Client, station: Str, rack_trays: Int, deck_trays: Int) {
  _ = send(api, "PUT", "/recipes/rye", `{"min_proof_minutes":0,"max_proof_minutes":525600}`)
  _ = send(api, "PUT", "/racks/{station}", json.object().put("capacity", rack_trays).finish())
  _ = send(api, "PUT", "/decks/{station}", json.object().put("capacity", deck_trays).finish())
}

fn time_on(kind: Str, station: Str, from: Moment, minutes: Int) -> json.Writer {
  json.object().put(kind, station).put("start", "{from}").put("end", "{from + 1m * minutes}")
}

// Books one tray for this many minutes on a rack, and then as many on the deck of the same name.
pub fn book(api: web.Client, station: Str, from: Moment, minutes: Int) -> Int {
  plan = json
    .object()
    .object("proof", time_on("rack", station, from, minutes))
    .object("bake", time_on("deck", station, from + 1m * minutes, minutes))
  body = json.object().put("recipe", "rye").put("trays", 1).object("plan", plan).finish()
  send(api, "POST", "/batches", body)
}

// The id of the batch whose booking on this rack starts first.
pub fn first_batch_on(api: web.Client, rack: Str) -> Text {
  json.parse(api.get("/racks/{rack}").body).at("bookings").item(0).at("batch").text()
}
