// Helpers for the scripts, which are given PROGRAM, PORT and URL, and an empty folder.
import exec
import json
import settings
import web

const token = "a-token-for-this-script-only"

pub fn client() -> web.Client {
  url = settings.url("URL") else panic("URL isn't set")
  web.Client { site: web.site(url), auth: web.bearer_from_secret(token, url) }
}

// Starts the server, and waits until it says that it's ready.
pub fn start() -> exec.Child {
  program = settings.program("PROGRAM") else panic("PROGRAM isn't set")
  options = exec.Start {
    output: :pipe,
    settings: [exec.EnvVar { name: "LEAD_TOKENS", value: "lea:a-token-for-this-script-only" }],
    overrides: exec.any_environment(),
  }

  :started(server) = exec.start(program, options) else panic("the server didn't start")
  if Exec.stream(server, :output)?.next() is none { panic("the server didn't start") }
  server
}

pub fn check(holds: Bool, what: Str) {
  if not holds {
    Log.line("expected that {what}")
    panic("a check failed")
  }
}

// Returns the status of the reply.
pub fn send(api: web.Client, method: Str, path: Url, body: Str) -> Int {
  sent = api.send(path, web.Request { method, body: :bytes("application/json", body) })
  sent.status() else panic("the server didn't reply")
}

fn time_on(kind: Str, station: Str, from: Moment, minutes: Int) -> json.Writer {
  json.object().put(kind, station).put("start", "{from}").put("end", "{from + 1m * minutes}")
}

// Books one tray for this many minutes on a rack, and then as many on the deck of the same name.
pub fn book(api: web.Client, station: Str, from: Moment, minutes: Int) -> Int {
  plan = json
    .object()
    .object("proof", time_on("rack", station, from, minutes))
    .object("bake", time_on("deck", station, from + 1m * minutes, minutes))
  body = json.object().put("recipe", "rye").put("trays", 1).object("plan", plan).finish()
  send(api, "POST", "/batches", body)
}
