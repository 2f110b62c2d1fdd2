// Times searches for proofing dough on the built server, when its rack has all the open bookings
// that it may, and every other one starts in the time that a search adds.
import exec
import json
import web
import ./built { book, check, send }

// Books the latest bake of the next 14 days, which has to keep the rack until the dough is ready.
fn search(api: web.Client, id: Str, began: Moment, proof_minutes: Int) {
  find = json.object()
    .put("proof_minutes", proof_minutes)
    .put("bake_minutes", 1_440)
    .put("until", "{began + 24h * 14}")
    .put("prefer", "latest")
  body = json.object().object("find", find).finish()
  sent = Clock.monotonic()
  check(send(api, "PUT", "/batches/{id}/plan", body) == 200, "a plan is found")
  took = Clock.monotonic() - sent
  Console.print("a search for {proof_minutes} minutes on the rack took {took}")
  check(took < 1s, "a search is answered within a second")

  shown = json.parse(api.get("/batches/{id}").body)
  end = shown.at("plan").at("proof").at("end").text()
  check(end == "{began + 1m * proof_minutes}", "the rack is booked until the dough is ready")
}

fn main() {
  api = built.client()
  server = built.start()
  _ = send(api, "PUT", "/recipes/rye", `{"min_proof_minutes":0,"max_proof_minutes":525600}`)
  _ = send(api, "PUT", "/racks/busy", `{"capacity":2}`)
  _ = send(api, "PUT", "/decks/busy", `{"capacity":2}`)
  began = Clock.now().round_down(1s)
  for i in 0..5_000 {
    check(book(api, "busy", began + 1h + 2m * i, 1) == 201, "a batch fits")
  }

  first = json.parse(api.get("/racks/busy").body).at("bookings").item(0).at("batch").text()
  step = json.object().put("step", "start_proof").put("at", "{began}").finish()
  check(send(api, "POST", "/batches/{first}/steps", step) == 200, "the dough starts early")
  search(api, first, began, proof_minutes: 30)      // This brings the booking forward.
  search(api, first, began, proof_minutes: 11_000)  // This lengthens it.
  check(exec.stop(server, :term, 10s) is :exited(0), "the server stops cleanly")
}
