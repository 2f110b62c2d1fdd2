// Times searches for proofing dough on the built server, when its rack has all the open bookings
// that it may, and every other one starts in the time that a search adds.
import json
import web
import ./built { book, check, send }

// Books the latest bake of the next 14 days, which has to keep the rack until the dough is ready.
fn search(api: web.Client, id: Str, began: Moment, proof_minutes: Int) {
  find = json.object()
    .put("proof_minutes", proof_minutes)
    .put("bake_minutes", 1_440)
    .put("until", "{began + 24h * 14}")
    .put("prefer", "latest")
  body = json.object().object("find", find).finish()
  built.time_search("a search for {proof_minutes} minutes on the rack", () => {
    check(send(api, "PUT", "/batches/{id}/plan", body) == 200, "a plan is found")
  })

  shown = json.parse(api.get("/batches/{id}").body)
  end = shown.at("plan").at("proof").at("end").text()
  check(end == "{began + 1m * proof_minutes}", "the rack is booked until the dough is ready")
}

fn main() {
  api = built.client()
  server = built.start()
  built.set_up(api, "busy", rack_trays: 2, deck_trays: 2)
  began = Clock.now().round_down(1s)
  for i in 0..built.max_open_bookings {
    check(book(api, "busy", began + 1h + 2m * i, 1) == 201, "a batch fits")
  }

  first = built.first_batch_on(api, "busy")
  step = json.object().put("step", "start_proof").put("at", "{began}").finish()
  check(send(api, "POST", "/batches/{first}/steps", step) == 200, "the dough starts early")
  search(api, first, began, proof_minutes: 30)      // This brings the booking forward.
  search(api, first, began, proof_minutes: 11_000)  // This lengthens it.
  built.stop(server)
}
