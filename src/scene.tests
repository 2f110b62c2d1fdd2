// Helpers for the tests that run the real server on a simulated network, disk and clock.
import json
import server/scenarios { Reply, TestClient, as_user }

// Lea and Max are leads, and Ann and Bo are bakers.
pub const tokens: List<Text> = [
  "LEAD_TOKENS=lea:token-of-lea-0123456789,max:token-of-max-0123456789",
  "BAKER_TOKENS=ann:token-of-ann-0123456789,bo:token-of-bo-0123456789",
]

pub fn person(name: Str) -> TestClient {
  as_user(name).with_header("authorization", "Bearer token-of-{name}-0123456789")
}

pub fn limits(min_minutes: Int, max_minutes: Int) -> Text {
  "\{\"min_proof_minutes\":{min_minutes},\"max_proof_minutes\":{max_minutes}}"
}

pub fn capacity(trays: Int) -> Text { json.object().put("capacity", trays).finish() }

// Racks r1 and r2 hold 10 trays, decks d1 and d2 hold 6, and rye proofs for 30 to 90 minutes.
pub fn set_up_kitchen() {
  lea = person("lea")
  expect lea.put("/recipes/rye", limits(30, 90)).status() == 200
  for number in [1, 2] {
    expect lea.put("/racks/r{number}", capacity(10)).status() == 200
    expect lea.put("/decks/d{number}", capacity(6)).status() == 200
  }
}

// The time that's this many minutes after 09:00, which is just before a scene begins.
pub fn at(minutes: Int) -> Text { "{Moment.from_seconds(1_803_891_600) + 1m * minutes}" }

pub fn plan(on_rack: (Int, Int), on_deck: (Int, Int), rack: Str = "r1", deck: Str = "d1") -> Text {
  rack_time = json.object().put("rack", rack).put("start", at(on_rack.0)).put("end", at(on_rack.1))
  deck_time = json.object().put("deck", deck).put("start", at(on_deck.0)).put("end", at(on_deck.1))
  json.object().object("proof", rack_time).object("bake", deck_time).finish()
}

pub fn book(baker: TestClient, trays: Int, plan_json: Str, recipe: Str = "rye") -> Reply {
  baker.post("/batches", "\{\"recipe\":\"{recipe}\",\"trays\":{trays},\"plan\":{plan_json}}")
}

// A reply's status, followed by its code if it's a refusal.
pub fn outcome(reply: Reply) -> Text {
  if reply.status() < 400 {
    "{reply.status()}"
  } else {
    "{reply.status()} {reply.text_at("error")}"
  }
}

// Records a step, as taken now or else at this many minutes after 09:00.
pub fn step(baker: TestClient, id: Str, name: Str, minutes: Int? = none) -> Reply {
  var body = json.object().put("step", name)
  if minutes is some(given) { body = body.put("at", at(given)) }
  baker.post("/batches/{id}/steps", body.finish())
}

pub fn replan(baker: TestClient, id: Str, plan_json: Str) -> Reply {
  baker.put("/batches/{id}/plan", plan_json)
}

pub fn recount(baker: TestClient, id: Str, trays: Int) -> Reply {
  baker.put("/batches/{id}/trays", json.object().put("trays", trays).finish())
}

pub fn call_off(baker: TestClient, id: Str) -> Reply { baker.post("/batches/{id}/cancel", "") }

pub fn rule_on(lead: TestClient, id: Str, verdict: Str, note: Str = "") -> Reply {
  body = json.object().put("verdict", verdict).put("note", note).finish()
  lead.post("/batches/{id}/decisions", body)
}
