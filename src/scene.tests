// Helpers for the tests that run the real server on a simulated network, disk and clock.
import json
import server/scenarios { Reply, TestClient, as_user, move_clock }
import ./main

// Lea and Max are leads, and Ann and Bo are bakers.
const tokens: List<Text> = [
  "LEAD_TOKENS=lea:token-of-lea-0123456789,max:token-of-max-0123456789",
  "BAKER_TOKENS=ann:token-of-ann-0123456789,bo:token-of-bo-0123456789",
]

pub fn person(name: Str) -> TestClient {
  as_user(name).with_header("authorization", "Bearer token-of-{name}-0123456789")
}

// Someone who sends this idempotency key with every request.
pub fn with_key(name: Str, key: Str) -> TestClient {
  person(name).with_header("idempotency-key", key)
}

pub fn limits(min_minutes: Int, max_minutes: Int) -> Text {
  "\{\"min_proof_minutes\":{min_minutes},\"max_proof_minutes\":{max_minutes}}"
}

pub fn capacity(trays: Int) -> Text { json.object().put("capacity", trays).finish() }

// Each station's path and capacity. The one recipe is rye, which proofs for at most 90 minutes.
pub data Kitchen { stations: List<(Text, Int)>, min_proof: Int = 30 }

pub const small_kitchen = Kitchen { stations: [("/racks/left", 20), ("/decks/top", 12)] }

pub const twin_kitchen = Kitchen {
  stations: [("/racks/r1", 10), ("/decks/d1", 6), ("/racks/r2", 10), ("/decks/d2", 6)],
}

pub fn Kitchen.set_up(self) {
  lea = person("lea")
  expect lea.put("/recipes/rye", limits(@min_proof, 90)).status() == 200
  for (path, trays) in @stations { expect lea.put(path, capacity(trays)).status() == 200 }
}

// Runs a scene on a server that has no data yet.
pub fn with_server(scenario: fn()) { scenarios.run(main.main, settings: tokens, scenario) }

pub fn in_kitchen(kitchen: Kitchen, scenario: fn()) {
  with_server(() => {
    kitchen.set_up()
    scenario()
  })
}

// The time that's this many minutes after 09:00, which is just before a scene begins.
pub fn at(minutes: Int) -> Text { "{Moment.from_seconds(1_803_891_600) + 1m * minutes}" }

pub fn plan(on_rack: (Int, Int), on_deck: (Int, Int), rack: Str = "r1", deck: Str = "d1") -> Text {
  rack_time = json.object().put("rack", rack).put("start", at(on_rack.0)).put("end", at(on_rack.1))
  deck_time = json.object().put("deck", deck).put("start", at(on_deck.0)).put("end", at(on_deck.1))
  json.object().object("proof", rack_time).object("bake", deck_time).finish()
}

// A plan on the small kitchen's stations.
pub fn left_top(on_rack: (Int, Int), on_deck: (Int, Int)) -> Text {
  plan(on_rack, on_deck, "left", "top")
}

pub fn usual_plan() -> Text { left_top((0, 60), (60, 100)) }

pub fn book(baker: TestClient, trays: Int, plan_json: Str, recipe: Str = "rye") -> Reply {
  baker.post("/batches", "\{\"recipe\":\"{recipe}\",\"trays\":{trays},\"plan\":{plan_json}}")
}

// A reply's status, followed by its code if it's a refusal.
pub fn outcome(reply: Reply) -> Text {
  if reply.status() < 400 {
    "{reply.status()}"
  } else {
    "{reply.status()} {reply.text_at("error")}"
  }
}

// Records a step, as taken now or else at this many minutes after 09:00.
pub fn step(baker: TestClient, id: Str, name: Str, minutes: Int? = none) -> Reply {
  var body = json.object().put("step", name)
  if minutes is some(given) { body = body.put("at", at(given)) }
  baker.post("/batches/{id}/steps", body.finish())
}

pub fn replan(baker: TestClient, id: Str, plan_json: Str) -> Reply {
  baker.put("/batches/{id}/plan", plan_json)
}

pub fn recount(baker: TestClient, id: Str, trays: Int) -> Reply {
  baker.put("/batches/{id}/trays", json.object().put("trays", trays).finish())
}

pub fn call_off(baker: TestClient, id: Str) -> Reply { baker.post("/batches/{id}/cancel", "") }

pub fn rule_on(lead: TestClient, id: Str, verdict: Str, note: Str = "") -> Reply {
  body = json.object().put("verdict", verdict).put("note", note).finish()
  lead.post("/batches/{id}/decisions", body)
}

// Ann books a batch, and records its first steps at these minutes. Returns its id.
pub fn anns_batch(trays: Int, plan_json: Str, steps_at: [Int] = []) -> Text {
  id = book(person("ann"), trays, plan_json).text_at("id")
  for index, minute in steps_at {
    name = ["start_proof", "end_proof", "start_bake", "end_bake"][index]
    expect outcome(step(person("ann"), id, name, minute)) == "200"
  }

  id
}

// In the twin kitchen, Ann starts to proof 4 trays at 09:00, so they have to go in by 10:30.
pub fn start_rye() -> Text {
  id = anns_batch(4, plan((0, 60), (60, 90)))
  expect step(person("ann"), id, "start_proof", 0).text_at("bake_by") == at(90)
  id
}

// Ann's rye left its rack at 10:00, and it's now 10:40.
pub fn held_rye() -> Text {
  id = start_rye()
  move_clock(100m)
  expect step(person("ann"), id, "end_proof", 60).text_at("status") == "held"
  id
}

pub fn count_batches() -> Int { person("bo").get("/batches").int_at("items.size") }

// The body of a page that has to be there.
pub fn shown(path: Str) -> Text {
  reply = person("bo").get(path)
  expect reply.status() == 200
  copy reply.body
}

// One field of each item in a list.
fn column(path: Str, field: Str) -> List<Text> {
  json.parse(shown(path)).at("items").items().map(item => copy item.at(field).text())
}

// All that anyone can read about the kitchen, for comparing with what they could read earlier.
pub fn snapshot() -> List<Text> {
  var paths: List<Text> = ["/recipes", "/racks", "/decks", "/batches", "/batches/held"]
  for list in ["/racks", "/decks"] { paths += column(list, "name").map(name => "{list}/{name}") }
  for id in column("/batches", "id") { paths += ["/batches/{id}", "/batches/{id}/history"] }
  paths.map(path => shown(path))
}
