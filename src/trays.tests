// Scenes in which bakers change a batch's number of trays.
import json
import server/scenarios { kill, start }
import ./main
import ./scene {
  at, book, call_off, capacity, limits, outcome, person, plan, recount, replan, rule_on, step,
}

with scenarios

fn left_top(on_rack: (Int, Int), on_deck: (Int, Int)) -> Text {
  plan(on_rack, on_deck, "left", "top")
}

// The rack left holds 20 trays and the deck top holds 12. The scene gets the id of Ann's 6 trays.
fn with_batch(scenario: fn(Str)) {
  scenarios.run(main.main, settings: scene.tokens, () => {
    lea = person("lea")
    expect lea.put("/recipes/rye", limits(30, 90)).status() == 200
    expect lea.put("/racks/left", capacity(20)).status() == 200
    expect lea.put("/decks/top", capacity(12)).status() == 200
    scenario(book(person("ann"), 6, left_top((0, 60), (60, 100))).text_at("id"))
  })
}

fn shown(path: Str) -> Text { copy person("bo").get(path).body }

// The trays of each booking on left, and then of each on top.
fn listed() -> List<List<Int>> {
  ["/racks/left", "/decks/top"].map(path => {
    json.parse(shown(path)).at("bookings").items().map(booking => booking.at("trays").int())
  })
}

// Each line of a batch's history, as in "ann booked" or "ann trays_changed 6 to 7".
fn history(id: Str) -> List<Text> {
  json.parse(shown("/batches/{id}/history")).at("items").items().map(line => {
    var told = "{line.at("by").text()} {line.at("event").text()}"
    if line.at("previous_trays").opt_int() is some(trays) { told.add(" {trays}") }
    if line.at("trays").opt_int() is some(trays) { told.add(" to {trays}") }
    told
  })
}

// Sends a number, which has to be accepted and leave all else that the batch shows as it was.
fn expect_recount(who: Str, id: Str, trays: Int, status: Str) {
  before = person("bo").get("/batches/{id}")
  reply = recount(person(who), id, trays)
  expect reply.status() == 200 and reply.text_at("status") == status
  expect reply.body
    == before.body.replace("\"trays\":{before.int_at("trays")},", "\"trays\":{trays},")
  expect reply.body == shown("/batches/{id}")
}

fn expect_refusal(who: Str, id: Str, trays: Int, expected: Str) {
  paths = ["/batches", "/batches/{id}/history", "/racks/left", "/decks/top"]
  before = paths.map(path => shown(path))
  expect outcome(recount(person(who), id, trays)) == expected
  expect paths.map(path => shown(path)) == before
}

test "a new number of trays shows on the batch, on its stations and in its history" {
  with_batch(id => {
    expect_recount("ann", id, 7, "planned")
    expect listed() == [[7], [7]]
    expect history(id) == ["ann booked", "ann trays_changed 6 to 7"]
    expect at(0) <= person("bo").get("/batches/{id}/history").text_at("items.1.at") < at(1)
  })
}

test "the same number adds no line, a lead may send one too, and both outlast a restart" {
  with_batch(id => {
    for (who, trays) in [("ann", 4), ("ann", 4), ("lea", 5)] {
      expect_recount(who, id, trays, "planned")
    }

    expect history(id) == ["ann booked", "ann trays_changed 6 to 4", "lea trays_changed 4 to 5"]
    before = shown("/batches/{id}/history")
    kill()
    start([])
    kept = person("ann").get("/batches/{id}")
    expect kept.int_at("trays") == 5 and kept.text_at("baker") == "ann"
    expect shown("/batches/{id}/history") == before
  })
}

test "another baker, a bad number and an unknown batch are refused" {
  with_batch(id => {
    for trays in [5, 6] { expect_refusal("bo", id, trays, "403 not_yours") }
    for body in [
      `{"trays": 0}`,
      `{"trays": 100001}`,
      `{"trays": 6.5}`,
      `{"trays": "7"}`,
      `{"trays": null}`,
      `{}`,
      `{"trays": 7, "recipe": "rye"}`,
    ] {
      expect person("ann").put("/batches/{id}/trays", body).status() == 400
    }

    expect recount(person("ann"), "nothing", 7).status() == 404
    expect person("ann").get("/batches/{id}").int_at("trays") == 6
    expect history(id) == ["ann booked"]
  })
}

test "rising dough keeps its plan and its limit, though its recipe has changed" {
  with_batch(id => {
    ann = person("ann")
    expect step(ann, id, "start_proof", -20).text_at("bake_by") == at(70)
    expect outcome(person("lea").put("/recipes/rye", limits(10, 15))) == "200"
    expect_recount("ann", id, 8, "proofing")
    expect step(ann, id, "end_proof").text_at("bake_by") == at(70)
    expect_recount("ann", id, 7, "proofed")
    expect listed() == [[], [7]]
  })
}

test "held dough keeps its trays until it's sent to be reworked, and its next plan uses the new" {
  with_batch(id => {
    expect step(person("ann"), id, "start_proof", -100).text_at("status") == "held"
    for trays in [5, 6] {
      for who in ["ann", "lea"] { expect_refusal(who, id, trays, "409 overproofed") }
      expect_refusal("bo", id, trays, "403 not_yours")
    }

    expect outcome(rule_on(person("lea"), id, "rework")) == "200"
    expect_recount("ann", id, 5, "reworking")
    expect listed() == [[], []]
    expect outcome(replan(person("ann"), id, left_top((5, 65), (65, 105)))) == "200"
    expect listed() == [[5], [5]]
  })
}

test "it's too late once a batch is in the oven or over, even for the same number" {
  with_batch(id => {
    ann = person("ann")
    _ = step(ann, id, "start_proof", -50)
    _ = step(ann, id, "end_proof")
    for (name, status) in [("start_bake", "baking"), ("end_bake", "baked")] {
      expect step(ann, id, name).text_at("status") == status
      for trays in [5, 6] { expect_refusal("ann", id, trays, "409 too_late") }
      expect_refusal("bo", id, 5, "403 not_yours")
    }

    later = left_top((120, 180), (180, 220))
    (canceled, discarded) = (book(ann, 2, later).text_at("id"), book(ann, 2, later).text_at("id"))
    expect call_off(ann, canceled).text_at("status") == "canceled"
    _ = step(ann, discarded, "start_proof", -100)
    expect rule_on(person("lea"), discarded, "discard").text_at("status") == "discarded"
    for over in [canceled, discarded] {
      for trays in [2, 3] { expect_refusal("ann", over, trays, "409 too_late") }
    }
  })
}

test "a search goes by the new number" {
  with_batch(id => {
    expect outcome(person("lea").put("/decks/small", capacity(4))) == "200"
    find = json.object()
      .put("from", at(5))
      .put("until", at(240))
      .put("bake_minutes", 40)
      .put("preview", true)
    body = json.object().object("find", find).finish()
    expect replan(person("ann"), id, body).json_at("plan") == left_top((5, 35), (35, 75))
    expect_recount("ann", id, 4, "planned")
    expect replan(person("ann"), id, body).json_at("plan")
      == plan((5, 35), (35, 75), "left", "small")
  })
}

test "more trays have to fit on both stations, beside what others have booked" {
  with_batch(id => {
    bo = person("bo")
    expect_refusal("ann", id, 13, "409 deck_full")
    expect outcome(book(bo, 4, left_top((60, 99), (99, 130)))) == "201"
    expect_refusal("ann", id, 9, "409 deck_full")
    expect_recount("ann", id, 8, "planned")

    expect outcome(book(bo, 12, left_top((59, 130), (130, 160)))) == "201"
    expect_refusal("lea", id, 9, "409 rack_full")
    expect listed() == [[8, 12, 4], [8, 4, 12]]
  })
}
