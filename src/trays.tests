// Scenes in which bakers change a batch's number of trays.
import json
import tasks
import server/scenarios { kill, move_clock, start }
import ./scene {
  anns_batch, at, book, call_off, capacity, in_kitchen, left_top, limits, outcome, person, plan,
  recount, replan, rule_on, shown, small_kitchen, snapshot, step, usual_plan, with_key,
}

with scenarios

// The trays of each booking on left, and then of each on top.
fn listed() -> List<List<Int>> {
  ["/racks/left", "/decks/top"].map(path => {
    json.parse(shown(path)).at("bookings").items().map(booking => booking.at("trays").int())
  })
}

// Each line of a batch's history, as in "ann booked" or "ann trays_changed 6 to 7".
fn history(id: Str) -> List<Text> {
  json.parse(shown("/batches/{id}/history")).at("items").items().map(line => {
    var told = "{line.at("by").text()} {line.at("event").text()}"
    if line.at("previous_trays").opt_int() is some(trays) { told.add(" {trays}") }
    if line.at("trays").opt_int() is some(trays) { told.add(" to {trays}") }
    told
  })
}

// Sends a number, which has to be accepted and leave all else that the batch shows as it was.
fn expect_recount(who: Str, id: Str, trays: Int, status: Str) {
  before = person("bo").get("/batches/{id}")
  reply = recount(person(who), id, trays)
  expect reply.status() == 200 and reply.text_at("status") == status
  expect reply.body
    == before.body.replace("\"trays\":{before.int_at("trays")},", "\"trays\":{trays},")
  expect reply.body == shown("/batches/{id}")
}

fn expect_refusal(who: Str, id: Str, trays: Int, expected: Str) {
  before = snapshot()
  expect outcome(recount(person(who), id, trays)) == expected
  expect snapshot() == before
}

test "a new number of trays shows on the batch, on its stations and in its history" {
  in_kitchen(small_kitchen, () => {
    id = anns_batch(6, usual_plan())
    expect_recount("ann", id, 7, "planned")
    expect listed() == [[7], [7]]
    expect history(id) == ["ann booked", "ann trays_changed 6 to 7"]
    expect at(0) <= person("bo").get("/batches/{id}/history").text_at("items.1.at") < at(1)
  })
}

test "the same number adds no line, a lead may send one too, and both outlast a restart" {
  in_kitchen(small_kitchen, () => {
    id = anns_batch(6, usual_plan())
    for (who, trays) in [("ann", 4), ("ann", 4), ("lea", 5)] {
      expect_recount(who, id, trays, "planned")
    }

    expect history(id) == ["ann booked", "ann trays_changed 6 to 4", "lea trays_changed 4 to 5"]
    before = shown("/batches/{id}/history")
    kill()
    start([])
    kept = person("ann").get("/batches/{id}")
    expect kept.int_at("trays") == 5 and kept.text_at("baker") == "ann"
    expect shown("/batches/{id}/history") == before
  })
}

test "another baker, a bad number and an unknown batch are refused" {
  in_kitchen(small_kitchen, () => {
    id = anns_batch(6, usual_plan())
    for trays in [5, 6] { expect_refusal("bo", id, trays, "403 not_yours") }
    for body in [
      `{"trays": 0}`,
      `{"trays": 100001}`,
      `{"trays": 6.5}`,
      `{"trays": "7"}`,
      `{"trays": null}`,
      `{}`,
      `{"trays": 7, "recipe": "rye"}`,
    ] {
      expect person("ann").put("/batches/{id}/trays", body).status() == 400
    }

    expect recount(person("ann"), "nothing", 7).status() == 404
    expect person("ann").get("/batches/{id}").int_at("trays") == 6
    expect history(id) == ["ann booked"]
  })
}

test "rising dough keeps its plan and its limit, though its recipe has changed" {
  in_kitchen(small_kitchen, () => {
    id = anns_batch(6, usual_plan())
    ann = person("ann")
    expect step(ann, id, "start_proof", -20).text_at("bake_by") == at(70)
    expect outcome(person("lea").put("/recipes/rye", limits(10, 15))) == "200"
    expect_recount("ann", id, 8, "proofing")
    expect step(ann, id, "end_proof").text_at("bake_by") == at(70)
    expect_recount("ann", id, 7, "proofed")
    expect listed() == [[], [7]]
  })
}

test "held dough keeps its trays until it's sent to be reworked, and its next plan uses the new" {
  in_kitchen(small_kitchen, () => {
    id = anns_batch(6, usual_plan())
    expect step(person("ann"), id, "start_proof", -100).text_at("status") == "held"
    for trays in [5, 6] {
      for who in ["ann", "lea"] { expect_refusal(who, id, trays, "409 overproofed") }
      expect_refusal("bo", id, trays, "403 not_yours")
    }

    expect outcome(rule_on(person("lea"), id, "rework")) == "200"
    expect_recount("ann", id, 5, "reworking")
    expect listed() == [[], []]
    expect outcome(replan(person("ann"), id, left_top((5, 65), (65, 105)))) == "200"
    expect listed() == [[5], [5]]
  })
}

test "it's too late once a batch is in the oven or over, even for the same number" {
  in_kitchen(small_kitchen, () => {
    id = anns_batch(6, usual_plan())
    ann = person("ann")
    _ = step(ann, id, "start_proof", -50)
    _ = step(ann, id, "end_proof")
    for (name, status) in [("start_bake", "baking"), ("end_bake", "baked")] {
      expect step(ann, id, name).text_at("status") == status
      for trays in [5, 6] { expect_refusal("ann", id, trays, "409 too_late") }
      expect_refusal("bo", id, 5, "403 not_yours")
    }

    later = left_top((120, 180), (180, 220))
    (canceled, discarded) = (book(ann, 2, later).text_at("id"), book(ann, 2, later).text_at("id"))
    expect call_off(ann, canceled).text_at("status") == "canceled"
    _ = step(ann, discarded, "start_proof", -100)
    expect rule_on(person("lea"), discarded, "discard").text_at("status") == "discarded"
    for over in [canceled, discarded] {
      for trays in [2, 3] { expect_refusal("ann", over, trays, "409 too_late") }
    }
  })
}

test "a search goes by the new number" {
  in_kitchen(small_kitchen, () => {
    id = anns_batch(6, usual_plan())
    expect outcome(person("lea").put("/decks/small", capacity(4))) == "200"
    find = json.object()
      .put("from", at(5))
      .put("until", at(240))
      .put("bake_minutes", 40)
      .put("preview", true)
    body = json.object().object("find", find).finish()
    expect replan(person("ann"), id, body).json_at("plan") == left_top((5, 35), (35, 75))
    expect_recount("ann", id, 4, "planned")
    expect replan(person("ann"), id, body).json_at("plan")
      == plan((5, 35), (35, 75), "left", "small")
  })
}

test "more trays have to fit on both stations, beside what others have booked" {
  in_kitchen(small_kitchen, () => {
    id = anns_batch(6, usual_plan())
    bo = person("bo")
    expect_refusal("ann", id, 13, "409 deck_full")
    expect outcome(book(bo, 4, left_top((60, 99), (99, 130)))) == "201"
    expect_refusal("ann", id, 9, "409 deck_full")
    expect_recount("ann", id, 8, "planned")

    expect outcome(book(bo, 12, left_top((59, 130), (130, 160)))) == "201"
    expect_refusal("lea", id, 9, "409 rack_full")
    expect listed() == [[8, 12, 4], [8, 4, 12]]
  })
}

test "bookings that began long ago take more trays, if all of their minutes have room" {
  in_kitchen(small_kitchen, () => {
    id = anns_batch(6, usual_plan())
    expect outcome(book(person("bo"), 12, left_top((0, 30), (30, 60)))) == "201"  // It stays open.
    move_clock(40m)
    expect_recount("ann", id, 8, "planned")
    expect_refusal("ann", id, 9, "409 rack_full")
    expect outcome(replan(person("ann"), id, left_top((40, 70), (70, 110)))) == "200"
    expect_recount("ann", id, 9, "planned")
  })
}

test "fewer trays need no room, and nor does a stage that has ended" {
  in_kitchen(small_kitchen, () => {
    id = anns_batch(6, usual_plan())
    ann = person("ann")
    _ = step(ann, id, "start_proof", 0)
    move_clock(70m)
    expect outcome(person("lea").put("/racks/left", capacity(0))) == "200"
    expect_refusal("ann", id, 7, "409 rack_full")
    for trays in [6, 1] { expect_recount("ann", id, trays, "proofing") }
    _ = step(ann, id, "end_proof")
    expect_recount("ann", id, 12, "proofed")
    expect_refusal("ann", id, 13, "409 deck_full")
  })
}

test "approved dough can change its trays, and reworked dough only needs room once it's planned" {
  in_kitchen(small_kitchen, () => {
    id = anns_batch(6, usual_plan())
    (ann, lea) = (person("ann"), person("lea"))
    _ = step(ann, id, "start_proof", -100)
    expect outcome(rule_on(lea, id, "bake")) == "200"
    expect_recount("ann", id, 7, "proofing")
    expect outcome(rule_on(lea, id, "rework")) == "200"
    for trays in [100_000, 13] { expect_recount("ann", id, trays, "reworking") }
    expect outcome(replan(ann, id, usual_plan())) == "409 deck_full"
  })
}

test "a retry doesn't undo a later number, even if its first try changed nothing" {
  in_kitchen(small_kitchen, () => {
    id = anns_batch(6, usual_plan())
    (ann, trays) = (with_key("ann", "one"), each(6, 7))
    first = recount(ann, id, trays)
    expect_recount("lea", id, 8, "planned")
    expect first.status() == 200 and recount(ann, id, trays).body == first.body
    expect listed() == [[8], [8]]
  })
}

test "when two batches grow as a third is booked and their deck shrinks, only one gets the room" {
  in_kitchen(small_kitchen, () => {
    id = anns_batch(6, usual_plan())
    (bo, lea, usual) = (person("bo"), person("lea"), usual_plan())
    other = book(bo, 3, usual).text_at("id")
    outcomes = simulate(only: [], () => tasks.map_index(4, i => outcome(match i {
      0 => recount(person("ann"), id, 8)
      1 => recount(bo, other, 5)
      2 => book(lea, 2, usual)
      else => lea.put("/decks/top", capacity(10))
    })))

    expect outcomes.count(each => each.starts_with("409")) == 3
    winner = outcomes.find_where(each => each.starts_with("20")) else panic("nobody got the room")
    by_winner: List<List<Int>> = [[3, 8], [5, 6], [2, 3, 6], [3, 6]]
    for trays in listed() { expect trays.sorted() == by_winner[winner] }
  })
}

test "when a baker and a lead send numbers at once, each line follows from the one before" {
  in_kitchen(small_kitchen, () => {
    id = anns_batch(6, usual_plan())
    senders = [("ann", 7), ("lea", 8)]
    outcomes = simulate(only: [], () => tasks.map_index(2, i => {
      outcome(recount(person(senders[i].0), id, senders[i].1))
    }))

    expect outcomes == ["200", "200"]
    expect history(id)[1..]
      == if listed() == [[8], [8]] {
        ["ann trays_changed 6 to 7", "lea trays_changed 7 to 8"]
      } else {
        ["lea trays_changed 6 to 8", "ann trays_changed 8 to 7"]
      }
  })
}

test "whatever fails, a new number is saved along with its line of history, or not at all" {
  set_time_limit(5m)
  in_kitchen(small_kitchen, () => {
    id = anns_batch(6, usual_plan())
    reply = simulate(() => recount(person("ann"), id, 7))
    if listed() == [[7], [7]] {
      expect history(id) == ["ann booked", "ann trays_changed 6 to 7"]
    } else {
      expect listed() == [[6], [6]] and history(id) == ["ann booked"]
      expect reply.end is not :status(200)
    }
  })
}
