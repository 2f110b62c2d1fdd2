// Scenes about dough that overproofs, and what a lead decides to do with it.
import tasks
import server/scenarios { move_clock }
import ./scene {
  anns_batch, at, call_off, held_rye, in_kitchen, limits, outcome, person, plan, replan, rule_on,
  small_kitchen, start_rye, step, twin_kitchen, usual_plan,
}

with scenarios

test "dough that overproofs on the bench is held, whatever time is given or recipe is changed" {
  in_kitchen(twin_kitchen, () => {
    (ann, lea, id) = (person("ann"), person("lea"), start_rye())
    move_clock(89m)
    expect step(ann, id, "end_proof", 60).text_at("status") == "proofed"
    expect lea.get("/batches/held").int_at("items.size") == 0

    move_clock(2m)
    expect outcome(lea.put("/recipes/rye", limits(30, 600))) == "200"
    expect outcome(step(ann, id, "start_bake")) == "409 overproofed"
    expect outcome(step(ann, id, "start_bake", 61)) == "409 overproofed"
    expect outcome(step(lea, id, "start_bake")) == "409 overproofed"
    held = lea.get("/batches/held")
    expect held.text_at("items.0.id") == id and held.text_at("items.0.status") == "held"
    expect held.json_at("items.0.overproofed") == "true"
  })
}

test "a lead lets overproofed dough be baked, and the decision is kept with their name" {
  in_kitchen(twin_kitchen, () => {
    (ann, lea, id) = (person("ann"), person("lea"), held_rye())
    expect rule_on(ann, id, "bake").status() == 403
    expect rule_on(lea, id, "bake", "still has spring").text_at("status") == "proofed"
    expect outcome(rule_on(person("max"), id, "bake")) == "409 already_approved"
    expect lea.get("/batches/held").int_at("items.size") == 0

    expect outcome(step(ann, id, "start_bake", 95)) == "409 too_early"
    baking = step(ann, id, "start_bake")
    expect baking.json_at("overproofed") == "true" and baking.text_at("decision.lead") == "lea"
    expect outcome(rule_on(lea, id, "discard")) == "409 not_held"
    history = ann.get("/batches/{id}/history")
    expect history.text_at("items.3.by") == "lea" and history.text_at("items.3.verdict") == "bake"
    expect history.text_at("items.3.note") == "still has spring"
  })
}

test "a bake that began in time but is recorded late gets its true time, once a lead agrees" {
  in_kitchen(twin_kitchen, () => {
    id = held_rye()
    _ = rule_on(person("lea"), id, "bake")
    expect step(person("ann"), id, "start_bake", 65).json_at("overproofed") == "false"
  })
}

test "dough can't be approved before it has overproofed" {
  in_kitchen(twin_kitchen, () => {
    expect outcome(rule_on(person("lea"), start_rye(), "bake")) == "409 not_held"
  })
}

test "reworked dough needs a new plan, and an earlier approval doesn't cover its second rise" {
  in_kitchen(twin_kitchen, () => {
    (ann, id) = (person("ann"), held_rye())
    _ = rule_on(person("lea"), id, "bake")
    expect rule_on(person("max"), id, "rework").text_at("status") == "reworking"
    expect ann.get("/decks/d1").int_at("bookings.size") == 0
    expect outcome(step(ann, id, "start_proof")) == "409 wrong_step"
    expect outcome(replan(ann, id, plan((0, 60), (60, 90)))) == "400 in_the_past"
    expect replan(ann, id, plan((100, 160), (160, 190))).text_at("status") == "planned"
    expect outcome(step(ann, id, "start_proof", 99)) == "409 too_early"
    expect step(ann, id, "start_proof").json_at("overproofed") == "false"

    move_clock(91m)
    _ = step(ann, id, "end_proof")
    expect outcome(step(ann, id, "start_bake")) == "409 overproofed"
    history = ann.get("/batches/{id}/history")
    expect history.text_at("items.3.by") == "lea" and history.text_at("items.4.by") == "max"
  })
}

test "a baker can cancel dough that a lead sent to be reworked, and the decision is kept" {
  in_kitchen(twin_kitchen, () => {
    id = held_rye()
    expect rule_on(person("lea"), id, "rework").json_at("overproofed") == "true"
    canceled = call_off(person("ann"), id)
    expect canceled.text_at("status") == "canceled" and canceled.text_at("decision.lead") == "lea"
  })
}

test "when one lead discards dough as another approves it, it's either baked or thrown out" {
  in_kitchen(twin_kitchen, () => {
    id = held_rye()
    statuses = simulate(only: [], () => tasks.map_index(3, i => match i {
      0 => rule_on(person("lea"), id, "bake").status()
      1 => step(person("ann"), id, "start_bake").status()
      else => rule_on(person("max"), id, "discard").status()
    }))

    ended = person("ann").get("/batches/{id}")
    if statuses[1] == 200 {
      expect statuses == [200, 200, 409] and ended.text_at("decision.lead") == "lea"
      expect ended.text_at("status") == "baking"
    } else {
      expect statuses[1..] == [409, 200] and ended.text_at("decision.lead") == "max"
      expect ended.text_at("status") == "discarded"
      expect person("ann").get("/decks/d1").int_at("bookings.size") == 0
    }
  })
}

test "held batches are listed in pages, with the one that's been held the longest first" {
  in_kitchen(small_kitchen, () => {
    ids = [-100, -120, -110].map(began => anns_batch(2, usual_plan(), steps_at: [began]))
    first = person("lea").get("/batches/held?limit=2")
    expect first.int_at("items.size") == 2
    expect first.text_at("items.0.id") == ids[1] and first.text_at("items.0.bake_by") == at(-30)
    expect first.text_at("items.1.id") == ids[2] and first.text_at("items.1.bake_by") == at(-20)

    last = person("lea").get("/batches/held?limit=2&from={first.text_at("next")}")
    expect last.int_at("items.size") == 1 and last.json_at("next") == "null"
    expect last.text_at("items.0.id") == ids[0] and last.text_at("items.0.bake_by") == at(-10)
  })
}

test "a note's limit is in bytes, and one that's just within it is kept whole" {
  in_kitchen(small_kitchen, () => {
    (lea, id, note) =
      (person("lea"), anns_batch(2, usual_plan(), steps_at: [-100]), "é".repeat(1_000))
    expect rule_on(lea, id, "bake", "{note}a").status() == 400
    expect lea.get("/batches/{id}").text_at("status") == "held"
    expect rule_on(lea, id, "bake", note).status() == 200
    expect lea.get("/batches/{id}").text_at("decision.note") == note
    expect lea.get("/batches/{id}/history").text_at("items.2.note") == note
  })
}
