// Scenes in which the machine's clock is set back.
import json
import server/scenarios { move_clock, wait }
import ./scene {
  book, capacity, held_rye, in_kitchen, outcome, person, plan, rule_on, start_rye, step,
  twin_kitchen,
}

with scenarios

// Ann's proofed rye is ten seconds past its limit when a lead saves something, and the clock is
// then set back.
fn released_rye(set_back: Duration) -> Text {
  id = start_rye()
  expect outcome(step(person("ann"), id, "end_proof")) == "200"
  wait(90m + 10s)
  expect outcome(person("lea").put("/racks/r2", capacity(9))) == "200"
  move_clock(-set_back)
  expect person("ann").get("/batches/{id}").text_at("status") == "proofed"
  id
}

test "setting the clock back releases held dough, unless it left its rack after its limit" {
  in_kitchen(twin_kitchen, () => {
    ann = person("ann")
    late = book(ann, 2, plan((0, 60), (60, 90))).text_at("id")
    _ = step(ann, late, "start_proof", 0)
    benched = held_rye()
    expect step(ann, late, "end_proof").text_at("status") == "held"
    move_clock(-20m)
    expect step(ann, benched, "start_bake").text_at("status") == "baking"
    expect outcome(step(ann, late, "start_bake")) == "409 too_early"
  })
}

test "just after the clock is set back a little, dough is still refused, and a lead can decide" {
  in_kitchen(twin_kitchen, () => {
    id = released_rye(40s)
    expect outcome(step(person("ann"), id, "start_bake")) == "409 overproofed"
    expect outcome(rule_on(person("lea"), id, "bake")) == "200"
    expect step(person("ann"), id, "start_bake").text_at("status") == "baking"
  })
}

test "just after the clock is set back by over a minute, dough that's released can be baked" {
  in_kitchen(twin_kitchen, () => {
    id = released_rye(each(61s, 20m))
    expect step(person("ann"), id, "start_bake").text_at("status") == "baking"
  })
}

test "released dough can be baked a minute after the clock is set back, in a quiet kitchen too" {
  in_kitchen(twin_kitchen, () => {
    id = released_rye(90s)
    wait(61s)
    expect outcome(step(person("ann"), id, "start_bake")) == "200"
  })
}

test "however far the clock is set back, a write goes by the new time once a minute has passed" {
  in_kitchen(twin_kitchen, () => {
    // Just after it opens, the store would notice the step by itself.
    wait(30m)
    expect outcome(person("lea").put("/racks/r2", capacity(9))) == "200"
    set_back = each(1s, 40s, 60s, 62s, 90s, 2m, 5m, 20m)
    move_clock(-set_back)
    wait(max(1m, set_back - each(1s, 30s, 59s, 2m)))

    sent = Clock.now().round_down(1ms)
    id = book(person("ann"), 4, plan((30, 90), (90, 120))).text_at("id")
    history = person("ann").get("/batches/{id}/history")
    expect sent <= json.decode<Moment>(history.json_at("items.0.at")) <= Clock.now()
  })
}
