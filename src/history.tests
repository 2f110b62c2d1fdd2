// Scenes about what's kept of a batch: its recorded steps and its history, even through a crash.
import server/scenarios { move_clock, power_loss, start }
import ./scene {
  at, book, call_off, capacity, held_rye, in_kitchen, limits, outcome, person, plan, replan,
  rule_on, snapshot, start_rye, step, twin_kitchen,
}

with scenarios

fn expect_kept(reply: scenarios.Reply) {
  expect reply.status() < 300
  confirmed = snapshot()
  power_loss()
  start([])
  expect snapshot() == confirmed
}

test "a batch's history begins with its booking" {
  in_kitchen(twin_kitchen, () => {
    id = book(person("ann"), 4, plan((0, 60), (60, 90))).text_at("id")
    history = person("bo").get("/batches/{id}/history")
    expect history.text_at("items.0.event") == "booked" and history.text_at("items.0.by") == "ann"
    expect history.json_at("items.0.plan") == plan((0, 60), (60, 90))
    expect person("bo").get("/batches/nothing/history").status() == 404
  })
}

test "a batch goes through its steps in order, and gives up each station as it leaves it" {
  in_kitchen(twin_kitchen, () => {
    (ann, id) = (person("ann"), start_rye())
    move_clock(50m)
    expect outcome(step(person("bo"), id, "end_proof")) == "403 not_yours"
    expect outcome(step(ann, id, "start_proof")) == "409 wrong_step"
    expect outcome(step(ann, id, "start_bake")) == "409 wrong_step"
    expect outcome(step(ann, id, "end_proof", 51)) == "400 in_the_future"
    expect outcome(step(ann, id, "end_proof", -1)) == "409 too_early"
    expect step(person("lea"), id, "end_proof", 45).text_at("status") == "proofed"
    expect ann.get("/racks/r1").int_at("bookings.size") == 0
    expect step(ann, id, "start_bake", 48).text_at("status") == "baking"
    expect ann.get("/decks/d1").int_at("bookings.size") == 1

    move_clock(1h)
    baked = step(ann, id, "end_bake", 80)
    expect baked.text_at("status") == "baked" and baked.json_at("overproofed") == "false"
    expect ann.get("/decks/d1").int_at("bookings.size") == 0
    history = ann.get("/batches/{id}/history")
    expect history.text_at("items.2.by") == "lea"
    steps = [("start_proof", 0), ("end_proof", 45), ("start_bake", 48), ("end_bake", 80)]
    for index, (name, minutes) in steps {
      expect baked.text_at("recorded.{name}") == at(minutes)
      expect history.text_at("items.{index + 1}.event") == name
      expect history.text_at("items.{index + 1}.happened_at") == at(minutes)
    }
  })
}

test "the history shows each plan, time and decision that the batch has since dropped" {
  in_kitchen(twin_kitchen, () => {
    (ann, id) = (person("ann"), held_rye())
    _ = rule_on(person("lea"), id, "bake", "still has spring")
    move_clock(10m)
    _ = rule_on(person("max"), id, "rework", "collapsed")
    _ = replan(ann, id, plan((110, 170), (170, 200), "r2", "d2"))
    _ = call_off(person("lea"), id)
    history = ann.get("/batches/{id}/history")
    lines = [
      ("ann", "booked"),
      ("ann", "start_proof"),
      ("ann", "end_proof"),
      ("lea", "decided"),
      ("max", "decided"),
      ("ann", "rescheduled"),
      ("lea", "canceled"),
    ]

    expect history.int_at("items.size") == lines.size
    for index, (who, event) in lines {
      expect history.text_at("items.{index}.by") == who
      expect history.text_at("items.{index}.event") == event
    }

    expect history.json_at("items.0.plan") == plan((0, 60), (60, 90))
    expect history.json_at("items.5.plan") == plan((110, 170), (170, 200), "r2", "d2")
    expect history.text_at("items.2.happened_at") == at(60)
    for (index, verdict, note, minute) in [
      (3, "bake", "still has spring", 100),
      (4, "rework", "collapsed", 110),
    ] {
      expect history.text_at("items.{index}.verdict") == verdict
      expect history.text_at("items.{index}.note") == note
      expect at(minute) <= history.text_at("items.{index}.at") < at(minute + 1)
    }
  })
}

test "each kind of change outlasts a power failure just after it's confirmed" {
  in_kitchen(twin_kitchen, () => {
    (ann, lea) = (person("ann"), person("lea"))
    booked = book(ann, 4, plan((0, 60), (60, 90)))
    id = booked.text_at("id")
    expect_kept(booked)
    expect_kept(lea.put("/decks/d2", capacity(4)))
    expect_kept(lea.put("/recipes/rye", limits(30, 80)))
    expect_kept(step(ann, id, "start_proof", -100))
    expect_kept(rule_on(lea, id, "bake"))
    expect_kept(rule_on(lea, id, "rework"))
    expect_kept(replan(ann, id, plan((5, 65), (65, 95), "r2", "d2")))

    // The room that it took is still taken.
    expect outcome(book(ann, 1, plan((5, 65), (65, 95), deck: "d2"))) == "409 deck_full"
    expect_kept(call_off(ann, id))
  })
}
