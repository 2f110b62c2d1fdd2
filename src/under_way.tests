// Scenes in which a batch gets a new plan while one of its stages is under way.
import tasks
import server/scenarios { move_clock }
import ./scene {
  Kitchen, anns_batch, at, book, call_off, capacity, in_kitchen, outcome, person, plan, replan,
  rule_on, snapshot, start_rye, step, twin_kitchen,
}

with scenarios

// Its rye needs no minimum, so a booking that began minutes ago can already be over.
const quick_kitchen = Kitchen { ..twin_kitchen, min_proof: 0 }

// Her 6 trays went in a minute ago, and fill d1 until 09:39.
fn baking_batch() -> Text {
  anns_batch(6, plan((-4, -1), (-1, 39)), steps_at: [-4, -1, -1])
}

fn ask_for_her_deck() -> Text {
  outcome(book(person("bo"), 6, plan((0, 10), (10, 30), "r2")))
}

// Ann sends these plans in turn, and each gets the outcome that's beside it.
fn expect_outcomes(id: Str, plans: [(Text, Str)]) {
  for (sent, expected) in plans { expect outcome(replan(person("ann"), id, sent)) == expected }
}

test "a stage that's under way can be made longer, and one that has ended can't change" {
  in_kitchen(twin_kitchen, () => {
    (ann, id) = (person("ann"), start_rye())
    move_clock(40m)
    expect outcome(replan(ann, id, plan((0, 70), (70, 100), rack: "r2"))) == "400 in_the_past"
    expect outcome(replan(ann, id, plan((0, 70), (100, 130)))) == "200"
    _ = step(ann, id, "end_proof")
    expect outcome(replan(ann, id, plan((0, 40), (40, 70)))) == "409 too_late"
    expect outcome(replan(ann, id, plan((0, 70), (30, 70)))) == "400 in_the_past"
    expect outcome(replan(ann, id, plan((0, 70), (40, 70)))) == "200"
    _ = step(ann, id, "start_bake")
    move_clock(20m)
    expect outcome(replan(ann, id, plan((0, 70), (40, 80)))) == "200"
    expect outcome(call_off(ann, id)) == "409 too_late"
    _ = step(ann, id, "end_bake")
    expect outcome(replan(ann, id, plan((0, 70), (40, 90)))) == "409 too_late"
  })
}

test "after a capacity is lowered, a booking that's under way only needs room for what it adds" {
  in_kitchen(twin_kitchen, () => {
    (ann, bo, id) = (person("ann"), person("bo"), start_rye())
    expect outcome(book(bo, 6, plan((0, 30), (30, 60)))) == "201"  // Bo never closes this one.
    move_clock(40m)
    expect outcome(person("lea").put("/racks/r1", capacity(4))) == "200"
    expect outcome(book(bo, 1, plan((80, 110), (110, 140)))) == "201"
    expect outcome(replan(ann, id, plan((0, 60), (70, 100)))) == "200"
    expect outcome(replan(ann, id, plan((0, 50), (70, 100)))) == "200"
    expect outcome(replan(ann, id, plan((0, 80), (80, 110)))) == "200"
    expect outcome(replan(ann, id, plan((0, 81), (81, 110)))) == "409 rack_full"
    expect outcome(replan(ann, id, plan((40, 70), (70, 100)))) == "200"
  })
}

test "dough that's in the oven keeps its share of a deck" {
  in_kitchen(twin_kitchen, () => {
    (ann, bo, id) = (person("ann"), person("bo"), start_rye())
    expect outcome(book(bo, 2, plan((0, 60), (60, 90)))) == "201"
    move_clock(30m)
    expect outcome(book(bo, 4, plan((30, 60), (60, 90), rack: "r2"))) == "409 deck_full"
    for name in ["end_proof", "start_bake"] { expect outcome(step(ann, id, name)) == "200" }
    expect outcome(replan(ann, id, plan((0, 60), (600, 630)))) == "409 under_way"
    expect outcome(book(bo, 4, plan((30, 60), (60, 90), rack: "r2"))) == "409 deck_full"
  })
}

test "nobody can put off a bake that's under way, so its deck stays taken" {
  in_kitchen(quick_kitchen, () => {
    id = baking_batch()
    before = snapshot()
    for name in ["ann", "lea"] {
      for sent in [plan((-4, -1), (1440, 1480)), plan((-4, -1), (10, 50), deck: "d2")] {
        refusal = replan(person(name), id, sent)
        expect outcome(refusal) == "409 under_way"
        expect refusal.text_at("message").starts_with("the bake is under way")
      }
    }

    expect snapshot() == before
    expect ask_for_her_deck() == "409 deck_full"
  })
}

test "when a bake is put off just as it goes in and another baker wants its deck, one order wins" {
  in_kitchen(quick_kitchen, () => {
    id = anns_batch(6, plan((-4, -1), (-1, 39)), steps_at: [-4, -1])
    outcomes = simulate(only: [], () => tasks.map_index(3, i => match i {
      0 => step(person("ann"), id, "start_bake").text_at("plan.bake.start")
      1 => outcome(replan(person("lea"), id, plan((-4, -1), (1440, 1480))))
      else => ask_for_her_deck()
    }))

    // If the bake went in with today's booking, it keeps that, and Bo is refused.
    if outcomes[0] == at(-1) {
      expect outcomes[1..] == ["409 under_way", "409 deck_full"]
    } else {
      expect outcomes[..2] == [at(1440), "200"]
    }

    expect person("ann").get("/batches/{id}").text_at("plan.bake.start") == outcomes[0]
  })
}

test "a bake that's under way can be given any end that's still to come" {
  in_kitchen(quick_kitchen, () => {
    expect_outcomes(baking_batch(), [
      (plan((-4, -1), (-4, -2)), "409 under_way"),
      (plan((-4, -1), (-1, 20)), "200"),
      (plan((-4, -1), (-1, 60)), "200"),
    ])
  })
}

test "a bake that's under way can move to another deck, which frees the first" {
  in_kitchen(quick_kitchen, () => {
    expect_outcomes(baking_batch(), [(plan((-4, -1), (-1, 39), deck: "d2"), "200")])
    expect ask_for_her_deck() == "201"
  })
}

test "dough that's on its rack keeps that booking, but its bake moves freely" {
  in_kitchen(quick_kitchen, () => {
    id = anns_batch(6, plan((-4, 40), (40, 70)), steps_at: [-4])
    refusal = replan(person("ann"), id, plan((10, 40), (40, 70)))
    expect outcome(refusal) == "409 under_way"
    expect refusal.text_at("message").starts_with("the proof is under way")
    expect_outcomes(id, [
      (plan((-4, -2), (40, 70)), "409 under_way"),
      (plan((-4, 40), (1440, 1470)), "200"),
    ])
  })
}

test "a baker who began early can bring the booking forward, but can't put it off" {
  in_kitchen(quick_kitchen, () => {
    expect_outcomes(anns_batch(6, plan((60, 120), (120, 150)), steps_at: [0]), [
      (plan((70, 120), (120, 150)), "409 under_way"),
      (plan((60, 100), (120, 150)), "200"),
      (plan((30, 100), (120, 150)), "200"),
      (plan((-1, 100), (120, 150)), "200"),
      (plan((30, 100), (120, 150)), "409 under_way"),
    ])
  })
}

test "a booking that was overrun can be repeated, or changed to one that isn't over" {
  in_kitchen(quick_kitchen, () => {
    expect_outcomes(anns_batch(6, plan((-4, -2), (10, 40)), steps_at: [-4]), [
      (plan((-4, -2), (20, 50)), "200"),
      (plan((-4, -1), (20, 50)), "409 under_way"),
      (plan((-4, -2), (20, 50), rack: "r2"), "409 under_way"),
      (plan((-4, 20), (20, 50)), "200"),
    ])
  })
}

test "held or approved dough keeps its rack, until it's sent to be reworked" {
  in_kitchen(quick_kitchen, () => {
    (id, later) =
      (anns_batch(6, plan((-4, 40), (40, 70)), steps_at: [-100]), plan((200, 240), (240, 270)))
    expect person("ann").get("/batches/{id}").text_at("status") == "held"
    expect_outcomes(id, [(later, "409 under_way")])
    expect outcome(rule_on(person("lea"), id, "bake")) == "200"
    expect_outcomes(id, [(later, "409 under_way")])
    expect outcome(rule_on(person("lea"), id, "rework")) == "200"
    expect_outcomes(id, [(later, "200")])
  })
}

test "a stage that hasn't started can be put off, though its booking has begun" {
  in_kitchen(quick_kitchen, () => {
    id = anns_batch(6, plan((-4, 40), (40, 70)))
    expect_outcomes(id, [(plan((200, 240), (240, 270)), "200")])
  })
}
