// Scenes in which bakers ask the server to find a plan.
import json
import tasks
import server/scenarios { Reply, TestClient, move_clock }
import ./scene {
  Kitchen, anns_batch, at, book, call_off, capacity, count_batches, in_kitchen, left_top, limits,
  outcome, person, plan, replan, rule_on, small_kitchen, snapshot, step, usual_plan, with_key,
}

with scenarios

const mixed_kitchen = Kitchen {
  stations: [
    ("/racks/left", 10),
    ("/racks/right", 20),
    ("/decks/top", 6),
    ("/decks/low", 6),
    ("/decks/wide", 12),
  ],
}

// A time of tomorrow, in the minutes that `at` and `plan` take.
fn clock(hour: Int, minute: Int = 0) -> Int { (24 + hour - 9) * 60 + minute }

// A request's `find`. A field that's none is left out.
data Ask {
  bake_minutes: Int? = 40,
  proof_minutes: Int? = 60,
  from: Text? = at(clock(4)),
  until: Text? = at(clock(8)),
  prefer: Text? = none,
  preview: Bool? = none,
}

fn soon() -> Ask { Ask { from: at(5), until: at(240) } }

// A preview of the next four hours, for the recipe's minimum.
fn look() -> Ask {
  Ask { proof_minutes: none, from: none, until: at(240), preview: true }
}

fn Ask.json(self) -> Text {
  var body = json.object()
  if @bake_minutes is some(minutes) { body = body.put("bake_minutes", minutes) }
  if @proof_minutes is some(minutes) { body = body.put("proof_minutes", minutes) }
  if @from is some(time) { body = body.put("from", time) }
  if @until is some(time) { body = body.put("until", time) }
  if @prefer is some(word) { body = body.put("prefer", word) }
  if @preview is some(is_preview) { body = body.put("preview", is_preview) }
  body.finish()
}

fn find_new(baker: TestClient, trays: Int, ask: Ask, recipe: Str = "rye") -> Reply {
  baker.post("/batches", "\{\"recipe\":\"{recipe}\",\"trays\":{trays},\"find\":{ask.json()}}")
}

fn find_again(baker: TestClient, id: Str, ask: Ask) -> Reply {
  replan(baker, id, "\{\"find\":{ask.json()}}")
}

// A plan of 60 minutes on a rack and 40 on a deck, which start at these times.
fn hour_plan(rack: Str, proof_start: Int, deck: Str, bake_start: Int) -> Text {
  plan((proof_start, proof_start + 60), (bake_start, bake_start + 40), rack, deck)
}

fn expect_preview(reply: Reply, expected: Str) {
  expect reply.status() == 200 and reply.body == "\{\"plan\":{expected}}"
}

fn expect_found(id: Str, ask: Ask, expected: Str) {
  reply = find_again(person("ann"), id, ask)
  expect outcome(reply) == "200"
  expect reply.json_at("plan") == expected
}

test "each search takes the earliest bake, on the smallest stations that have room" {
  in_kitchen(mixed_kitchen, () => {
    for expected in [
      hour_plan("left", clock(4), "low", clock(5)),
      hour_plan("right", clock(4), "top", clock(5)),
      hour_plan("right", clock(4), "wide", clock(5)),
      hour_plan("right", clock(4), "wide", clock(5)),
      hour_plan("left", clock(5), "low", clock(6)),
    ] {
      booked = find_new(person("ann"), 6, Ask {})
      expect booked.status() == 201 and booked.json_at("plan") == expected
      expect booked.body == person("bo").get("/batches/{booked.text_at("id")}").body
      history = person("bo").get("/batches/{booked.text_at("id")}/history")
      expect history.int_at("items.size") == 1 and history.text_at("items.0.event") == "booked"
      expect history.json_at("items.0.plan") == expected and history.text_at("items.0.by") == "ann"
    }
  })
}

test "a preview shows the latest or the earliest plan, and books nothing" {
  in_kitchen(mixed_kitchen, () => {
    (ann, ask) = (person("ann"), Ask { proof_minutes: none, preview: true })
    expect_preview(
      find_new(ann, 8, Ask { ..ask, prefer: "latest" }),
      plan((clock(6, 50), clock(7, 20)), (clock(7, 20), clock(8)), "left", "wide"),
    )

    expect_preview(
      find_new(ann, 8, Ask { ..ask, prefer: "earliest", from: "2027-03-02T04:00:30Z" }),
      plan((clock(4, 1), clock(4, 31)), (clock(4, 31), clock(5, 11)), "left", "wide"),
    )

    expect outcome(find_new(ann, 13, ask)) == "409 no_room"
    expect count_batches() == 0
  })
}

test "dough may wait on the bench for a deck, but not past its limit" {
  in_kitchen(mixed_kitchen, () => {
    (ann, bo, ask) = (person("ann"), person("bo"), Ask { preview: true })
    first = book(bo, 12, plan((clock(3), clock(4)), (clock(4), clock(5, 30)), "right", "wide"))
    second = plan((clock(5), clock(6, 30)), (clock(6, 30), clock(7)), "right", "wide")
    expect outcome(book(bo, 9, second)) == "201"
    expect_preview(find_new(ann, 12, ask), hour_plan("right", clock(4), "wide", clock(5, 30)))

    longer = plan((clock(3), clock(4)), (clock(4), clock(5, 31)), "right", "wide")
    expect outcome(replan(bo, first.text_at("id"), longer)) == "200"
    expect outcome(find_new(ann, 12, ask)) == "409 no_room"
    expect_preview(
      find_new(ann, 12, Ask { ..ask, until: at(clock(8, 10)) }),
      hour_plan("right", clock(6, 30), "wide", clock(7, 30)),
    )
  })
}

test "twenty searches at once are answered as if one after another" {
  set_time_limit(5m)
  in_kitchen(mixed_kitchen, () => {
    replies =
      simulate(only: [], () => tasks.map_index(20, _ => find_new(person("ann"), 12, Ask {})))
    expect replies.count(reply => outcome(reply) == "409 no_room") == 17
    plans = replies.filter(reply => reply.status() == 201).map(reply => reply.json_at("plan"))
    expect plans.sorted()
      == [4, 5, 6].map(hour => { hour_plan("right", clock(hour), "wide", clock(hour + 1)) })
  })
}

test "a search starts after now, and proofs for a minute if the recipe has no minimum" {
  in_kitchen(mixed_kitchen, () => {
    expect outcome(person("lea").put("/recipes/rye", limits(0, 90))) == "200"
    for from in [none, some(at(-600)), some(at(0))] {
      ask = Ask { proof_minutes: none, from, preview: true }
      expect_preview(find_new(person("ann"), 6, ask), plan((1, 2), (2, 42), "left", "low"))
    }
  })
}

test "a search has to make sense, and any other refusal comes before no_room" {
  in_kitchen(mixed_kitchen, () => {
    (ann, fortnight) = (person("ann"), 14 * 24 * 60)
    for (ask, expected) in [
      (Ask { until: none }, "400 bad_request"),
      (Ask { until: at(clock(4)) }, "400 bad_request"),
      (Ask { until: at(clock(4) + 15 * 24 * 60) }, "400 bad_request"),
      (Ask { until: "2027-03-16T04:00:00.000001Z" }, "400 bad_request"),
      (Ask { until: at(clock(4) + fortnight) }, "409 no_room"),
      (Ask { from: none, until: at(0) }, "400 bad_request"),
      (Ask { from: none, until: at(fortnight + 1) }, "400 bad_request"),
      (Ask { from: "9999-12-31T00:00:00Z", until: "9999-12-31T23:00:00-05:00" }, "400 bad_request"),
      (Ask { bake_minutes: none }, "400 bad_request"),
      (Ask { bake_minutes: 0 }, "400 bad_request"),
      (Ask { bake_minutes: 1_440 }, "409 no_room"),
      (Ask { bake_minutes: 1_441 }, "400 bad_request"),
      (Ask { prefer: "soon" }, "400 bad_request"),
      (Ask { proof_minutes: 0 }, "400 bad_request"),
      (Ask { proof_minutes: 29 }, "409 proof_too_short"),
      (Ask { proof_minutes: 90 }, "409 no_room"),
      (Ask { proof_minutes: 91 }, "409 would_overproof"),
      (Ask { proof_minutes: 525_600 }, "409 would_overproof"),
      (Ask { proof_minutes: 525_601 }, "400 bad_request"),
    ] {
      for preview in [false, true] {
        expect outcome(find_new(ann, 13, Ask { ..ask, preview })) == expected
      }
    }

    expect outcome(find_new(ann, 13, Ask {}, "spelt")) == "400 no_recipe"
  })
}

test "a new batch takes a plan or a search, and nothing else" {
  in_kitchen(mixed_kitchen, () => {
    (find, by_hand) = (Ask { from: none }.json(), hour_plan("left", clock(4), "low", clock(5)))
    for rest in [
      "",
      ",\"find\":{find},\"plan\":{by_hand}",
      ",\"find\":{find},\"plan\":null",
      ",\"find\":null,\"plan\":{by_hand}",
      ",\"find\":{find.replace("}", `,"rack":"left"}`)}",
      ",\"find\":{find.replace("}", `,"from":null}`)}",
      ",\"find\":{find.replace("}", `,"preview":"true"}`)}",
    ] {
      expect person("ann").post("/batches", "\{\"recipe\":\"rye\",\"trays\":6{rest}}").status()
        == 400
    }

    expect count_batches() == 0
  })
}

test "a preview leaves its idempotency key unused, and a repeated search books once" {
  in_kitchen(mixed_kitchen, () => {
    ann = with_key("ann", "one")
    expect outcome(find_new(ann, 6, Ask { preview: true })) == "200"
    booked = find_new(ann, 6, Ask {})
    expect booked.status() == 201 and find_new(ann, 6, Ask {}).body == booked.body
    expect count_batches() == 1
  })
}

test "a batch isn't in its own way, and keeps its plan unless a search books another" {
  in_kitchen(mixed_kitchen, () => {
    (ann, bo) = (person("ann"), person("bo"))
    id = book(ann, 12, hour_plan("right", clock(4, 30), "wide", clock(5, 30))).text_at("id")
    before = snapshot()
    for preview in [false, true] {
      expect outcome(find_again(bo, id, Ask { preview })) == "403 not_yours"
      expect find_again(ann, "nothing", Ask { preview }).status() == 404
      for (ask, expected) in [
        (Ask { until: at(clock(5, 39)), preview }, "409 no_room"),
        (Ask { proof_minutes: 29, preview }, "409 proof_too_short"),
        (Ask { proof_minutes: 91, preview }, "409 would_overproof"),
      ] {
        expect outcome(find_again(ann, id, ask)) == expected
      }
    }

    expected = hour_plan("right", clock(4), "wide", clock(5))
    expect_preview(find_again(person("lea"), id, Ask { preview: true }), expected)
    expect snapshot() == before

    moved = find_again(ann, id, Ask { until: at(clock(5, 40)) })
    expect moved.status() == 200 and moved.json_at("plan") == expected
    history = ann.get("/batches/{id}/history")
    expect history.int_at("items.size") == 2 and history.text_at("items.1.event") == "rescheduled"
    expect history.json_at("items.1.plan") == expected
  })
}

test "a batch is moved by a whole plan or a search, and nothing else" {
  in_kitchen(mixed_kitchen, () => {
    by_hand = hour_plan("left", clock(4), "low", clock(5))
    booked = book(person("ann"), 6, by_hand)
    find = "\"find\":{Ask {}.json()}"
    on_rack = "\"proof\":{booked.json_at("plan.proof")}"
    on_deck = "\"bake\":{booked.json_at("plan.bake")}"
    for fields in [
      "",
      on_rack,
      on_deck,
      "{find},{on_rack}",
      "{find},{on_deck}",
      "{find},{on_rack},{on_deck}",
      "{find},\"bake\":null",
    ] {
      expect replan(person("ann"), booked.text_at("id"), "\{{fields}}").status() == 400
    }

    refusal = replan(person("ann"), booked.text_at("id"), "\{{find},{on_rack}}")
    expect refusal.text_at("message") == "send a plan or find, but not both"
  })
}

test "rising dough gets a bake within its limit, and its rack is cut to end there" {
  in_kitchen(mixed_kitchen, () => {
    (ann, id) = (person("ann"), anns_batch(6, usual_plan(), steps_at: [-50]))
    latest = Ask { ..soon(), prefer: "latest", preview: true }
    expect_preview(find_again(ann, id, latest), plan((0, 35), (35, 75), "left", "low"))
    expect outcome(find_again(ann, id, Ask { ..latest, from: at(41) })) == "409 no_room"
    moved = find_again(ann, id, Ask { ..soon(), prefer: "earliest" })
    expect moved.json_at("plan") == plan((0, 10), (10, 50), "left", "low")

    // Its limit is the one that it began with, and its rack isn't kept past when it's ready.
    expect outcome(person("lea").put("/recipes/rye", limits(70, 600))) == "200"
    expect_preview(find_again(ann, id, latest), plan((0, 10), (35, 75), "left", "low"))
  })
}

test "held dough needs a lead before a search, and reworked dough gets both stages" {
  in_kitchen(mixed_kitchen, () => {
    (ann, lea, id) = (person("ann"), person("lea"), anns_batch(6, usual_plan(), steps_at: [-100]))
    expect outcome(find_again(ann, id, soon())) == "409 overproofed"
    expect outcome(rule_on(lea, id, "bake")) == "200"
    ask = Ask { ..soon(), preview: true }
    expect_preview(find_again(ann, id, ask), plan((0, 5), (5, 45), "left", "low"))
    expect outcome(rule_on(lea, id, "rework")) == "200"
    moved = find_again(ann, id, soon())
    expect moved.json_at("plan") == hour_plan("left", 5, "low", 65)
    expect moved.text_at("status") == "planned"
  })
}

test "proofed dough keeps its rack's booking, and once it's in the oven it's too late" {
  in_kitchen(mixed_kitchen, () => {
    (ann, id) = (person("ann"), anns_batch(6, usual_plan(), steps_at: [-50, 0]))
    expected = plan((0, 60), (5, 45), "left", "low")
    unused = Ask { ..soon(), proof_minutes: 525_600, preview: true }
    expect_preview(find_again(ann, id, unused), expected)
    expect find_again(ann, id, soon()).json_at("plan") == expected
    for name in ["start_bake", "end_bake"] {
      expect outcome(step(ann, id, name)) == "200"
      expect outcome(find_again(ann, id, soon())) == "409 too_late"
    }
  })
}

test "it's too late to search for a batch that was canceled or discarded" {
  in_kitchen(mixed_kitchen, () => {
    canceled = anns_batch(6, usual_plan())
    expect outcome(call_off(person("ann"), canceled)) == "200"
    discarded = anns_batch(6, usual_plan(), steps_at: [-100])
    expect outcome(rule_on(person("lea"), discarded, "discard")) == "200"
    for id in [canceled, discarded] {
      expect outcome(find_again(person("ann"), id, soon())) == "409 too_late"
    }
  })
}

test "dough that began early on a full rack isn't baked before its rack's booking starts" {
  in_kitchen(mixed_kitchen, () => {
    ann = person("ann")
    id = book(ann, 6, hour_plan("left", 30, "top", 90)).text_at("id")
    expect outcome(step(ann, id, "start_proof", -10)) == "200"
    ask = Ask { ..soon(), proof_minutes: 1 }
    expect_found(id, Ask { ..ask, preview: true }, plan((0, 1), (5, 45), "left", "low"))
    expect outcome(book(person("bo"), 6, plan((0, 30), (30, 40), "left", "wide"))) == "201"
    moved = find_again(ann, id, ask)
    expect moved.json_at("plan") == plan((30, 31), (31, 71), "left", "low")
  })
}

test "a batch keeps room that it has, even where a clock that's set back has overbooked it" {
  in_kitchen(mixed_kitchen, () => {
    (ann, id) = (person("ann"), anns_batch(6, usual_plan(), steps_at: [-20, 0]))
    move_clock(2h)
    for deck in ["top", "low", "wide"] {
      expect outcome(person("lea").put("/decks/{deck}", capacity(0))) == "200"
    }

    move_clock(-2h)
    expect find_again(ann, id, soon()).json_at("plan") == hour_plan("left", 0, "top", 60)
  })
}

test "when two batches search for the one deck as a third is booked by search, each gets a turn" {
  in_kitchen(mixed_kitchen, () => {
    bakers = [person("ann"), person("bo")]
    ids = [0, 1].map(i => {
      book(bakers[i], 12, hour_plan("right", clock(9 + i), "wide", clock(10 + i))).text_at("id")
    })

    starts = simulate(only: [], () => tasks.map_index(3, i => {
      reply = if i < 2 {
        find_again(bakers[i], ids[i], Ask {})
      } else {
        find_new(bakers[0], 12, Ask {})
      }

      reply.text_at("plan.bake.start")
    }))

    expect starts.sorted() == [5, 6, 7].map(hour => at(clock(hour)))
  })
}

test "a search brings forward the rack of dough that began to rise early" {
  in_kitchen(small_kitchen, () => {
    id = anns_batch(12, left_top((120, 180), (180, 220)), steps_at: [0])
    expect_found(id, Ask { ..look(), from: at(50) }, left_top((0, 30), (50, 90)))
    expect_found(id, Ask { ..look(), prefer: "latest" }, left_top((0, 30), (85, 125)))
    expected = usual_plan()
    expect_found(id, Ask { ..look(), proof_minutes: 60, preview: false }, expected)
    history = person("ann").get("/batches/{id}/history")
    expect history.int_at("items.size") == 3 and history.text_at("items.2.event") == "rescheduled"
    expect history.json_at("items.2.plan") == expected
  })
}

test "dough that's ready before its booking begins gets this minute on its rack, if that's free" {
  in_kitchen(small_kitchen, () => {
    id = anns_batch(12, left_top((40, 100), (100, 140)), steps_at: [-40])
    expect_found(id, Ask { ..look(), from: at(5) }, left_top((0, 1), (5, 45)))
    expect outcome(book(person("bo"), 12, left_top((0, 30), (30, 40)))) == "201"
    expect_found(id, Ask { ..look(), from: at(5) }, left_top((40, 41), (41, 81)))
  })
}

test "a search lengthens a rack's booking until the dough is ready, so nobody takes its place" {
  in_kitchen(small_kitchen, () => {
    id = anns_batch(12, usual_plan(), steps_at: [0])
    ask = Ask { ..look(), preview: false }
    expect_found(id, ask, left_top((0, 30), (30, 70)))
    expect_found(id, Ask { ..ask, proof_minutes: 80 }, left_top((0, 80), (80, 120)))
    expect outcome(book(person("bo"), 12, left_top((30, 60), (60, 75)))) == "409 rack_full"
  })
}

test "a rack's booking is only lengthened if there's room for all of the added time" {
  in_kitchen(small_kitchen, () => {
    id = anns_batch(12, left_top((0, 30), (30, 70)), steps_at: [0])
    expect outcome(book(person("bo"), 12, left_top((50, 80), (130, 140)))) == "201"
    expect_found(id, Ask { ..look(), proof_minutes: 50 }, left_top((0, 50), (50, 90)))
    expect_found(id, Ask { ..look(), proof_minutes: 51 }, left_top((0, 30), (51, 91)))
  })
}

test "a rack's booking that's over is lengthened only for dough that isn't ready, and past minutes count" {
  in_kitchen(small_kitchen, () => {
    id = anns_batch(12, left_top((0, 30), (30, 70)), steps_at: [0])
    in_the_way = book(person("bo"), 12, left_top((30, 60), (70, 71))).text_at("id")
    move_clock(65m)
    longer = Ask { ..look(), proof_minutes: 80, preview: false }
    expect_found(id, longer, left_top((0, 30), (80, 120)))
    expect outcome(call_off(person("bo"), in_the_way)) == "200"
    expect_found(id, Ask { ..longer, proof_minutes: 65 }, left_top((0, 30), (66, 106)))
    expect_found(id, longer, left_top((0, 80), (80, 120)))
  })
}

test "when a search lengthens a rack's booking as another baker books that time, only one gets it" {
  in_kitchen(small_kitchen, () => {
    id = anns_batch(12, left_top((0, 30), (30, 40)), steps_at: [0])
    longer = Ask { ..look(), proof_minutes: 80, preview: false }
    answers = simulate(only: [], () => tasks.map_index(2, i => match i {
      0 => find_again(person("ann"), id, longer).text_at("plan.proof.end")
      else => outcome(book(person("bo"), 12, left_top((30, 60), (60, 75))))
    }))

    expect answers == [at(80), "409 rack_full"] or answers == [at(30), "201"]
  })
}

test "the latest bake leaves rising dough five minutes, or else it's the earliest" {
  in_kitchen(small_kitchen, () => {
    (ann, id) = (person("ann"), anns_batch(12, usual_plan(), steps_at: [-50]))
    latest = Ask { ..look(), prefer: "latest" }
    expect_found(id, latest, left_top((0, 35), (35, 75)))
    expect_found(id, Ask { ..latest, from: at(37) }, left_top((0, 37), (37, 77)))
    expect_found(id, Ask { ..latest, from: at(40) }, left_top((0, 40), (40, 80)))
    expect outcome(find_again(ann, id, Ask { ..latest, from: at(41) })) == "409 no_room"
    expect outcome(step(ann, id, "end_proof")) == "200"
    expect_found(id, latest, left_top((0, 60), (35, 75)))
  })
}

test "the latest bake can still be started a few minutes into its booking" {
  in_kitchen(small_kitchen, () => {
    (ann, id) = (person("ann"), anns_batch(12, usual_plan(), steps_at: [-50]))
    expect outcome(step(ann, id, "end_proof")) == "200"
    booked = find_again(ann, id, Ask { ..look(), prefer: "latest", preview: false })
    move_clock(json.decode<Moment>(booked.json_at("plan.bake.start")) + 4m - Clock.now())
    expect outcome(step(ann, id, "start_bake")) == "200"
  })
}

test "the latest bake of dough that a lead has decided to bake is as late as was asked" {
  in_kitchen(small_kitchen, () => {
    id = anns_batch(12, usual_plan(), steps_at: [-100])
    expect outcome(rule_on(person("lea"), id, "bake")) == "200"
    expect_found(id, Ask { ..look(), prefer: "latest" }, left_top((0, 60), (200, 240)))
  })
}
