// Scenes about booking a batch, moving it and canceling it.
import tasks
import server/scenarios { move_clock, wait }
import ./scene {
  at, book, call_off, capacity, count_batches, in_kitchen, left_top, outcome, person, plan, replan,
  small_kitchen, start_rye, twin_kitchen, usual_plan, with_key,
}

with scenarios

test "a baker books a rack and a deck, and everyone can see it" {
  in_kitchen(twin_kitchen, () => {
    booked = book(person("ann"), 4, plan((0, 60), (60, 90)))
    expect booked.status() == 201
    seen = person("bo").get("/batches/{booked.text_at("id")}")
    expect seen.text_at("baker") == "ann" and seen.int_at("trays") == 4
    expect seen.json_at("plan") == plan((0, 60), (60, 90))
    expect person("bo").get("/batches/nothing").status() == 404
  })
}

test "a batch that's refused one stage doesn't keep the other" {
  in_kitchen(twin_kitchen, () => {
    ann = person("ann")
    expect outcome(book(ann, 6, plan((0, 60), (60, 90)))) == "201"
    expect outcome(book(ann, 4, plan((0, 60), (89, 120)))) == "409 deck_full"
    expect outcome(book(ann, 5, plan((59, 90), (90, 120)))) == "409 rack_full"
    expect outcome(book(ann, 4, plan((0, 60), (90, 120)))) == "201"
  })
}

test "a plan has to make sense, and keep to its recipe's limits" {
  in_kitchen(twin_kitchen, () => {
    for (sent, expected) in [
      (plan((0, 30), (30, 31)), "201"),
      (plan((-4, 60), (86, 120)), "201"),
      (plan((-6, 60), (60, 90)), "400 in_the_past"),
      (plan((0, 60), (59, 90)), "400 out_of_order"),
      (plan((0, 60), (60, 60)), "400 out_of_order"),
      (plan((0, 29), (60, 90)), "409 proof_too_short"),
      (plan((0, 60), (91, 120)), "409 would_overproof"),
      (plan((0, 60), (60, 90), rack: "d1"), "400 no_rack"),
      (plan((0, 60), (60, 90), deck: "r1"), "400 no_deck"),
    ] {
      expect outcome(book(person("ann"), 1, sent)) == expected
    }

    expect outcome(book(person("ann"), 1, plan((0, 60), (60, 90)), "spelt")) == "400 no_recipe"
    expect book(person("ann"), 0, plan((0, 60), (60, 90))).status() == 400
  })
}

test "a capacity can't go below what's booked, until that time has passed" {
  in_kitchen(twin_kitchen, () => {
    lea = person("lea")
    _ = book(person("ann"), 4, plan((0, 60), (60, 90)))
    expect outcome(lea.put("/decks/d1", capacity(3))) == "409 already_booked"
    expect outcome(lea.put("/decks/d1", capacity(4))) == "200"
    move_clock(90m)
    expect outcome(lea.put("/decks/d1", capacity(0))) == "200"
  })
}

test "when two bakers and a lead all want the same room at once, only one gets it" {
  in_kitchen(twin_kitchen, () => {
    statuses = simulate(only: [], () => tasks.map_index(3, i => match i {
      0 => book(person("ann"), 4, plan((0, 60), (60, 90))).status()
      1 => book(person("bo"), 4, plan((0, 60), (75, 105), rack: "r2")).status()
      else => person("lea").put("/decks/d1", capacity(3)).status()
    }))

    expect statuses.count(status => status == 409) == 2
    expect statuses.count(status => status < 300) == 1
  })
}

test "batches are listed newest first, and on their stations in order of time" {
  in_kitchen(twin_kitchen, () => {
    (ann, bo) = (person("ann"), person("bo"))
    later = book(ann, 4, plan((60, 120), (120, 150))).text_at("id")
    sooner = book(bo, 2, plan((0, 60), (60, 90), deck: "d2")).text_at("id")
    expect ann.get("/batches").text_at("items.0.id") == sooner
    hers = bo.get("/batches?baker=ann")
    expect hers.int_at("items.size") == 1 and hers.text_at("items.0.id") == later

    rack = ann.get("/racks/r1")
    expect rack.text_at("bookings.0.batch") == sooner and rack.text_at("bookings.1.batch") == later
    deck = ann.get("/decks/d2")
    expect deck.int_at("bookings.size") == 1 and deck.text_at("bookings.0.start") == at(60)
    expect ann.get("/decks/r1").status() == 404
  })
}

test "a batch moves as a whole, and keeps its old plan if the new one is refused" {
  in_kitchen(twin_kitchen, () => {
    (ann, bo) = (person("ann"), person("bo"))
    id = book(ann, 6, plan((0, 60), (60, 90))).text_at("id")
    expect outcome(book(bo, 1, plan((40, 100), (100, 130), rack: "r2"))) == "201"
    expect outcome(replan(bo, id, plan((10, 70), (70, 100)))) == "403 not_yours"
    expect outcome(replan(ann, id, plan((10, 70), (70, 100)))) == "200"
    expect outcome(replan(ann, id, plan((20, 80), (80, 110)))) == "409 deck_full"
    expect outcome(replan(ann, id, plan((10, 70), (130, 160)))) == "409 would_overproof"
    expect ann.get("/batches/{id}").json_at("plan") == plan((10, 70), (70, 100))
    history = ann.get("/batches/{id}/history")
    expect history.int_at("items.size") == 2 and history.text_at("items.1.event") == "rescheduled"
    expect outcome(book(bo, 6, plan((0, 60), (60, 70), rack: "r2"))) == "201"
  })
}

test "canceling gives up both stations, but isn't a way around a lead" {
  in_kitchen(twin_kitchen, () => {
    (ann, id) = (person("ann"), start_rye())
    expect outcome(call_off(person("bo"), id)) == "403 not_yours"
    expect call_off(ann, id).text_at("status") == "canceled"
    expect outcome(call_off(ann, id)) == "409 too_late"
    for path in ["/racks/r1", "/decks/d1"] { expect ann.get(path).int_at("bookings.size") == 0 }

    forgotten = start_rye()
    move_clock(2h)
    expect outcome(call_off(ann, forgotten)) == "409 overproofed"
    expect replan(ann, forgotten, plan((120, 180), (180, 210))).text_at("status") == "held"
  })
}

test "a time that couldn't be shown as RFC 3339 is refused" {
  in_kitchen(twin_kitchen, () => {
    (ann, usual) = (person("ann"), plan((0, 60), (60, 90)))
    expect book(ann, 1, usual.replace(at(90), "9999-12-31T23:59:59-23:00")).status() == 400
    id = book(ann, 1, usual.replace(at(90), "9999-12-31T23:59:59Z")).text_at("id")
    too_early = `{"step":"start_proof","at":"0000-01-01T00:00:00+23:00"}`
    expect ann.post("/batches/{id}/steps", too_early).status() == 400
  })
}

test "when two batches move to the same deck as a third is booked there, the losers keep theirs" {
  in_kitchen(twin_kitchen, () => {
    (ann, bo) = (person("ann"), person("bo"))
    (bakers, before) = ([ann, bo], [plan((0, 60), (60, 90)), plan((30, 90), (90, 120))])
    ids = [book(ann, 4, before[0]).text_at("id"), book(bo, 4, before[1]).text_at("id")]
    wanted = plan((0, 60), (60, 90), "r2", "d2")
    outcomes = simulate(only: [], () => tasks.map_index(3, i => {
      outcome(
        if i < 2 { replan(bakers[i], ids[i], wanted) } else { book(person("lea"), 4, wanted) }
      )
    }))

    expect outcomes.count(each => each == "409 deck_full") == 2
    for path in ["/racks/r2", "/decks/d2"] { expect ann.get(path).int_at("bookings.size") == 1 }
    for i, id in ids {
      has_moved = outcomes[i] == "200"
      expect ann.get("/batches/{id}").json_at("plan") == if has_moved { wanted } else { before[i] }
      for path in ["/racks/r1", "/decks/d1"] { expect ann.get(path).contains(id) == not has_moved }
    }
  })
}

test "a refusal for room names the fullest moment, and the trays that it would have" {
  in_kitchen(small_kitchen, () => {
    expect outcome(book(person("bo"), 9, left_top((10, 40), (40, 50)))) == "201"
    expect outcome(book(person("bo"), 10, left_top((30, 60), (100, 110)))) == "201"
    full = book(person("ann"), 12, usual_plan())
    expect outcome(full) == "409 rack_full"
    expect full.text_at("message")
      == "the rack holds 20 trays, and this would put 31 on it at {at(30)}"

    lowered = person("lea").put("/racks/left", capacity(8))
    expect outcome(lowered) == "409 already_booked"
    expect lowered.text_at("message")
      == "19 trays are booked at {at(30)}, so move some of them first"
  })
}

test "times that are sent with an offset are booked and shown as the same moments in UTC" {
  in_kitchen(small_kitchen, () => {
    in_nepal = usual_plan()
      .replace(at(0), "2027-03-01T14:45:00+05:45")
      .replace(at(60), "2027-03-01T15:45:00+05:45")
      .replace(at(100), "2027-03-01T16:25:00+05:45")
    expect in_nepal.count("+05:45") == 4
    booked = book(person("ann"), 12, in_nepal)
    expect booked.status() == 201 and booked.json_at("plan") == usual_plan()
    expect outcome(book(person("bo"), 12, usual_plan())) == "409 rack_full"
  })
}

test "an idempotency key is for one request, and each baker has their own" {
  in_kitchen(small_kitchen, () => {
    hers = book(with_key("ann", "one"), 2, usual_plan())
    expect hers.status() == 201
    expect outcome(book(with_key("ann", "one"), 3, usual_plan())) == "409 key_reused"
    his = book(with_key("bo", "one"), 2, usual_plan())
    expect his.status() == 201 and his.text_at("baker") == "bo"
    expect his.text_at("id") != hers.text_at("id") and count_batches() == 2
  })
}

test "an idempotency key lasts a day" {
  in_kitchen(small_kitchen, () => {
    (ann, later) = (with_key("ann", "one"), left_top((3_000, 3_060), (3_060, 3_100)))
    first = book(ann, 2, later)
    expect first.status() == 201
    wait(23h)
    repeated = book(ann, 2, later)
    expect repeated.status() == 201 and repeated.body == first.body

    wait(3h)
    second = book(ann, 2, later)
    expect second.status() == 201 and second.text_at("id") != first.text_at("id")
    expect count_batches() == 2
  })
}
