// Scenes, which call the real server as its users would.
import tasks
import server/access_test { Customer }
import server/request_search
import server/scenarios { anonymous, start_command }
import ./scene {
  book, call_off, capacity, in_kitchen, limits, person, plan, recount, replan, rule_on,
  small_kitchen, step, twin_kitchen, with_key, with_server,
}

with scenarios

test "only a lead sets a recipe's limits" {
  with_server(() => {
    expect anonymous().put("/recipes/rye", limits(30, 90)).status() == 401
    expect person("stranger").put("/recipes/rye", limits(30, 90)).status() == 401
    expect person("ann").put("/recipes/rye", limits(30, 90)).status() == 403
    expect person("lea").put("/recipes/rye", limits(30, 90)).int_at("max_proof_minutes") == 90
  })
}

test "a recipe needs a plain name, and limits that some dough could meet" {
  with_server(() => {
    lea = person("lea")
    expect lea.put("/recipes/Rye", limits(30, 90)).status() == 400
    for (low, high) in [(91, 90), (0, 0), (-1, 90), (0, 525_601)] {
      expect lea.put("/recipes/rye", limits(low, high)).status() == 400
    }

    expect lea.put("/recipes/rye", limits(90, 90)).status() == 200
  })
}

test "a lead sets capacities, and a rack and a deck may share a name" {
  with_server(() => {
    (lea, ann) = (person("lea"), person("ann"))
    for path in ["/racks/top", "/decks/top"] {
      expect ann.put(path, capacity(4)).status() == 403
      expect lea.put(path, capacity(-1)).status() == 400
    }

    expect lea.put("/racks/top", capacity(10)).status() == 200
    expect lea.put("/decks/top", capacity(4)).status() == 200
    expect ann.get("/racks").json_at("items") == `[{"name":"top","capacity":10}]`
    expect ann.get("/decks").json_at("items") == `[{"name":"top","capacity":4}]`
  })
}

test "a station may have the longest name and the largest capacity, and no more" {
  in_kitchen(small_kitchen, () => {
    (lea, longest) = (person("lea"), "a".repeat(64))
    expect lea.put("/racks/{longest}", capacity(100_000)).status() == 200
    expect lea.put("/racks/{longest}", capacity(100_001)).status() == 400
    expect lea.put("/racks/{longest}a", capacity(1)).status() == 400
  })
}

test "a list comes in pages" {
  with_server(() => {
    for name in ["rye", "bagel", "spelt"] { _ = person("lea").put("/recipes/{name}", limits(1, 2)) }
    first = person("ann").get("/recipes?limit=2")
    expect first.int_at("items.size") == 2 and first.text_at("items.0.name") == "bagel"
    second = person("ann").get("/recipes?limit=2&from={first.text_at("next")}")
    expect second.text_at("items.0.name") == "spelt" and second.json_at("next") == "null"
  })
}

test "a page has 50 items, unless its limit asks for 1 to 200" {
  in_kitchen(small_kitchen, () => {
    lea = person("lea")
    for number in 0..50 {
      expect lea.put("/racks/r{number}", capacity(1)).status() == 200
    }

    usual = lea.get("/racks")
    expect usual.int_at("items.size") == 50 and usual.json_at("next") != "null"
    longest = lea.get("/racks?limit=200")
    expect longest.int_at("items.size") == 51 and longest.json_at("next") == "null"
    for limit in [0, 201] { expect lea.get("/racks?limit={limit}").status() == 400 }
  })
}

test "the server won't start if a baker has a lead's token" {
  same = ["LEAD_TOKENS=lea:token-0123456789abcdef", "BAKER_TOKENS=ann:token-0123456789abcdef"]
  scenarios.run(main, autostart: false, settings: same, () => {
    expect start_command("").wait_for_exit(5s) == 2
  })
}

test "the server won't start if two leads have one token, as a decision could get either name" {
  same = ["LEAD_TOKENS=lea:token-0123456789abcdef,max:token-0123456789abcdef"]
  scenarios.run(main, autostart: false, settings: same, () => {
    expect start_command("").wait_for_exit(5s) == 2
  })
}

fn book_once(i: Int) -> scenarios.Reply {
  book(with_key("ann", "key-{i}"), 3, plan((0, 60), (60, 90)))
}

// The deck has room for two of these three.
test "whatever fails, a confirmed batch keeps both stages, and a retry doesn't book it twice" {
  set_time_limit(5m)
  in_kitchen(twin_kitchen, () => {
    ann = person("ann")
    replies = simulate(() => tasks.map_index(3, i => book_once(i)))
    (rack, deck) = (ann.get("/racks/r1"), ann.get("/decks/d1"))
    expect rack.int_at("bookings.size") == deck.int_at("bookings.size")
    for reply in replies {
      if reply.end is :status(201) {
        id = reply.text_at("id")
        expect rack.contains(id) and deck.contains(id)
        expect ann.get("/batches/{id}/history").int_at("items.size") == 1
      }
    }

    expect [0, 1, 2].map(i => book_once(i).status()).sorted() == [201, 201, 409]
    expect ann.get("/batches").int_at("items.size") == 2
  })
}

// Books a batch that began to rise at 07:00, so it's held at once.
fn held_batch(baker: scenarios.TestClient) -> Text {
  id = book(baker, 1, plan((0, 60), (60, 90))).text_at("id")
  expect step(baker, id, "start_proof", -120).text_at("status") == "held"
  id
}

test "whatever fails, a decision is saved along with its effect and its history, or not at all" {
  set_time_limit(5m)
  in_kitchen(twin_kitchen, () => {
    (ann, lea) = (person("ann"), person("lea"))
    id = held_batch(ann)
    reply = simulate(() => rule_on(lea, id, "discard"))
    found = (
      ann.get("/batches/{id}").text_at("status"),
      ann.get("/decks/d1").int_at("bookings.size"),
      ann.get("/batches/{id}/history").int_at("items.size"),
    )

    expect found == ("discarded", 0, 3)
      or (found == ("held", 1, 2) and reply.end is not :status(200))
  })
}

// The two tests below find each route by themselves, and copy the requests that are sent here.
// There's one kitchen, so their two "customers" are two of its bakers.
fn set_up_baker(name: Str) -> Customer {
  twin_kitchen.set_up()
  (lea, baker) = (person("lea"), person(if name == access_test.names[0] { "ann" } else { "bo" }))
  _ = call_off(baker, book(baker, 1, plan((0, 60), (60, 90))).text_at("id"))
  (reworked, approved) = (held_batch(baker), held_batch(baker))
  _ = rule_on(lea, reworked, "rework", name)
  _ = replan(baker, reworked, plan((30, 90), (90, 120)))
  _ = rule_on(lea, approved, "bake", name)
  _ = recount(baker, reworked, 2)
  for each_step in ["end_proof", "start_bake", "end_bake"] { _ = step(baker, approved, each_step) }
  _ = held_batch(baker)
  leads_only = "PUT POST /racks/* /decks/* /recipes/* /batches/:id/decisions"
  Customer { people: [lea, baker], refused: [(baker, leads_only)] }
}

test "a stranger gets nothing, and a baker can't use a lead's routes" {
  set_time_limit(5m)
  access_test.run(with_server, set_up_baker, [:shared("/*")])
}

test "no sequence of requests breaks a rule, panics or gets a 500" (seed: request_search.Seed) {
  request_search.run(with_server, seed, set_up_baker)
}
