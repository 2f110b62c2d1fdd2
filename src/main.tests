// Scenes, which call the real server as its users would.
import server/scenarios { anonymous, start_command }
import ./scene { capacity, limits, person }

with scenarios

fn with_server(scenario: fn()) { scenarios.run(main, settings: scene.tokens, scenario) }

test "only a lead sets a recipe's limits" {
  with_server(() => {
    expect anonymous().put("/recipes/rye", limits(30, 90)).status() == 401
    expect person("stranger").put("/recipes/rye", limits(30, 90)).status() == 401
    expect person("ann").put("/recipes/rye", limits(30, 90)).status() == 403
    expect person("lea").put("/recipes/rye", limits(30, 90)).int_at("max_proof_minutes") == 90
  })
}

test "a recipe needs a plain name, and limits that some dough could meet" {
  with_server(() => {
    lea = person("lea")
    expect lea.put("/recipes/Rye", limits(30, 90)).status() == 400
    for (low, high) in [(91, 90), (0, 0), (-1, 90), (0, 525_601)] {
      expect lea.put("/recipes/rye", limits(low, high)).status() == 400
    }

    expect lea.put("/recipes/rye", limits(90, 90)).status() == 200
  })
}

test "a lead sets capacities, and a rack and a deck may share a name" {
  with_server(() => {
    (lea, ann) = (person("lea"), person("ann"))
    for path in ["/racks/top", "/decks/top"] {
      expect ann.put(path, capacity(4)).status() == 403
      expect lea.put(path, capacity(-1)).status() == 400
    }

    expect lea.put("/racks/top", capacity(10)).status() == 200
    expect lea.put("/decks/top", capacity(4)).status() == 200
    expect ann.get("/racks").json_at("items") == `[{"name":"top","capacity":10}]`
    expect ann.get("/decks").json_at("items") == `[{"name":"top","capacity":4}]`
  })
}

test "a list comes in pages" {
  with_server(() => {
    for name in ["rye", "bagel", "spelt"] { _ = person("lea").put("/recipes/{name}", limits(1, 2)) }
    first = person("ann").get("/recipes?limit=2")
    expect first.int_at("items.size") == 2 and first.text_at("items.0.name") == "bagel"
    second = person("ann").get("/recipes?limit=2&from={first.text_at("next")}")
    expect second.text_at("items.0.name") == "spelt" and second.json_at("next") == "null"
  })
}

test "the server won't start if a baker has a lead's token" {
  same = ["LEAD_TOKENS=lea:token-0123456789abcdef", "BAKER_TOKENS=ann:token-0123456789abcdef"]
  scenarios.run(main, autostart: false, settings: same, () => {
    expect start_command("").wait_for_exit(5s) == 2
  })
}
