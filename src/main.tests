// Scenes, which call the real server as its users would.
import server/scenarios { anonymous }
import ./scene { limits, person }

with scenarios

fn with_server(scenario: fn()) { scenarios.run(main, settings: scene.tokens, scenario) }

test "only a lead sets a recipe's limits" {
  with_server(() => {
    expect anonymous().put("/recipes/rye", limits(30, 90)).status() == 401
    expect person("stranger").put("/recipes/rye", limits(30, 90)).status() == 401
    expect person("ann").put("/recipes/rye", limits(30, 90)).status() == 403
    expect person("lea").put("/recipes/rye", limits(30, 90)).int_at("max_proof_minutes") == 90
  })
}

test "a recipe needs a plain name, and limits that some dough could meet" {
  with_server(() => {
    lea = person("lea")
    expect lea.put("/recipes/Rye", limits(30, 90)).status() == 400
    for (low, high) in [(91, 90), (0, 0), (-1, 90), (0, 525_601)] {
      expect lea.put("/recipes/rye", limits(low, high)).status() == 400
    }

    expect lea.put("/recipes/rye", limits(90, 90)).status() == 200
  })
}
