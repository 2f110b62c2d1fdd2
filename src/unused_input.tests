// Scenes in which a request has input that its route doesn't use.
import server/scenarios
import ./main
import ./scene { at, book, outcome, person, plan }

with scenarios

// The scene is given the id of a batch that Ann has just booked.
fn with_batch(scenario: fn(Str)) {
  scenarios.run(main.main, settings: scene.tokens, () => {
    scene.set_up_kitchen()
    scenario(book(person("ann"), 6, plan((0, 60), (60, 100))).text_at("id"))
  })
}

fn find() -> Text { "\"find\":\{\"bake_minutes\":40,\"until\":\"{at(240)}\"}" }

fn new_batch(how: Str) -> Text { "\{\"recipe\":\"rye\",\"trays\":1,{how}}" }

test "a preview, a time or a filter that a route doesn't have is refused, and not ignored" {
  with_batch(id => {
    ann = person("ann")
    for reply in [
      ann.post("/batches?preview=true", new_batch(find())),
      ann.post("/batches/{id}/steps?at=0", `{"step":"start_proof"}`),
      ann.post("/batches/{id}/cancel", `{"preview":true}`),
      ann.post("/batches/{id}/cancel", `{"note":"dropped"}`),
      ann.get("/batches?status=held"),
      ann.get("/batches/held?baker=ann"),
      ann.get("/racks/r1?limit=1"),
    ] {
      expect outcome(reply) == "400 bad_request"
    }

    batches = ann.get("/batches")
    expect batches.int_at("items.size") == 1 and batches.text_at("items.0.status") == "planned"
    expect ann.get("/batches/{id}/history").int_at("items.size") == 1

    expect outcome(ann.get("/batches?baker=ann&limit=1&from=")) == "200"
    expect outcome(ann.get("/healthz?x=1")) == "200"
    expect outcome(ann.post("/batches/{id}/cancel", "\{}")) == "200"
  })
}
