// Scenes in which a request has input that its route doesn't use.
import server/scenarios { TestClient, anonymous }
import ./scene {
  anns_batch, at, capacity, in_kitchen, limits, outcome, person, plan, snapshot, step, twin_kitchen,
  with_server,
}

with scenarios

fn find() -> Text { "\"find\":\{\"bake_minutes\":40,\"until\":\"{at(240)}\"}" }

fn new_batch(how: Str) -> Text { "\{\"recipe\":\"rye\",\"trays\":1,{how}}" }

test "a preview, a time or a filter that a route doesn't have is refused, and not ignored" {
  in_kitchen(twin_kitchen, () => {
    id = anns_batch(6, plan((0, 60), (60, 100)))
    ann = person("ann")
    for reply in [
      ann.post("/batches?preview=true", new_batch(find())),
      ann.post("/batches/{id}/steps?at=0", `{"step":"start_proof"}`),
      ann.post("/batches/{id}/cancel", `{"preview":true}`),
      ann.post("/batches/{id}/cancel", `{"note":"dropped"}`),
      ann.get("/batches?status=held"),
      ann.get("/batches/held?baker=ann"),
      ann.get("/racks/r1?limit=1"),
    ] {
      expect outcome(reply) == "400 unknown_name"
    }

    batches = ann.get("/batches")
    expect batches.int_at("items.size") == 1 and batches.text_at("items.0.status") == "planned"
    expect ann.get("/batches/{id}/history").int_at("items.size") == 1

    expect outcome(ann.get("/batches?baker=ann&limit=1&from=")) == "200"
    expect outcome(ann.get("/healthz?x=1")) == "200"
    expect outcome(ann.post("/batches/{id}/cancel", "\{}")) == "200"
  })
}

// A request that a lead could make, and the query names that README.md gives its route.
data Sample { method: Text, route: Text, body: Text = "", names: List<Text> = [] }

fn samples() -> List<Sample> {
  paged: List<Text> = ["from", "limit"]
  by_hand = plan((0, 60), (60, 100), "r2", "d2")
  [
    Sample { method: "GET", route: "/recipes", names: paged },
    Sample { method: "GET", route: "/racks", names: paged },
    Sample { method: "GET", route: "/decks", names: paged },
    Sample { method: "GET", route: "/racks/:name" },
    Sample { method: "GET", route: "/decks/:name" },
    Sample { method: "GET", route: "/batches", names: ["baker", "from", "limit"] },
    Sample { method: "GET", route: "/batches/held", names: paged },
    Sample { method: "GET", route: "/batches/:id" },
    Sample { method: "GET", route: "/batches/:id/history", names: paged },
    Sample { method: "PUT", route: "/recipes/:name", body: limits(1, 2) },
    Sample { method: "PUT", route: "/racks/:name", body: capacity(50) },
    Sample { method: "PUT", route: "/decks/:name", body: capacity(50) },
    Sample { method: "POST", route: "/batches", body: new_batch("\"plan\":{by_hand}") },
    Sample { method: "POST", route: "/batches", body: new_batch(find()) },
    Sample { method: "PUT", route: "/batches/:id/plan", body: by_hand },
    Sample { method: "PUT", route: "/batches/:id/plan", body: "\{{find()}}" },
    Sample { method: "PUT", route: "/batches/:id/trays", body: `{"trays":2}` },
    Sample { method: "POST", route: "/batches/:id/steps", body: `{"step":"start_proof"}` },
    Sample { method: "POST", route: "/batches/:id/cancel", body: `{}` },
    Sample { method: "POST", route: "/batches/:id/decisions", body: `{"verdict":"bake"}` },
  ]
}

// Runs a scene that's given a sample's path, and that has to change nothing.
fn expect_no_change(sample: Sample, scenario: fn(Str)) {
  in_kitchen(twin_kitchen, () => {
    id = anns_batch(6, plan((0, 60), (60, 100)))
    if sample.route.ends_with("decisions") { _ = step(person("ann"), id, "start_proof", -100) }
    station = if sample.route.starts_with("/decks") { "d1" } else { "r1" }
    path = sample.route.replace(":id", id).replace(":name", station)
    before = snapshot()
    scenario(path)
    expect snapshot() == before

    // Nothing else was wrong with the request.
    expect person("lea").call(sample.method, path, sample.body).status() < 300
  })
}

test "each route has a sample, so a new one has to pass the tests below" {
  with_server(() => {
    served = scenarios.served_routes().filter(((_, route)) => route != "/healthz")
    expect Set.of(served) == Set.of(samples().map(sample => (sample.method, sample.route)))
  })
}

test "every route reads a query name or else refuses it by name, once it knows the caller" {
  all = samples()
  sample = all[each(0..all.size)]
  expect_no_change(sample, path => {
    for name in ["from", "limit", "baker", "preview", "at", "id", "name", "Limit", "limits"] {
      target = "{path}?{name}={if name == "from" { "" } else { "1" }}"
      expect anonymous().call(sample.method, target, sample.body).status() == 401
      reply = person("lea").call(sample.method, target, sample.body)
      if sample.names.has(name) {
        expect outcome(reply) == "200"

        // A name that's sent twice is only refused if it's really read.
        expect person("lea").get("{target}&{name}=2").status() == 400
        expect person("lea").get("{target}&other=2").text_at("message").contains("other")
      } else {
        expect outcome(reply) == "400 unknown_name"
        expect reply.text_at("message") == "{name}: isn't a query name that this route uses"
      }
    }
  })
}

test "every write refuses a field that it doesn't use, in any object of its body" {
  writes = samples().filter(sample => sample.method != "GET")
  sample = writes[each(0..writes.size)]
  expect_no_change(sample, path => {
    for index, byte in sample.body.bytes {
      if byte != '}' { continue }
      (head, tail) = (sample.body[..index], sample.body[index..])
      body = "{head}{if head.ends_with("\{") { "" } else { "," }}\"dry_run\":true{tail}"
      expect outcome(person("lea").call(sample.method, path, body)) == "400 unknown_name"
    }
  })
}

test "a cancel takes no body or an empty object, and no other" {
  in_kitchen(twin_kitchen, () => {
    id = anns_batch(6, plan((0, 60), (60, 100)))
    for body in ["null", "[]", `""`, "0", " ", `{}{}`, `{"note":null}`, "preview=true"] {
      expect person("ann").post("/batches/{id}/cancel", body).status() == 400
      expect anonymous().post("/batches/{id}/cancel", body).status() == 401
    }

    expect outcome(person("ann").post("/batches/{id}/cancel", each("", `{}`, "\{ }\n"))) == "200"
  })
}

test "a query name counts however it's written" {
  in_kitchen(twin_kitchen, () => {
    _ = anns_batch(6, plan((0, 60), (60, 100)))
    ann = person("ann")
    for query in ["preview", "preview=", "&preview=1", "%70review=1", "=1", "?", "%FF=1", "%=1"] {
      expect ann.post("/batches?{query}", new_batch(find())).status() == 400
    }

    expect outcome(ann.post("/batches?", new_batch(find()))) == "201"
    expect ann.get("/batches?&").int_at("items.size") == 2
    expect ann.get("/batches?%6Cimit=1").int_at("items.size") == 1
    expect ann.call("HEAD", "/batches?limit=1", "").status() == 200
    expect ann.call("HEAD", "/batches?status=held", "").status() == 400
  })
}
