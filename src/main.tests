// The tests that go through every route. Those of one subject are in src/scenes.
import server/access_test { Customer }
import server/request_search
import server/scenarios { anonymous, day, Reply, TestClient }
import server/two_worlds
import ./scenes {
  batch, correct, cron, log_in, marker_named, new_server, new_year, put_policy, register, SentDate,
  SentPolicy, SentRole, sign_up, upload_calls,
}

with scenarios

// Runs the real server on a simulated network, disk and clock.
pub fn with_server(scenario: fn()) { scenarios.run(main, scenario) }

// The tests below find each route by themselves. If one of them can't make a request work, send
// that route one here.
fn set_up_customer(name: Str) -> Customer {
  (owner, spare) = (sign_up(name), log_in(name))
  _ = register(owner, "{name}-1", ["{name}.old", "{name}.rare"])
  _ = owner.post(
    "/batches",
    batch(
      "1",
      "{name}-1",
      new_year,
      new_year + 24h,
      [("{name}.rare", 1), ("{name}.busy", 99)],
      role: "{name}-cron",
    ),
  )
  _ = put_policy(owner, SentPolicy {
    dates: [SentDate { name: "{name}'s audit", date: "2027-01-01" }],
    roles: [
      SentRole { name: "{name}-cron", from: new_year - day * 365, until: new_year + day * 365 },
    ],
  })

  _ = upload_calls(owner, [
    "*{name}.busy {name}.rare {name}.log",
    "{name}.rare {name}.helper",
    "{name}.old",
  ])
  _ = correct(owner, "{name}-1", ["{name}.old", "{name}.rare"])
  _ = owner.put("/releases/{name}-2", `{"markers":[],"correction":false}`)
  _ = owner.get("/markers/{name}.rare")
  _ = marker_named(owner, "{name}.rare")
  (server, _) = new_server(owner)
  Customer {
    people: [owner, server],
    refused: [(server, "/* except /batches /join /login /healthz")],
    leavers: [(spare, spare.new_request("POST", "/logout", ""))],
  }
}

test "each route keeps customers apart" {
  set_time_limit(5m)
  access_test.run(with_server, set_up_customer)
}

// This fails if a generated request breaks a rule in state.stet, causes a panic or gets a 500.
test "no sequence of requests breaks a rule" (seed: request_search.Seed) {
  request_search.run(with_server, seed, set_up_customer)
}

test "nobody else can tell that Ann has a release" {
  two_worlds.run(with_server, worlds => {
    (ann, bo) = (set_up_customer("ann").people[0], set_up_customer("bo").people[0])
    _ = worlds.secretly(owner: ann, outsiders: [bo, anonymous()], () => register(ann, "v2", ["f"]))
  })
}

// Everything that an account can save, under names that any other account may use too.
fn save_evidence(client: TestClient, hits: Int) -> Reply {
  _ = register(client, "v2", ["f", "g", "only_{hits}"])
  _ = put_policy(client, SentPolicy { rare_hits: hits, roles: [cron] })
  _ = upload_calls(client, ["f g", "only_{hits}"])
  _ = new_server(client)
  _ = client.post("/batches", batch("3", "v2", new_year, new_year + 25h, [("doubt_{hits}", 1)]))
  _ = client.post("/batches", batch("4", "v2", new_year, new_year + 12h * hits, role: "cron"))
  _ = client.post("/batches", batch("5", "v2", new_year, new_year + 1h, role: "role_{hits}"))
  client.post("/batches", batch("2", "v2", new_year, new_year + 12h * hits, [
    ("f", hits),
    ("hit_{hits}", 1),
  ]))
}

test "nobody else can tell what Ann has saved, even by using the same names" {
  set_time_limit(120s)
  two_worlds.run(with_server, worlds => {
    (ann, bo) = (set_up_customer("ann").people[0], set_up_customer("bo").people[0])
    _ = worlds.secretly(owner: ann, outsiders: [bo, anonymous()], () => save_evidence(ann, 2))
    expect save_evidence(bo, 1).status() == 201
    worlds.also_get([
      "/markers/only_2", "/markers/hit_2", "/marker?function=only_2", "/marker?function=hit_2",
      "/markers/doubt_2", "/marker?function=doubt_2", "/report?prefix=only_2",
    ])
  })
}
