// These tests run the real server on a simulated network, disk and clock.
import tasks
import server/access_test { Customer }
import server/request_search
import server/scenarios { anonymous, kill, start }
import server/two_worlds
import ./scenes { log_in, register, sign_up }

with scenarios

fn with_server(scenario: fn()) { scenarios.run(main, scenario) }

test "a release can be registered again, but only with the same markers" {
  with_server(() => {
    ann = sign_up("ann")
    expect register(ann, "web%2F1", ["b", "a", "b"]).body == `{"release":"web/1","markers":2}`
    kill()
    start([])
    expect register(ann, "web%2F1", ["a", "b"]).status() == 200
    expect register(ann, "web%2F1", ["a"]).text_at("error") == "release_differs"
    expect register(ann, "x".repeat(101), ["a"]).status() == 400
    expect ann.get("/releases").body == `{"releases":[{"release":"web/1","markers":2}]}`
  })
}

test "when two requests register one release differently, only one succeeds" {
  with_server(() => {
    ann = sign_up("ann")
    statuses =
      simulate(only: [], () => tasks.map_index(2, i => register(ann, "v1", ["f{i}"]).status()))
    expect statuses.has(201) and statuses.has(409)
  })
}

// The tests below find each route by themselves. If one of them can't make a request work, send
// that route one here.
fn set_up_customer(name: Str) -> Customer {
  (owner, spare) = (sign_up(name), log_in(name))
  _ = register(owner, "{name}-1", ["{name}.old", "{name}.rare"])
  Customer { people: [owner], leavers: [(spare, spare.new_request("POST", "/logout", ""))] }
}

test "each route keeps customers apart" {
  set_time_limit(5m)
  access_test.run(with_server, set_up_customer)
}

// This fails if a generated request breaks a rule in state.stet, causes a panic or gets a 500.
test "no sequence of requests breaks a rule" (seed: request_search.Seed) {
  request_search.run(with_server, seed, set_up_customer)
}

test "nobody else can tell that Ann has a release" {
  two_worlds.run(with_server, worlds => {
    (ann, bo) = (set_up_customer("ann").people[0], set_up_customer("bo").people[0])
    _ = worlds.secretly(owner: ann, outsiders: [bo, anonymous()], () => register(ann, "v2", ["f"]))
  })
}
