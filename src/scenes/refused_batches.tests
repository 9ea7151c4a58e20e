// A batch that's refused adds no hits or time, but what it says ran becomes doubtful.
import tasks
import server/scenarios { anonymous, day, power_loss, start, TestClient }
import ../main { with_server }
import ../scenes {
  batch, june_1, march_1, new_account, new_server, new_year, removable, sign_up, watch_june_1,
}

with scenarios

test "a batch that makes no sense is refused whole" {
  with_server(() => {
    ann = sign_up("ann")
    bad = [
      batch("1", "v1", new_year, new_year + 25h, [("f", 1)]),
      batch("1", "v1", march_1 + 24h, march_1 + 48h, [("f", 1)]),
      batch("1", "v1", new_year, new_year + 1h, [("f", 1), ("g", -1)]),
      batch("1", "v1", new_year, new_year + 1h, [("f", 1), ("g", 0)]).replace(`"g"`, `"f"`),
      batch("1", "v1", new_year, new_year + 1h, [("f", 1)]).replace(`"hits"`, `"hit"`),
    ]

    for body in bad { expect ann.post("/batches", body).status() == 400 }

    expect ann.post("/batches", batch("1", "v1", new_year, new_year + 1h, [("f", 4)])).status()
      == 201
    expect ann.get("/markers/f").int_at("hits") == 4
  })
}

test "a function that a refused batch says ran is doubtful until a hit on it is counted" {
  with_server(() => {
    ann = new_account(["fax", "helper", "nightly"], ["fax", "nightly helper"])
    watch_june_1(ann)
    hits: List<(Text, Int)> = [("nightly", 1), ("fax", 0)]
    refused = ann.post("/batches", batch("1", "v1", june_1, june_1 + 25h, hits, server: "cron"))
    expect refused.status() == 400 and refused.text_at("error") == "too_long"

    for _ in 0..2 {
      expect removable(ann) == [["fax"]]
      report = ann.get("/report")
      expect report.json_at("doubtful") == `["nightly"]` and report.json_at("rare_callers") == "[]"
      expect report.json_at("held")
        == `[{"function":"helper","callers":[{"function":"nightly","status":"doubtful","hits":0}]}]`
      power_loss()
      start([])
    }

    again = batch("2", "v1", june_1, june_1, [("nightly", 1)], server: "cron")
    expect ann.post("/batches", again).status() == 201
    counted = ann.get("/report")
    expect counted.json_at("doubtful") == "[]"
    expect counted.text_at("rare_callers.0.callers.0.function") == "nightly"
    expect counted.text_at("rare_callers.0.callers.0.status") == "rare"
    expect counted.int_at("rare_callers.0.callers.0.hits") == 1
    expect counted.text_at("rare_callers.0.keep_alive.0.function") == "helper"
  })
}

test "a batch under a used id leaves its names and nothing else, and a stranger's leaves nothing" {
  with_server(() => {
    ann = new_account(["fax", "helper", "nightly"], ["fax", "nightly helper"])
    watch_june_1(ann)
    other = batch("1", "v1", june_1, june_1 + 24h, [("nightly", 1), ("ghost", 2)])
    for _ in 0..2 {
      refused = ann.post("/batches", other)
      expect refused.status() == 409 and refused.text_at("error") == "batch_differs"
    }

    expect ann.post("/batches", batch("1", "v1", june_1, june_1 + 24h)).status() == 200
    nightly = ann.get("/markers/nightly")
    expect nightly.int_at("hits") == 0 and nightly.int_at("watched_seconds") == 86_400
    expect not nightly.contains("last_hit")

    unsigned = batch("2", "v1", june_1, june_1 + 1h, [("fax", 1)])
    expect anonymous().post("/batches", unsigned).status() == 401
    expect removable(ann) == [["fax"]]
    expect ann.get("/report").json_at("doubtful") == `["ghost","nightly"]`
    expect ann.get("/report").json_at("unknown_markers") == `["ghost"]`
  })
}

type Refusal = too_long | backwards | too_old | in_the_future | used_id | quota | role_quota

// Has a server's batch with these hits refused for that reason, and checks the error.
fn send_refused(server: TestClient, refusal: Refusal, hits: List<(Text, Int)>) {
  good = batch("2", "v1", new_year, new_year + 1h, hits)
  (reply, status, code) = match refusal {
    :too_long =>
      (server.post("/batches", batch("2", "v1", new_year, new_year + 25h, hits)), 400, "too_long")
    :backwards => (
      server.post("/batches", batch("2", "v1", new_year + 1h, new_year, hits)),
      400,
      "ends_before_start",
    )
    :too_old => (
      server.post("/batches", batch("2", "v1", new_year - day * 10_000, new_year, hits)),
      400,
      "too_old",
    )
    :in_the_future => (
      server.post("/batches", batch("2", "v1", march_1 + 24h, march_1 + 48h, hits)),
      400,
      "in_the_future",
    )
    :used_id => (
      server.post("/batches", batch("1", "v1", new_year, new_year + 1h, hits)),
      409,
      "batch_differs",
    )
    :quota => {
      for part in 0..5 {
        expect server.post(
          "/batches",
          batch("part {part}", "v1", new_year, new_year, many_hits(part)),
        ).status() == 201
      }

      (server.post("/batches", good), 409, "conflict")
    }
    :role_quota => {
      for i in 0..100 {
        expect server.post("/batches", batch("r{i}", "v1", new_year, new_year, role: "r{i}"))
            .status()
          == 201
      }

      (
        server.post("/batches", batch("2", "v1", new_year, new_year + 1h, hits, role: "r100")),
        409,
        "conflict",
      )
    }
  }

  expect reply.status() == status and reply.text_at("error") == code
}

// As many hits as a batch can have, on names that no other part has.
fn many_hits(part: Int) -> List<(Text, Int)> { List.filled_by(20_000, i => ("{part}.{i}", 1)) }

test "whatever a batch is refused for, what it says ran isn't proposed, and nothing is counted" {
  set_time_limit(120s)
  with_server(() => {
    ann = new_account(["a", "b", "c"])
    watch_june_1(ann)
    send_refused(new_server(ann).0, each(Refusal.all), [("a", 1), ("b", 0), ("c", 99)])
    expect removable(ann) == [["b"]]
    for function in ["a", "b", "c"] {
      marker = ann.get("/markers/{function}")
      expect marker.int_at("hits") == 0 and marker.int_at("watched_seconds") == 86_400
    }
  })
}

test "past 100,000 remembered names, every marker without a hit is doubtful" {
  set_time_limit(120s)
  with_server(() => {
    ann = new_account(["a", "b", "used"], ["a", "b"])
    watch_june_1(ann, [("used", 1)])
    for part in 0..5 { send_refused(ann, :too_long, many_hits(part)) }

    // None of these needs room.
    send_refused(ann, :too_long, [("0.0", 1), ("used", 1), ("a", 0)])
    expect removable(ann) == [["a"], ["b"]]
    expect ann.get("/report").int_at("doubtful.size") == 100_000

    send_refused(ann, :too_long, [("a", 1), ("ghost", 1)])
    power_loss()
    start([])
    expect removable(ann).is_empty()
    expect ann.get("/markers/b").text_at("status") == "doubtful"
    expect ann.get("/markers/used").text_at("status") == "rare"
    expect ann.get("/markers/ghost").status() == 404
  })
}

test "whatever fails, a batch's names are saved before its sender hears that it was refused" {
  with_server(() => {
    ann = new_account(["a", "b", "c", "d"])
    watch_june_1(ann)
    bodies = [
      batch("2", "v1", new_year, new_year + 25h, [("a", 1)]),
      batch("1", "v1", new_year, new_year + 1h, [("b", 1)]),
      batch("3", "v1", new_year, new_year, [("b", 1)]),
      batch("", "v1", new_year, new_year + 1h, [("d", 1)]),
    ]

    replies = simulate(() => tasks.map_index(4, i => ann.post("/batches", bodies[i])))
    power_loss()
    start([])

    groups = removable(ann)
    expect groups.has(["c"])
    if replies[0].end is :status(400) { expect not groups.has(["a"]) }
    if replies[1].end is :status(409) { expect not groups.has(["b"]) }
    if replies[2].end is :status(201) { expect ann.get("/markers/b").text_at("status") == "rare" }
    if replies[3].end is :status(400) { expect not groups.has(["d"]) }
  })
}
