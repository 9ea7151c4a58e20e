// What a batch adds, and that a resent one adds nothing.
import json
import tasks
import server/scenarios { day, move_clock, power_loss, start }
import ../main { with_server }
import ../scenes {
  batch, june_1, log_in, march_1, new_account, new_year, register, removable, sign_up,
}

with scenarios

test "every hit in a batch is added, however many markers it names" {
  with_server(() => {
    ann = sign_up("ann")
    hits = List<(Text, Int)>.filled_by(1_000, i => (i.zero_pad(3), i + 1))
    for id in ["1", "2", "1"] {
      _ = ann.post("/batches", batch(id, "v1", new_year, new_year + 1h, hits))
    }

    listed = json.parse(ann.get("/markers?limit=1000").body)
    shown = listed.at("markers").items().map(marker => marker.at("hits").int())
    expect shown == hits.map(((_, count)) => 2 * count)
  })
}

test "time counts once, and only for the markers of the release that reported it" {
  with_server(() => {
    ann = sign_up("ann")
    _ = register(ann, "v1", ["old", "both"])
    sent = [
      batch("1", "v1", new_year, new_year + 1h),
      batch("2", "v1", new_year + 30m, new_year + 2h),  // This overlaps the first.
      // This follows a gap, and crosses midnight.
      batch("3", "v1", new_year + 23h, new_year + 25h),
      batch("4", "v1", new_year + 24h, new_year + 26h),
      batch("5", "v2", new_year + 25h, new_year + 29h),
      // This has a hit, and no time.
      batch("6", "v2", new_year + 40h, new_year + 40h, [("new", 1)]),
    ]

    for body in sent { expect ann.post("/batches", body).status() == 201 }

    expect ann.get("/markers/both").int_at("watched_seconds") == 5 * 3600

    // A release's time counts from when it ran, and not from when it was registered.
    _ = register(ann, "v2", ["both", "new"])
    expect ann.get("/markers/old").int_at("watched_seconds") == 5 * 3600
    expect ann.get("/markers/both").int_at("watched_seconds") == 8 * 3600
    expect ann.get("/markers/new").int_at("watched_seconds") == 4 * 3600
    expect ann.get("/markers/new").int_at("hits") == 1
    expect ann.get("/markers/other").status() == 404
  })
}

test "a resent batch never changes a hit count, even a year and a power failure later" {
  with_server(() => {
    ann = sign_up("ann")
    first = batch("1", "v1", new_year + 1h, new_year + 2h, [("f", 2)])
    expect ann.post("/batches", first).status() == 201
    expect ann.post("/batches", batch("2", "v1", new_year, new_year + 1h, [("f", 3)])).status()
      == 201
    power_loss()
    move_clock(day * 365)
    start([])

    later = log_in("ann")
    expect later.post("/batches", first).body == `{"resent":true}`
    expect later.post("/batches", batch("1", "v1", new_year + 1h, new_year + 2h, [("f", 9)]))
        .status()
      == 409
    expect later.get("/markers/f").int_at("hits") == 5
    expect later.get("/markers/f").text_at("last_hit") == "2027-01-01T02:00:00.000Z"

    // Another server's ids are its own.
    expect later.post("/batches", first.replace(`"web"`, `"cron"`)).status() == 201
    expect later.get("/markers/f").int_at("hits") == 7
  })
}

// After a power failure, a machine may start with a stale clock, just when servers are resending.
test "a batch that was counted is still a resend after the service's clock goes back" {
  with_server(() => {
    ann = sign_up("ann")
    latest = batch("1", "v1", march_1 + 8h, march_1 + 9h, [("f", 2)])
    expect ann.post("/batches", latest).status() == 201
    power_loss()
    move_clock(-1h)
    start([])

    expect ann.post("/batches", latest).body == `{"resent":true}`
    expect ann.get("/markers/f").int_at("hits") == 2
  })
}

test "an idempotency key has no say in whether a batch is a resend" {
  with_server(() => {
    ann = new_account()
    keyed = ann.with_header("idempotency-key", "k")
    hits: List<(Text, Int)> = [("fax", 6), ("nightly", 1)]
    expect keyed.post("/batches", batch("1", "v1", june_1, june_1 + 24h, hits)).status() == 201
    for same in [hits.reversed(), hits] {
      resent = keyed.post("/batches", batch("1", "v1", june_1, june_1 + 24h, same))
      expect resent.status() == 200 and resent.body == `{"resent":true}`
    }

    other = batch("1", "v1", june_1, june_1 + 24h, [("fax", 1)], server: "web2")
    expect keyed.post("/batches", other).status() == 201
    fax = ann.get("/markers/fax")
    expect fax.int_at("hits") == 7 and fax.text_at("status") == "rare"
  })
}

test "a count of 0 is the same contents as leaving the name out" {
  with_server(() => {
    ann = new_account()
    sent: List<(List<(Text, Int)>, Int)> = [
      ([("fax", 2), ("nightly", 0)], 201),
      ([("fax", 2)], 200),
      ([("fax", 2), ("ghost", 0)], 200),
      ([("fax", 3)], 409),
    ]

    for (hits, status) in sent {
      reply = ann.post("/batches", batch("1", "v1", june_1, june_1 + 24h, hits))
      expect reply.status() == status
      if status == 409 { expect reply.text_at("error") == "batch_differs" }
    }

    expect ann.get("/markers/fax").int_at("hits") == 2 and removable(ann) == [["nightly"]]
  })
}

test "an empty list of hits is the same as an empty object, and no other list is" {
  with_server(() => {
    ann = new_account()
    heartbeat = batch("1", "v1", june_1, june_1 + 24h)
    expect ann.post("/batches", heartbeat.replace("\{}", each("[]", "[ ]"))).status() == 201
    for same in [heartbeat, heartbeat.replace(`,"hits":{}`, "")] {
      expect ann.post("/batches", same).status() == 200
    }

    for hits in [`["nightly"]`, `[["nightly",1]]`, "[[]]", `""`] {
      refused = ann.post("/batches", batch("2", "v1", new_year, new_year + 1h).replace("\{}", hits))
      expect refused.status() == 400 and refused.text_at("message") == "hits: must be an object"
    }

    expect removable(ann) == [["fax"], ["nightly"]]
      and ann.get("/report").json_at("doubtful") == "[]"
  })
}

// This runs many times, each with a different fault inside `simulate`: a crash, a power loss, a
// full disk or a failed sync, at each write and sync in turn.
test "whatever fails, an acknowledged batch is kept and a resent one counts once" {
  with_server(() => {
    ann = sign_up("ann")
    _ = register(ann, "v1", ["f"])
    one = batch("1", "v1", new_year + 1h, new_year + 2h, [("f", 1)])
    bodies = [one, one, batch("2", "v1", new_year + 2h, new_year + 3h, [("f", 10)])]
    replies = simulate(() => tasks.map_index(3, i => ann.post("/batches", bodies[i])))

    // A batch's hour never counts without its hits.
    marker = ann.get("/markers/f")
    saved = (marker.int_at("hits"), marker.int_at("watched_seconds"))
    expect saved is (0, 0) | (1, 3600) | (10, 3600) | (11, 7200)

    for i, reply in replies {
      status = ann.post("/batches", bodies[i]).status()
      expect status == 200 or (status == 201 and reply.end is not :status(200 | 201))
    }

    expect ann.get("/markers/f").int_at("hits") == 11
  })
}
