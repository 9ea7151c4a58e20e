// Registering, deleting and correcting releases.
import tasks
import server/scenarios { kill, power_loss, start }
import ../main { with_server }
import ../scenes {
  batch, correct, june_1, new_account, new_year, register, register_named, removable, report_as,
  sign_up, upload_calls, watch_june_1, withdraw_named,
}

with scenarios

test "a release can be registered again, but only with the same markers" {
  with_server(() => {
    ann = sign_up("ann")
    expect register(ann, "web%2F1", ["b", "a", "b"]).body == `{"release":"web/1","markers":2}`
    kill()
    start([])
    expect register(ann, "web%2F1", ["a", "b"]).status() == 200
    expect register(ann, "web%2F1", ["a"]).text_at("error") == "release_differs"
    expect register(ann, "x".repeat(101), ["a"]).status() == 400
    expect ann.get("/releases").body == `{"releases":[{"release":"web/1","markers":2}]}`
  })
}

test "an account has at most 100,000 different markers" {
  with_server(() => {
    ann = sign_up("ann")
    for release in 0..5 {
      expect register(ann, "v{release}", List.filled_by(20_000, i => "{release}.{i}")).status()
        == 201
    }

    expect register(ann, "v5", ["0.0", "new"]).text_at("error") == "too_many_markers"
    expect register(ann, "v5", ["0.0"]).status() == 201
  })
}

test "when two requests register one release differently, only one succeeds" {
  with_server(() => {
    ann = sign_up("ann")
    statuses =
      simulate(only: [], () => tasks.map_index(2, i => register(ann, "v1", ["f{i}"]).status()))
    expect statuses.has(201) and statuses.has(409)
  })
}

test "withdrawing a release takes back its time, but not its hits" {
  with_server(() => {
    ann = new_account(["a", "b", "c"])
    _ = ann.post("/batches", batch("1", "v1", new_year, new_year + 24h, [("c", 1)]))
    expect ann.get("/report").int_at("removable.size") == 2

    expect ann.delete("/releases/v1").status() == 204
    expect ann.delete("/releases/v1").status() == 404
    expect ann.get("/report").json_at("removable") == "[]"
    expect ann.get("/report").json_at("unregistered_releases") == `["v1"]`

    _ = correct(ann, "v1", ["a", "c"])
    corrected = ann.get("/report")
    expect corrected.json_at("removable") == `[{"functions":["a"],"watched_seconds":86400}]`
    expect corrected.json_at("unregistered_releases") == "[]"
  })
}

test "a deleted release's past counts again only for a correction" {
  with_server(() => {
    ann = new_account(["fax"], ["fax", "fresh"])
    watch_june_1(ann)
    expect ann.delete("/releases/v1").status() == 204

    lists: List<List<Text>> = [["fax", "fresh"], ["fax"]]
    for _ in 0..2 {
      for markers in lists {
        for reply in [register(ann, "v1", markers), register_named(ann, "v1", markers)] {
          expect reply.status() == 409 and reply.text_at("error") == "release_has_past"
        }
      }

      expect removable(ann).is_empty()
      expect ann.get("/report").json_at("unregistered_releases") == `["v1"]`
      power_loss()
      start([])
    }

    expect ann.put("/releases/v1", `{"markers":["fax"],"correction":false}`).status() == 409
    expect correct(ann, "v1", ["fax", "fresh"]).status() == 201
    expect removable(ann) == [["fax"], ["fresh"]]
    expect register(ann, "v1", ["fax", "fresh"]).status() == 200
    expect correct(ann, "v1", ["fax"]).text_at("error") == "release_differs"

    // A correction is good for one registration.
    expect withdraw_named(ann, "v1").status() == 204
    expect register(ann, "v1", ["fax", "fresh"]).text_at("error") == "release_has_past"
    expect ann.put("/release?name=v1", `{"markers":["fax"],"correction":true}`).status() == 201

    expect register(ann, "v2", ["fax"]).status() == 201
    expect ann.delete("/releases/v2").status() == 204
    expect register(ann, "v2", ["fresh"]).text_at("error") == "release_has_past"
  })
}

test "a release that's deleted before its first batch arrives needs a correction too" {
  with_server(() => {
    ann = new_account()
    _ = upload_calls(ann, ["fax", "nightly", "fresh"])
    expect ann.delete("/releases/v1").status() == 204

    lists: List<List<Text>> = [["fax", "nightly", "fresh"], ["fax", "nightly"]]
    for round in 0..3 {
      if round == 1 { report_as(ann, none, june_1, june_1 + 24h) }
      if round == 2 {
        power_loss()
        start([])
      }

      for markers in lists {
        for reply in [register(ann, "v1", markers), register_named(ann, "v1", markers)] {
          expect reply.status() == 409 and reply.text_at("error") == "release_has_past"
        }
      }
    }

    expect removable(ann).is_empty()
    expect ann.get("/report").json_at("unregistered_releases") == `["v1"]`
    expect correct(ann, "v1", lists[0]).status() == 201
    expect removable(ann) == [["fax"], ["fresh"], ["nightly"]]

    // A name that was never registered hasn't been deleted.
    expect ann.delete("/releases/v2").status() == 404
    expect register(ann, "v2", ["fax"]).status() == 201
  })
}

test "when a batch, a new list and a deletion race, no time counts for the new list" {
  with_server(() => {
    ann = sign_up("ann")
    _ = register(ann, "v1", ["a"])
    replies = simulate(only: [], () => tasks.map_index(3, i => match i {
      0 => ann.post("/batches", batch("1", "v1", new_year, new_year + 1h))
      1 => register(ann, "v1", ["b"])
      else => ann.delete("/releases/v1")
    }))

    expect replies.map(reply => reply.status()) == [201, 409, 204]
    expect register(ann, "v1", ["b"]).status() == 409
  })
}
