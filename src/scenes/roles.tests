// The role that a batch has, and the time that counts once a policy requires roles.
import json
import tasks
import server/scenarios { power_loss, start }
import ../main { with_server }
import ../scenes {
  batch, cron, expect_both, june_1, marker_named, missed, new_account, new_year, put_policy,
  register, removable, report_as, SentPolicy, SentRole, sign_up, upload_calls, waiting, web,
  web_and_cron,
}

with scenarios

test "a batch's role is part of its contents, and its server is listed with the latest one" {
  with_server(() => {
    ann = sign_up("ann")
    sent = batch("1", "v1", june_1, june_1 + 24h, [("nightly", 2)], server: "c1", role: "cron")
    expect ann.post("/batches", sent).status() == 201
    expect ann.post("/batches", sent).status() == 200
    for other in [sent.replace(`"cron"`, `"web"`), sent.replace(`"role":"cron",`, "")] {
      refused = ann.post("/batches", other)
      expect refused.status() == 409 and refused.text_at("error") == "batch_differs"
    }

    expect ann.get("/markers/nightly").int_at("hits") == 2
    expect ann.get("/servers").json_at("servers")
      == `[{"server":"c1","role":"cron","release":"v1","reported_until":"2026-06-02T00:00:00.000Z"}]`

    expect ann.post("/batches", batch("2", "v1", new_year, new_year + 1h, server: "c1")).status()
      == 201
    expect not ann.get("/servers").contains(`"role"`)
  })
}

test "a role has 1 to 100 bytes" {
  with_server(() => {
    ann = sign_up("ann")
    for (role, status) in [("", 400), ("x".repeat(101), 400), ("x".repeat(100), 201)] {
      expect ann.post("/batches", batch("1", "v1", new_year, new_year + 1h, role: role)).status()
        == status
    }
  })
}

test "an account's batches have at most 100 roles" {
  with_server(() => {
    ann = new_account(policy: web_and_cron)
    for i in 1..=100 { report_as(ann, "r{i}", june_1, june_1 + 1h) }

    expect ann.post(
      "/batches",
      batch("1", "v1", new_year, new_year + 1h, [("fax", 1)], role: "r101"),
    ).status() == 409
    expect ann.get("/markers/fax").text_at("status") == "doubtful"
    expect json.decode<List<Text>>(ann.get("/report").json_at("unnamed_roles"))
      == List.filled_by(100, i => "r{i + 1}").sorted()

    report_as(ann, "r1", june_1 + 1h, june_1 + 2h)
    report_as(ann, none, june_1 + 1h, june_1 + 2h)
  })
}

test "when new roles race for an account's last place, only one gets it" {
  with_server(() => {
    ann = sign_up("ann")
    for i in 0..99 {
      _ = ann.post("/batches", batch("{i}", "v1", new_year, new_year + 1h, role: "r{i}"))
    }

    statuses = simulate(only: [], () => tasks.map_index(2, i => {
      ann.post("/batches", batch("last {i}", "v1", new_year, new_year + 1h, role: "last {i}"))
        .status()
    }))

    expect statuses.sorted() == [201, 409]
  })
}

test "a role gets no time from a batch that's refused, or that has none" {
  with_server(() => {
    ann = new_account(policy: web_and_cron)
    sent = batch("1", "v1", june_1, june_1 + 24h, [("nightly", 2)], role: "cron")
    for (body, status) in [
      (sent, 201),
      (sent, 200),
      (sent.replace(`"cron"`, `"web"`), 409),
      (sent.replace(`"cron"`, `"mail"`), 409),
      (batch("2", "v1", june_1, june_1 + 25h, role: "web"), 400),
      (batch("3", "v1", june_1, june_1, role: "web"), 201),
      (batch("4", "v1", june_1, june_1, role: "idle"), 201),
    ] {
      expect ann.post("/batches", body).status() == status
    }

    report = ann.get("/report")
    expect report.json_at("roles.0") == `{"role":"web","missed_seconds":86400}`
    expect report.json_at("unnamed_roles") == `["idle"]`
  })
}

test "whatever fails, a role's time is saved together with its batch's hits" {
  with_server(() => {
    ann = new_account(policy: SentPolicy { roles: [cron] })
    report_as(ann, none, june_1, june_1 + 24h)
    sent = batch("1", "v1", june_1, june_1 + 1h, [("fax", 1)], role: "cron")
    replies = simulate(() => tasks.map_index(2, _ => ann.post("/batches", sent)))

    marker = ann.get("/markers/fax")
    saved = (marker.int_at("hits"), marker.int_at("watched_seconds"))
    is_acknowledged = replies.any(reply => reply.end is :status(200 | 201))
    expect saved == (1, 3600) or (saved == (0, 0) and not is_acknowledged)
  })
}

test "nothing is proposed on the web servers' word after the cron machine has gone quiet" {
  with_server(() => {
    ann = new_account(policy: web_and_cron)
    report_as(ann, "web", june_1, june_1 + 24h)
    report_as(ann, "web", june_1 + 24h, june_1 + 48h)
    report_as(ann, "cron", june_1, june_1 + 6h)
    for _ in 0..2 {
      expect_both(ann, "watching", 21_600)
      expect removable(ann).is_empty()
      report = ann.get("/report")
      expect report.json_at("waiting") == `["fax","nightly"]`
      expect report.json_at("roles.0")
        == `{"role":"web","reported_until":"2026-06-03T00:00:00.000Z","missed_seconds":0}`
      expect report.json_at("roles.1")
        == `{"role":"cron","reported_until":"2026-06-01T06:00:00.000Z","missed_seconds":151200}`

      page = ann.get("/markers/fax")
      expect page.json_at("roles.0") == `{"role":"web","missed_seconds":0,"gaps":[]}`
      expect page.json_at("roles.1.gaps")
        == `[{"from":"2026-06-01T06:00:00.000Z","to":"2026-06-03T00:00:00.000Z"}]`
      expect marker_named(ann, "fax").body == page.body
      power_loss()
      start([])
    }

    report_as(ann, "cron", june_1 + 24h, june_1 + 48h)
    expect missed(ann, "/markers/fax") == [0, 64_800]
    expect waiting(ann) == "[]" and missed(ann, "/report") == [0, 0]
    expect ann.get("/report").json_at("removable")
      == `[{"functions":["fax"],"watched_seconds":108000},{"functions":["nightly"],"watched_seconds":108000}]`

    _ = put_policy(ann, SentPolicy {})
    expect ann.get("/report").json_at("unnamed_roles") == `["cron","web"]`
    expect ann.get("/report").json_at("removable")
      == `[{"functions":["fax"],"watched_seconds":172800},{"functions":["nightly"],"watched_seconds":172800}]`
  })
}

test "roles have to cover the same moments, and no other batch stands in for one" {
  with_server(() => {
    ann = new_account(policy: web_and_cron)
    report_as(ann, "web", june_1, june_1 + 24h)
    report_as(ann, "cron", june_1 + 24h, june_1 + 48h)
    for has_no_role in [false, true] {
      if has_no_role { report_as(ann, none, june_1, june_1 + 24h) }
      expect_both(ann, "watching", 0)
      expect missed(ann, "/report") == [86_400, 86_400]
        and missed(ann, "/markers/fax") == [86_400, 86_400]
    }

    misspelled = batch("1", "v1", june_1, june_1 + 24h, [("nightly", 1)], role: "Cron")
    expect ann.post("/batches", misspelled).status() == 201
    expect ann.get("/markers/nightly").text_at("status") == "rare"
    expect waiting(ann) == `["fax"]` and ann.get("/markers/fax").int_at("watched_seconds") == 0
    expect ann.get("/report").json_at("unnamed_roles") == `["Cron"]`
  })
}

test "roles may be on different releases, but each has to be registered and contain the marker" {
  with_server(() => {
    ann = new_account(policy: web_and_cron)
    _ = register(ann, "v2", ["fax", "nightly", "fresh"])
    _ = upload_calls(ann, ["fresh fax", "nightly"])
    report_as(ann, "web", june_1, june_1 + 24h, "v2")
    report_as(ann, "cron", june_1, june_1 + 24h, "v1")
    report = ann.get("/report")
    expect report.json_at("removable") == `[{"functions":["nightly"],"watched_seconds":86400}]`
    expect report.json_at("held")
      == `[{"function":"fax","callers":[{"function":"fresh","status":"watching","hits":0}]}]`
    expect ann.get("/markers/fresh").int_at("watched_seconds") == 0
    expect waiting(ann) == `["fresh"]` and missed(ann, "/report") == [0, 86_400]

    expect ann.delete("/releases/v1").status() == 204
    expect waiting(ann) == `["fax","fresh","nightly"]`
    expect ann.get("/report").text_at("roles.1.reported_until") == "2026-06-02T00:00:00.000Z"
    again = register(ann, "v1", ["fax", "nightly"])
    expect again.status() == 409 and again.text_at("error") == "release_has_past"
  })
}

test "a role is required only from its `from` up to its `until`" {
  with_server(() => {
    (from, until) = (june_1 + 24h, june_1 + 48h)
    (web_from, cron_from) = (SentRole { ..web, from }, SentRole { ..cron, from })
    (cron_until, cron_between) = (SentRole { ..cron, until }, SentRole { ..cron, from, until })
    ann = new_account(policy: SentPolicy { days: 4, roles: [web_from, cron_between] })
    report_as(ann, none, june_1, june_1 + 24h)
    report_as(ann, "web", june_1 + 24h, june_1 + 48h)
    report_as(ann, "web", june_1 + 48h, june_1 + 72h)
    report_as(ann, "cron", june_1 + 24h, june_1 + 48h)
    expect_both(ann, "watching", 259_200)
    expect waiting(ann) == "[]"

    _ = put_policy(ann, SentPolicy { days: 3, roles: [web_from, cron_between] })
    expect removable(ann) == [["fax"], ["nightly"]]

    _ = put_policy(ann, SentPolicy { days: 3, roles: [web_from, cron_from] })
    expect_both(ann, "watching", 172_800)
    expect waiting(ann) == `["fax","nightly"]` and missed(ann, "/report") == [0, 86_400]

    _ = put_policy(ann, SentPolicy { days: 3, roles: [web, cron_until] })
    expect_both(ann, "watching", 172_800)
    expect missed(ann, "/report") == [86_400, 86_400]
  })
}

test "a marker's page shows a role's latest 20 gaps, joined where they touch" {
  with_server(() => {
    ann = new_account(policy: web_and_cron)
    report_as(ann, "web", june_1, june_1 + 24h)
    for hour in 0..24 {
      report_as(ann, "cron", june_1 + 1h * hour, june_1 + 1h * hour + 30m)
    }

    report_as(ann, "web", june_1 + 24h, june_1 + 25h)
    page = ann.get("/markers/fax")
    expect page.int_at("roles.1.missed_seconds") == 46_800
      and page.int_at("roles.1.gaps.size") == 20
    expect page.json_at("roles.1.gaps.0")
      == `{"from":"2026-06-01T04:30:00.000Z","to":"2026-06-01T05:00:00.000Z"}`
    expect page.json_at("roles.1.gaps.19")
      == `{"from":"2026-06-01T23:30:00.000Z","to":"2026-06-02T01:00:00.000Z"}`
  })
}

test "a role that misses a microsecond keeps a day from counting, and the gap is shown" {
  with_server(() => {
    ann = new_account(policy: web_and_cron)
    report_as(ann, "web", june_1, june_1 + 24h)
    report_as(ann, "cron", june_1 + 1us, june_1 + 24h)
    expect_both(ann, "watching", 86_399)
    expect ann.get("/markers/fax").json_at("roles.1")
      == `{"role":"cron","missed_seconds":0,"gaps":[{"from":"2026-06-01T00:00:00.000Z","to":"2026-06-01T00:00:00.000001Z"}]}`
  })
}
