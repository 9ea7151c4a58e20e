// These tests run the real server on a simulated network, disk and clock.
import server/access_test { Customer }
import server/request_search
import server/scenarios { anonymous, day, power_loss, Reply, start, TestClient }
import server/two_worlds
import ./scenes {
  batch, correct, cron, january_31, june_1, log_in, marker_named, missed, new_account, new_server,
  new_year, put_policy, rare_callers, register, removable, report_as, report_path, SentDate,
  SentPolicy, SentRole, sign_up, upload_calls, watch_june_1,
}

with scenarios

pub fn with_server(scenario: fn()) { scenarios.run(main, scenario) }

test "a call list replaces the last one" {
  with_server(() => {
    ann = sign_up("ann")
    expect ann.get("/calls").status() == 404
    expect upload_calls(ann, ["main a b", "a b"]).status() == 204
    expect upload_calls(ann, ["main a"]).status() == 204
    expect ann.put("/calls", `{"functions":[{"name":"main","call":["b"]}]}`).status() == 400
    expect ann.get("/calls").body == `{"functions":[{"name":"main","calls":["a"]}]}`
  })
}

test "the report proposes a group once it's watched enough, and takes it back for a late hit" {
  with_server(() => {
    ann = sign_up("ann")
    expect ann.get("/report").text_at("error") == "no_call_list"
    _ = put_policy(ann, SentPolicy { days: 2, month_ends: 1 })
    _ = register(ann, "v1", ["fax", "dial", "vat", "typo"])
    _ = register(ann, "v0", ["dial"])
    _ = upload_calls(ann, ["main vat", "fax dial vat", "dial fax"])
    _ = ann.post("/batches", batch("1", "v0", new_year, new_year + 1h))
    _ = ann.post("/batches", batch("2", "v1", january_31 - 24h, january_31))
    expect ann.get("/report").json_at("removable") == "[]"

    _ = ann.post("/batches", batch("3", "v1", january_31, january_31 + 24h))
    ready = ann.get("/report")
    expect ready.json_at("removable") == `[{"functions":["dial","fax"],"watched_seconds":172800}]`
    expect ready.json_at("held")
      == `[{"function":"vat","callers":[{"function":"main","status":"unmarked","hits":0}]}]`
    expect ready.json_at("unlisted") == `["typo"]`

    // A hit counts even from a release that nobody registered.
    _ = ann.post("/batches", batch("4", "hotfix", new_year + 1h, new_year + 2h, [("fax", 1)]))
    later = ann.get("/report")
    expect later.json_at("removable") == "[]"
    expect later.text_at("held.0.function") == "dial" and later.int_at("held.0.callers.0.hits") == 1
    expect later.text_at("rare_callers.0.callers.0.function") == "fax"
    expect later.json_at("rare_callers.0.keep_alive.0")
      == `{"function":"dial","status":"silent","hits":0}`

    _ = ann.post("/batches", batch("5", "v1", new_year + 2h, new_year + 3h, [("fax", 10)]))
    expect ann.get("/report").json_at("rare_callers") == "[]"
  })
}

test "the report warns of a marker that no release contains" {
  with_server(() => {
    ann = new_account(["nightly"])
    watch_june_1(ann, [("Nightly", 3)])
    expect removable(ann) == [["nightly"]]
    expect ann.get("/report").json_at("unknown_markers") == `["Nightly"]`

    _ = register(ann, "v2", ["Nightly"])
    expect ann.get("/report").json_at("unknown_markers") == "[]"
  })
}

test "a rare caller keeps its busy helper alive, unless something else calls that" {
  with_server(() => {
    calls: List<Text> = ["main export", "export row", "row pad"]
    ann = new_account(["export", "row", "pad"], calls)
    watch_june_1(ann, [("export", 2), ("row", 5000)])
    expect rare_callers(ann) == ["export: pad row"] and removable(ann).is_empty()

    report = ann.get("/report")
    expect report.text_at("rare_callers.0.keep_alive.0.status") == "silent"
    expect report.text_at("rare_callers.0.keep_alive.1.status") == "busy"
    expect report.int_at("rare_callers.0.keep_alive.1.hits") == 5000

    expect upload_calls(ann, calls + [each("main row", "*row")]).status() == 204
    expect rare_callers(ann).is_empty()
  })
}

test "an entry point isn't put down to a rare caller, but can still be removed" {
  with_server(() => {
    calls: List<Text> = ["main restart serve", "restart main flush", "old"]
    ann = new_account(["restart", "serve", "flush", "old"], calls)
    watch_june_1(ann, [("restart", 1), ("serve", 5000)])
    expect rare_callers(ann) == ["restart: flush main restart serve"]
      and removable(ann) == [["old"]]

    expect upload_calls(ann, ["*main restart serve", "restart main flush", "*old"]).status() == 204
    expect rare_callers(ann) == ["restart: flush"] and removable(ann) == [["old"]]
  })
}

test "one entry that says so makes an entry point, and the list is shown as it was sent" {
  with_server(() => {
    ann = new_account(["export"], [])
    watch_june_1(ann, [("export", 1)])
    listed = [
      `{"name":"export","calls":["a","b"]}`,
      `{"name":"a","calls":[],"entry":true}`,
      `{"name":"a","calls":[],"entry":false}`,
      `{"name":"b","calls":[],"entry":false}`,
    ]

    body = "\{\"functions\":[{listed.join(",")}]}"
    expect ann.put("/calls", body).status() == 204
    power_loss()
    start([])
    expect ann.get("/calls").body == body and rare_callers(ann) == ["export: b"]
  })
}

test "a part is the functions whose names begin with exactly the prefix" {
  with_server(() => {
    ann = new_account(
      ["bill.fax", "bill.dial", "billing.old", "Bill.tax", "shop.cart"],
      ["bill.fax bill.dial", "billing.old", "Bill.tax", "shop.cart"],
    )
    watch_june_1(ann)

    part = ann.get(report_path("bill."))
    expect part.text_at("prefix") == "bill."
    expect part.json_at("removable")
      == `[{"functions":["bill.dial","bill.fax"],"watched_seconds":86400}]`
    expect removable(ann, "bill") == [["bill.dial", "bill.fax"], ["billing.old"]]
    for prefix in ["bill*", "ill.", " bill.", " ", "bill.fax.more"] {
      nothing = ann.get(report_path(prefix))
      expect nothing.status() == 200 and nothing.json_at("removable") == "[]"
      expect nothing.text_at("prefix") == prefix
    }

    full = ann.get("/report")
    expect full.int_at("removable.size") == 4 and not full.contains("prefix")
    expect ann.get(each("/report?prefix=", "/report?prefix", "/report?other=%FF")).body == full.body
  })
}

test "only a part's own calls join its groups, and only its own functions' time is shown" {
  with_server(() => {
    ann = new_account(["bill.a", "bill.b", "shop.pad"], ["bill.a shop.pad", "bill.b shop.pad"])
    watch_june_1(ann)
    _ = register(ann, "v2", ["bill.a", "bill.b"])
    report_as(ann, none, june_1 + 24h, june_1 + 48h, "v2")
    expect ann.get("/report").json_at("removable")
      == `[{"functions":["bill.a","bill.b","shop.pad"],"watched_seconds":86400}]`

    part = ann.get(report_path("bill."))
    expect part.json_at("removable")
      == `[{"functions":["bill.a"],"watched_seconds":172800},{"functions":["bill.b"],"watched_seconds":172800}]`
    expect not part.contains("shop.pad")
  })
}

// The pull request can't delete `shop.old`, so it would be left calling a function that's gone.
test "a caller outside the part holds what it calls, even if the full report proposes it" {
  with_server(() => {
    ann = new_account(
      ["bill.a", "bill.b", "bill.c", "shop.old"],
      ["bill.a shop.old bill.b", "shop.old bill.b", "bill.b bill.c"],
    )
    watch_june_1(ann)
    expect removable(ann) == [["bill.a", "bill.b", "bill.c", "shop.old"]]
    expect removable(ann, "bill.") == [["bill.a"]]

    part = ann.get(report_path("bill."))
    expect part.int_at("held.size") == 2
    expect part.json_at("held.0")
      == `{"function":"bill.b","callers":[{"function":"shop.old","status":"silent","hits":0}]}`
    expect part.json_at("held.1")
      == `{"function":"bill.c","callers":[{"function":"bill.b","status":"silent","hits":0}]}`
  })
}

test "a part's report has each item of `rare_callers` that names one of its functions, whole" {
  with_server(() => {
    ann = new_account(
      ["shop.export", "mail.send", "bill.round", "shop.csv", "mail.sign"],
      ["main shop.export mail.send", "shop.export bill.round shop.csv", "mail.send mail.sign"],
    )
    watch_june_1(ann, [("shop.export", 2), ("mail.send", 2)])

    part = ann.get(report_path("bill."))
    expect part.json_at("removable") == "[]" and part.int_at("held.size") == 1
    expect part.text_at("held.0.function") == "bill.round"
    expect part.int_at("held.0.callers.size") == 1
    expect part.text_at("held.0.callers.0.function") == "shop.export"
    expect part.text_at("held.0.callers.0.status") == "rare"
    expect rare_callers(ann, "bill.") == ["shop.export: bill.round shop.csv"]
    expect part.json_at("rare_callers.0") == ann.get("/report").json_at("rare_callers.0")

    expect rare_callers(ann, "mail.send") == ["mail.send: mail.sign"]
    expect rare_callers(ann, "main").is_empty()
  })
}

test "code that only the full report proposes doesn't hide a rare caller from a part's" {
  with_server(() => {
    ann = new_account(
      ["bill.export", "bill.round", "shop.old"],
      ["bill.export bill.round", "shop.old bill.round"],
    )
    watch_june_1(ann, [("bill.export", 1)])
    expect rare_callers(ann) == ["bill.export: bill.round"]
    expect rare_callers(ann, "bill.") == rare_callers(ann)
  })
}

test "a part's report says what each role missed for its own waiting functions" {
  with_server(() => {
    ann = new_account(["bill.a"], ["bill.a", "shop.b"], SentPolicy { roles: [cron] })
    _ = register(ann, "v2", ["bill.a", "shop.b"])
    report_as(ann, "web", june_1, june_1 + 24h, "v2")
    report_as(ann, "cron", june_1, june_1 + 18h, "v1")

    cases: List<(Str?, Str, Int)> = [
      (none, `["bill.a","shop.b"]`, 86_400),
      ("bill.", `["bill.a"]`, 21_600),
      ("mail.", "[]", 0),
    ]

    for (prefix, functions, seconds) in cases {
      report = ann.get(report_path(prefix))
      expect report.json_at("waiting") == functions
      expect missed(ann, report_path(prefix)) == [seconds]
      expect report.text_at("roles.0.reported_until") == "2026-06-01T18:00:00.000Z"
      expect report.json_at("unnamed_roles") == `["web"]`
    }
  })
}

test "a part has only its own doubtful and unlisted functions, but every warning" {
  with_server(() => {
    ann = new_account(["bill.a", "bill.b", "shop.a", "shop.b"], ["main"])
    watch_june_1(ann, [("Bill.c", 1)])
    too_long = batch("2", "v1", june_1, june_1 + 25h, [("bill.a", 1), ("shop.a", 1)])
    expect ann.post("/batches", too_long).status() == 400
    report_as(ann, none, june_1, june_1 + 24h, "v9")

    part = ann.get(report_path("bill."))
    expect part.json_at("doubtful") == `["bill.a"]` and part.json_at("unlisted") == `["bill.b"]`
    expect part.json_at("unknown_markers") == `["Bill.c"]`
    expect part.json_at("unregistered_releases") == `["v9"]`
    expect part.text_at("calls_uploaded_at") == ann.get("/report").text_at("calls_uploaded_at")
  })
}

test "a prefix is percent-encoded text of up to 300 bytes" {
  with_server(() => {
    ann = sign_up("ann")
    names: List<Text> = ["./é/a.js:f", "./e/a.js:f"]
    _ = put_policy(ann, SentPolicy {})
    _ = register(ann, "v1", names)
    report_as(ann, none, june_1, june_1 + 24h)
    early = ann.get("/report?prefix=.%2F%C3%A9%2F")
    expect early.status() == 409 and early.text_at("error") == "no_call_list"
    expect ann.get(report_path("x".repeat(301))).status() == 400

    _ = upload_calls(ann, names)
    expect ann.get("/report?prefix=.%2F%C3%A9%2F").json_at("removable")
      == `[{"functions":["./é/a.js:f"],"watched_seconds":86400}]`
    expect removable(ann, "./é/a.js:f") == [["./é/a.js:f"]]
    expect ann.get("/report?prefix=a+b%2B").text_at("prefix") == "a b+"

    for longest in ["x".repeat(300), "é".repeat(150)] {
      expect ann.get(report_path(longest)).status() == 200
      expect ann.get(report_path(longest + "x")).status() == 400
    }

    for bad in [".%2F%C3", "%ZZ", "a&prefix=b"] {
      expect ann.get("/report?prefix={bad}").status() == 400
    }
  })
}

// The tests below find each route by themselves. If one of them can't make a request work, send
// that route one here.
fn set_up_customer(name: Str) -> Customer {
  (owner, spare) = (sign_up(name), log_in(name))
  _ = register(owner, "{name}-1", ["{name}.old", "{name}.rare"])
  _ = owner.post(
    "/batches",
    batch(
      "1",
      "{name}-1",
      new_year,
      new_year + 24h,
      [("{name}.rare", 1), ("{name}.busy", 99)],
      role: "{name}-cron",
    ),
  )
  _ = put_policy(owner, SentPolicy {
    dates: [SentDate { name: "{name}'s audit", date: "2027-01-01" }],
    roles: [
      SentRole { name: "{name}-cron", from: new_year - day * 365, until: new_year + day * 365 },
    ],
  })

  _ = upload_calls(owner, [
    "*{name}.busy {name}.rare {name}.log",
    "{name}.rare {name}.helper",
    "{name}.old",
  ])
  _ = correct(owner, "{name}-1", ["{name}.old", "{name}.rare"])
  _ = owner.put("/releases/{name}-2", `{"markers":[],"correction":false}`)
  _ = owner.get("/markers/{name}.rare")
  _ = marker_named(owner, "{name}.rare")
  (server, _) = new_server(owner)
  Customer {
    people: [owner, server],
    refused: [(server, "/* except /batches /join /login /healthz")],
    leavers: [(spare, spare.new_request("POST", "/logout", ""))],
  }
}

test "each route keeps customers apart" {
  set_time_limit(5m)
  access_test.run(with_server, set_up_customer)
}

// This fails if a generated request breaks a rule in state.stet, causes a panic or gets a 500.
test "no sequence of requests breaks a rule" (seed: request_search.Seed) {
  request_search.run(with_server, seed, set_up_customer)
}

test "nobody else can tell that Ann has a release" {
  two_worlds.run(with_server, worlds => {
    (ann, bo) = (set_up_customer("ann").people[0], set_up_customer("bo").people[0])
    _ = worlds.secretly(owner: ann, outsiders: [bo, anonymous()], () => register(ann, "v2", ["f"]))
  })
}

// Everything that an account can save, under names that any other account may use too.
fn save_evidence(client: TestClient, hits: Int) -> Reply {
  _ = register(client, "v2", ["f", "g", "only_{hits}"])
  _ = put_policy(client, SentPolicy { rare_hits: hits, roles: [cron] })
  _ = upload_calls(client, ["f g", "only_{hits}"])
  _ = new_server(client)
  _ = client.post("/batches", batch("3", "v2", new_year, new_year + 25h, [("doubt_{hits}", 1)]))
  _ = client.post("/batches", batch("4", "v2", new_year, new_year + 12h * hits, role: "cron"))
  _ = client.post("/batches", batch("5", "v2", new_year, new_year + 1h, role: "role_{hits}"))
  client.post("/batches", batch("2", "v2", new_year, new_year + 12h * hits, [
    ("f", hits),
    ("hit_{hits}", 1),
  ]))
}

test "nobody else can tell what Ann has saved, even by using the same names" {
  set_time_limit(120s)
  two_worlds.run(with_server, worlds => {
    (ann, bo) = (set_up_customer("ann").people[0], set_up_customer("bo").people[0])
    _ = worlds.secretly(owner: ann, outsiders: [bo, anonymous()], () => save_evidence(ann, 2))
    expect save_evidence(bo, 1).status() == 201
    worlds.also_get([
      "/markers/only_2", "/markers/hit_2", "/marker?function=only_2", "/marker?function=hit_2",
      "/markers/doubt_2", "/marker?function=doubt_2", "/report?prefix=only_2",
    ])
  })
}
