// The report on one part of the codebase.
import server/scenarios
import ../main { with_server }
import ../scenes {
  batch, cron, june_1, missed, new_account, put_policy, rare_callers, register, removable,
  report_as, report_path, SentPolicy, sign_up, upload_calls, watch_june_1,
}

with scenarios

test "a part is the functions whose names begin with exactly the prefix" {
  with_server(() => {
    ann = new_account(
      ["bill.fax", "bill.dial", "billing.old", "Bill.tax", "shop.cart"],
      ["bill.fax bill.dial", "billing.old", "Bill.tax", "shop.cart"],
    )
    watch_june_1(ann)

    part = ann.get(report_path("bill."))
    expect part.text_at("prefix") == "bill."
    expect part.json_at("removable")
      == `[{"functions":["bill.dial","bill.fax"],"watched_seconds":86400}]`
    expect removable(ann, "bill") == [["bill.dial", "bill.fax"], ["billing.old"]]
    for prefix in ["bill*", "ill.", " bill.", " ", "bill.fax.more"] {
      nothing = ann.get(report_path(prefix))
      expect nothing.status() == 200 and nothing.json_at("removable") == "[]"
      expect nothing.text_at("prefix") == prefix
    }

    full = ann.get("/report")
    expect full.int_at("removable.size") == 4 and not full.contains("prefix")
    expect ann.get(each("/report?prefix=", "/report?prefix", "/report?other=%FF")).body == full.body
  })
}

test "a prefix is percent-encoded text of up to 300 bytes" {
  with_server(() => {
    ann = sign_up("ann")
    names: List<Text> = ["./é/a.js:f", "./e/a.js:f"]
    _ = put_policy(ann, SentPolicy {})
    _ = register(ann, "v1", names)
    report_as(ann, none, june_1, june_1 + 24h)
    early = ann.get("/report?prefix=.%2F%C3%A9%2F")
    expect early.status() == 409 and early.text_at("error") == "no_call_list"
    expect ann.get(report_path("x".repeat(301))).status() == 400

    _ = upload_calls(ann, names)
    expect ann.get("/report?prefix=.%2F%C3%A9%2F").json_at("removable")
      == `[{"functions":["./é/a.js:f"],"watched_seconds":86400}]`
    expect removable(ann, "./é/a.js:f") == [["./é/a.js:f"]]
    expect ann.get("/report?prefix=a+b%2B").text_at("prefix") == "a b+"

    for longest in ["x".repeat(300), "é".repeat(150)] {
      expect ann.get(report_path(longest)).status() == 200
      expect ann.get(report_path(longest + "x")).status() == 400
    }

    for bad in [".%2F%C3", "%ZZ", "a&prefix=b"] {
      expect ann.get("/report?prefix={bad}").status() == 400
    }
  })
}

test "only a part's own calls join its groups, and only its own functions' time is shown" {
  with_server(() => {
    ann = new_account(["bill.a", "bill.b", "shop.pad"], ["bill.a shop.pad", "bill.b shop.pad"])
    watch_june_1(ann)
    _ = register(ann, "v2", ["bill.a", "bill.b"])
    report_as(ann, none, june_1 + 24h, june_1 + 48h, "v2")
    expect ann.get("/report").json_at("removable")
      == `[{"functions":["bill.a","bill.b","shop.pad"],"watched_seconds":86400}]`

    part = ann.get(report_path("bill."))
    expect part.json_at("removable")
      == `[{"functions":["bill.a"],"watched_seconds":172800},{"functions":["bill.b"],"watched_seconds":172800}]`
    expect not part.contains("shop.pad")
  })
}

// The pull request can't delete `shop.old`, so it would be left calling a function that's gone.
test "a caller outside the part holds what it calls, even if the full report proposes it" {
  with_server(() => {
    ann = new_account(
      ["bill.a", "bill.b", "bill.c", "shop.old"],
      ["bill.a shop.old bill.b", "shop.old bill.b", "bill.b bill.c"],
    )
    watch_june_1(ann)
    expect removable(ann) == [["bill.a", "bill.b", "bill.c", "shop.old"]]
    expect removable(ann, "bill.") == [["bill.a"]]

    part = ann.get(report_path("bill."))
    expect part.int_at("held.size") == 2
    expect part.json_at("held.0")
      == `{"function":"bill.b","callers":[{"function":"shop.old","status":"silent","hits":0}]}`
    expect part.json_at("held.1")
      == `{"function":"bill.c","callers":[{"function":"bill.b","status":"silent","hits":0}]}`
  })
}

test "a part's report has each item of `rare_callers` that names one of its functions, whole" {
  with_server(() => {
    ann = new_account(
      ["shop.export", "mail.send", "bill.round", "shop.csv", "mail.sign"],
      ["main shop.export mail.send", "shop.export bill.round shop.csv", "mail.send mail.sign"],
    )
    watch_june_1(ann, [("shop.export", 2), ("mail.send", 2)])

    part = ann.get(report_path("bill."))
    expect part.json_at("removable") == "[]" and part.int_at("held.size") == 1
    expect part.text_at("held.0.function") == "bill.round"
    expect part.int_at("held.0.callers.size") == 1
    expect part.text_at("held.0.callers.0.function") == "shop.export"
    expect part.text_at("held.0.callers.0.status") == "rare"
    expect rare_callers(ann, "bill.") == ["shop.export: bill.round shop.csv"]
    expect part.json_at("rare_callers.0") == ann.get("/report").json_at("rare_callers.0")

    expect rare_callers(ann, "mail.send") == ["mail.send: mail.sign"]
    expect rare_callers(ann, "main").is_empty()
  })
}

test "code that only the full report proposes doesn't hide a rare caller from a part's" {
  with_server(() => {
    ann = new_account(
      ["bill.export", "bill.round", "shop.old"],
      ["bill.export bill.round", "shop.old bill.round"],
    )
    watch_june_1(ann, [("bill.export", 1)])
    expect rare_callers(ann) == ["bill.export: bill.round"]
    expect rare_callers(ann, "bill.") == rare_callers(ann)
  })
}

test "a part's report says what each role missed for its own waiting functions" {
  with_server(() => {
    ann = new_account(["bill.a"], ["bill.a", "shop.b"], SentPolicy { roles: [cron] })
    _ = register(ann, "v2", ["bill.a", "shop.b"])
    report_as(ann, "web", june_1, june_1 + 24h, "v2")
    report_as(ann, "cron", june_1, june_1 + 18h, "v1")

    cases: List<(Str?, Str, Int)> = [
      (none, `["bill.a","shop.b"]`, 86_400),
      ("bill.", `["bill.a"]`, 21_600),
      ("mail.", "[]", 0),
    ]

    for (prefix, functions, seconds) in cases {
      report = ann.get(report_path(prefix))
      expect report.json_at("waiting") == functions
      expect missed(ann, report_path(prefix)) == [seconds]
      expect report.text_at("roles.0.reported_until") == "2026-06-01T18:00:00.000Z"
      expect report.json_at("unnamed_roles") == `["web"]`
    }
  })
}

test "a part has only its own doubtful and unlisted functions, but every warning" {
  with_server(() => {
    ann = new_account(["bill.a", "bill.b", "shop.a", "shop.b"], ["main"])
    watch_june_1(ann, [("Bill.c", 1)])
    too_long = batch("2", "v1", june_1, june_1 + 25h, [("bill.a", 1), ("shop.a", 1)])
    expect ann.post("/batches", too_long).status() == 400
    report_as(ann, none, june_1, june_1 + 24h, "v9")

    part = ann.get(report_path("bill."))
    expect part.json_at("doubtful") == `["bill.a"]` and part.json_at("unlisted") == `["bill.b"]`
    expect part.json_at("unknown_markers") == `["Bill.c"]`
    expect part.json_at("unregistered_releases") == `["v9"]`
    expect part.text_at("calls_uploaded_at") == ann.get("/report").text_at("calls_uploaded_at")
  })
}

test "dead functions that call each other across parts can only go by the full report" {
  with_server(() => {
    ann = new_account(["bill.a", "shop.b"], ["bill.a shop.b", "shop.b bill.a"])
    watch_june_1(ann)
    expect ann.get("/report").json_at("removable")
      == `[{"functions":["bill.a","shop.b"],"watched_seconds":86400}]`

    expect removable(ann, "bill.").is_empty() and removable(ann, "shop.").is_empty()
    expect ann.get(report_path("bill.")).json_at("held")
      == `[{"function":"bill.a","callers":[{"function":"shop.b","status":"silent","hits":0}]}]`
    expect ann.get(report_path("shop.")).json_at("held")
      == `[{"function":"shop.b","callers":[{"function":"bill.a","status":"silent","hits":0}]}]`
  })
}
