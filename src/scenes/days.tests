// When a month end or a named date counts for a marker.
import server/scenarios
import ../main { with_server }
import ../scenes {
  batch, cron, expect_both, february_28, january_31, june_30, missed, new_account, put_policy,
  register, removable, report_as, SentDate, SentPolicy, waiting, web, web_and_cron,
}

with scenarios

test "a marker shows its month ends and named dates, and what it still lacks" {
  with_server(() => {
    payroll = SentDate { name: "payroll", date: "2027-02-28" }
    ann = new_account(["a", "b", "c"], policy: SentPolicy { month_ends: 2, dates: [payroll] })
    _ = ann.post("/batches", batch("1", "v1", january_31, january_31 + 24h, [
      ("b", 1),
      ("c", 0),
      ("d", 11),
    ]))
    _ = ann.post("/batches", batch("2", "v1", february_28, february_28 + 12h))

    waiting = ann.get("/markers/a")
    expect waiting.json_at("lacks") == `["month_ends","dates"]`
    expect waiting.json_at("month_ends.0")
      == `{"date":"2027-01-31","watched_seconds":86400,"counts":true}`
    expect waiting.json_at("dates")
      == `[{"name":"payroll","date":"2027-02-28","watched_seconds":43200,"counts":false}]`
    expect waiting.text_at("status") == "watching" and waiting.int_at("month_ends.size") == 2

    _ = ann.post("/batches", batch("3", "v1", february_28 + 12h, february_28 + 24h))
    first = ann.get("/markers?limit=3")
    expect [0, 1, 2].map(i => first.text_at("markers.{i}.status")) == ["silent", "rare", "silent"]
    expect first.int_at("markers.size") == 3 and first.int_at("markers.0.month_ends_watched") == 2

    // No release lists this marker, but its hits still count.
    rest = ann.get("/markers?limit=3&from={first.text_at("next")}")
    expect rest.text_at("markers.0.status") == "busy" and not rest.contains(`"next"`)
  })
}

test "the report waits for the month end in the client's own time zone" {
  with_server(() => {
    ann = new_account(["close_books"], policy: SentPolicy { month_ends: 1 })
    _ = ann.post("/batches", batch("1", "v1", january_31, january_31 + 24h))
    expect ann.get("/report").int_at("removable.size") == 1

    // In New York, January 31 goes on for five more hours.
    _ = put_policy(ann, SentPolicy { month_ends: 1, time_zone: "America/New_York" })
    expect ann.get("/report").json_at("removable") == "[]"
    expect ann.get("/markers/close_books").json_at("month_ends")
      == `[{"date":"2027-01-31","watched_seconds":68400,"counts":false}]`

    _ = ann.post("/batches", batch("2", "v1", january_31 + 24h, january_31 + 29h))
    expect ann.get("/report").int_at("removable.size") == 1
  })
}

test "the report allows the client's gap in a month end, and not a second more" {
  with_server(() => {
    ann = new_account(["close_books"], policy: SentPolicy { month_ends: 1 })
    _ = ann.post("/batches", batch("1", "v1", january_31 - 12h, january_31 + 12h))
    _ = ann.post("/batches", batch("2", "v1", january_31 + 12h + 60s, january_31 + 24h))

    for (gap, counts) in [(0, false), (59, false), (60, true)] {
      _ = put_policy(ann, SentPolicy { month_ends: 1, allowed_gap_seconds: gap })
      expect ann.get("/report").int_at("removable.size") == if counts { 1 } else { 0 }
      expect ann.get("/markers/close_books").json_at("month_ends.0.counts") == "{counts}"
    }
  })
}

test "the allowed gap is for a day as a whole, and not for each role" {
  with_server(() => {
    policy = SentPolicy { ..web_and_cron, month_ends: 1, allowed_gap_seconds: 60 }
    ann = new_account(policy: policy)
    for role in ["web", "cron"] { report_as(ann, role, june_30 - 24h, june_30) }

    report_as(ann, "web", june_30 + 40s, june_30 + 24h)
    report_as(ann, "cron", june_30, june_30 + 12h)
    report_as(ann, "cron", june_30 + 12h + 40s, june_30 + 24h)
    expect_both(ann, "watching", 172_720)
    for function in ["fax", "nightly"] {
      page = ann.get("/markers/{function}")
      expect page.json_at("lacks") == `["month_ends"]`
      expect page.json_at("month_ends")
        == `[{"date":"2026-06-30","watched_seconds":86320,"counts":false}]`
    }

    expect waiting(ann) == `["fax","nightly"]` and missed(ann, "/report") == [40, 40]

    _ = put_policy(ann, SentPolicy { ..policy, allowed_gap_seconds: 80 })
    expect removable(ann) == [["fax"], ["nightly"]]
  })
}

const with_an_hours_gap = SentPolicy { month_ends: 1, allowed_gap_seconds: 3_600 }

test "a day doesn't count for a marker until its last moment, or a later one, does" {
  with_server(() => {
    audit = SentDate { name: "audit", date: "2026-06-30" }
    ann = new_account(policy: SentPolicy { ..with_an_hours_gap, dates: [audit] })
    report_as(ann, none, june_30 - 24h, june_30)
    report_as(ann, none, june_30, june_30 + 23h)
    for has_empty_batch in [false, true] {
      if has_empty_batch { report_as(ann, none, june_30 + 48h, june_30 + 48h) }
      expect_both(ann, "watching", 169_200)
      for function in ["fax", "nightly"] {
        page = ann.get("/markers/{function}")
        expect page.json_at("lacks") == `["month_ends","dates"]`
        expect page.json_at("month_ends")
          == `[{"date":"2026-06-30","watched_seconds":82800,"counts":false}]`
        expect page.json_at("dates")
          == `[{"name":"audit","date":"2026-06-30","watched_seconds":82800,"counts":false}]`
      }

      expect waiting(ann) == "[]"
    }

    _ = register(ann, "v2", ["fax"])
    report_as(ann, none, june_30 + 24h, june_30 + 24h + 1m, "v2")
    expect ann.get("/report").json_at("removable")
      == `[{"functions":["fax"],"watched_seconds":169260}]`
    expect ann.get("/markers/nightly").text_at("status") == "watching"

    report_as(ann, none, june_30 + 23h + 30m, june_30 + 24h)
    expect ann.get("/report").json_at("removable")
      == `[{"functions":["fax"],"watched_seconds":171060},{"functions":["nightly"],"watched_seconds":171000}]`
  })
}

test "a day isn't over until every role has reported its end" {
  with_server(() => {
    ann = new_account(policy: SentPolicy { ..with_an_hours_gap, roles: [web, cron] })
    for from in [june_30 - 24h, june_30, june_30 + 24h] { report_as(ann, "web", from, from + 24h) }

    report_as(ann, "cron", june_30 - 24h, june_30)
    report_as(ann, "cron", june_30, june_30 + 23h + 30m)
    expect_both(ann, "watching", 171_000)
    expect waiting(ann) == `["fax","nightly"]` and missed(ann, "/report") == [0, 88_200]

    report_as(ann, "cron", june_30 + 24h, june_30 + 25h)
    expect_both(ann, "silent", 174_600)
    expect removable(ann) == [["fax"], ["nightly"]]
  })
}
