// The call list, and the report on the whole codebase.
import server/scenarios { power_loss, start }
import ../main { with_server }
import ../scenes {
  batch, january_31, june_1, new_account, new_year, put_policy, rare_callers, register, removable,
  SentPolicy, sign_up, upload_calls, watch_june_1,
}

with scenarios

test "a call list replaces the last one" {
  with_server(() => {
    ann = sign_up("ann")
    expect ann.get("/calls").status() == 404
    expect upload_calls(ann, ["main a b", "a b"]).status() == 204
    expect upload_calls(ann, ["main a"]).status() == 204
    expect ann.put("/calls", `{"functions":[{"name":"main","call":["b"]}]}`).status() == 400
    expect ann.get("/calls").body == `{"functions":[{"name":"main","calls":["a"]}]}`
  })
}

test "one entry that says so makes an entry point, and the list is shown as it was sent" {
  with_server(() => {
    ann = new_account(["export"], [])
    watch_june_1(ann, [("export", 1)])
    listed = [
      `{"name":"export","calls":["a","b"]}`,
      `{"name":"a","calls":[],"entry":true}`,
      `{"name":"a","calls":[],"entry":false}`,
      `{"name":"b","calls":[],"entry":false}`,
    ]

    body = "\{\"functions\":[{listed.join(",")}]}"
    expect ann.put("/calls", body).status() == 204
    power_loss()
    start([])
    expect ann.get("/calls").body == body and rare_callers(ann) == ["export: b"]
  })
}

test "the report proposes a group once it's watched enough, and takes it back for a late hit" {
  with_server(() => {
    ann = sign_up("ann")
    expect ann.get("/report").text_at("error") == "no_call_list"
    _ = put_policy(ann, SentPolicy { days: 2, month_ends: 1 })
    _ = register(ann, "v1", ["fax", "dial", "vat", "typo"])
    _ = register(ann, "v0", ["dial"])
    _ = upload_calls(ann, ["main vat", "fax dial vat", "dial fax"])
    _ = ann.post("/batches", batch("1", "v0", new_year, new_year + 1h))
    _ = ann.post("/batches", batch("2", "v1", january_31 - 24h, january_31))
    expect ann.get("/report").json_at("removable") == "[]"

    _ = ann.post("/batches", batch("3", "v1", january_31, january_31 + 24h))
    ready = ann.get("/report")
    expect ready.json_at("removable") == `[{"functions":["dial","fax"],"watched_seconds":172800}]`
    expect ready.json_at("held")
      == `[{"function":"vat","callers":[{"function":"main","status":"unmarked","hits":0}]}]`
    expect ready.json_at("unlisted") == `["typo"]`

    // A hit counts even from a release that nobody registered.
    _ = ann.post("/batches", batch("4", "hotfix", new_year + 1h, new_year + 2h, [("fax", 1)]))
    later = ann.get("/report")
    expect later.json_at("removable") == "[]"
    expect later.text_at("held.0.function") == "dial" and later.int_at("held.0.callers.0.hits") == 1
    expect later.text_at("rare_callers.0.callers.0.function") == "fax"
    expect later.json_at("rare_callers.0.keep_alive.0")
      == `{"function":"dial","status":"silent","hits":0}`

    _ = ann.post("/batches", batch("5", "v1", new_year + 2h, new_year + 3h, [("fax", 10)]))
    expect ann.get("/report").json_at("rare_callers") == "[]"
  })
}

test "the report warns of a marker that no release contains" {
  with_server(() => {
    ann = new_account(["nightly"])
    watch_june_1(ann, [("Nightly", 3)])
    expect removable(ann) == [["nightly"]]
    expect ann.get("/report").json_at("unknown_markers") == `["Nightly"]`

    _ = register(ann, "v2", ["Nightly"])
    expect ann.get("/report").json_at("unknown_markers") == "[]"
  })
}

test "a rare caller keeps its busy helper alive, unless something else calls that" {
  with_server(() => {
    calls: List<Text> = ["main export", "export row", "row pad"]
    ann = new_account(["export", "row", "pad"], calls)
    watch_june_1(ann, [("export", 2), ("row", 5000)])
    expect rare_callers(ann) == ["export: pad row"] and removable(ann).is_empty()

    report = ann.get("/report")
    expect report.text_at("rare_callers.0.keep_alive.0.status") == "silent"
    expect report.text_at("rare_callers.0.keep_alive.1.status") == "busy"
    expect report.int_at("rare_callers.0.keep_alive.1.hits") == 5000

    expect upload_calls(ann, calls + [each("main row", "*row")]).status() == 204
    expect rare_callers(ann).is_empty()
  })
}

test "an entry point isn't put down to a rare caller, but can still be removed" {
  with_server(() => {
    calls: List<Text> = ["main restart serve", "restart main flush", "old"]
    ann = new_account(["restart", "serve", "flush", "old"], calls)
    watch_june_1(ann, [("restart", 1), ("serve", 5000)])
    expect rare_callers(ann) == ["restart: flush main restart serve"]
      and removable(ann) == [["old"]]

    expect upload_calls(ann, ["*main restart serve", "restart main flush", "*old"]).status() == 204
    expect rare_callers(ann) == ["restart: flush"] and removable(ann) == [["old"]]
  })
}

test "a marker in a long-running `main` swallows the other rare callers" {
  with_server(() => {
    calls: List<Text> = ["*main serve", "serve export", "export row"]
    markers: List<Text> = ["serve", "export", "row"]
    hits: List<(Text, Int)> = [("serve", 5000), ("export", 2)]
    if each(true, false) {
      ann = new_account(markers + ["main"], calls)
      watch_june_1(ann, hits + [("main", 1)])
      expect rare_callers(ann) == ["export main: export row serve"]
    } else {
      ann = new_account(markers, calls)
      watch_june_1(ann, hits)
      expect rare_callers(ann) == ["export: row"]
    }
  })
}

test "a new function inherits the silence of a deleted one with the same name" {
  with_server(() => {
    ann = new_account()
    watch_june_1(ann)
    _ = register(ann, "v2", ["nightly"])
    _ = upload_calls(ann, ["nightly"])
    expect ann.post("/batches", batch("2", "v2", june_1 + 24h, june_1 + 48h)).status() == 201
    report = ann.get("/report")
    expect report.json_at("removable") == `[{"functions":["nightly"],"watched_seconds":172800}]`
    expect report.json_at("unlisted") == `["fax"]`

    _ = register(ann, "v3", ["fax", "nightly"])
    _ = upload_calls(ann, ["fax", "nightly"])
    expect ann.get("/report").json_at("removable.0")
      == `{"functions":["fax"],"watched_seconds":86400}`
  })
}

test "nothing warns that the call list is older than the code" {
  with_server(() => {
    ann = new_account()
    _ = register(ann, "v2", ["fax", "nightly", "fresh"])
    sent = batch("1", "v2", june_1, june_1 + 24h, [("fresh", 5000)])
    expect ann.post("/batches", sent).status() == 201
    expect ann.get("/markers/fresh").text_at("status") == "busy"
    expect not ann.get("/report").contains("fresh") and removable(ann) == [["fax"], ["nightly"]]
  })
}
