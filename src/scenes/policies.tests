// Saving and showing a policy.
import server/scenarios
import ../main { with_server }
import ../scenes {
  cron, june_1, new_account, put_policy, removable, report_as, SentPolicy, SentRole, sign_up,
  waiting, web,
}

with scenarios

test "a policy is replaced whole, and a bad one changes nothing" {
  with_server(() => {
    ann = sign_up("ann")
    expect ann.get("/policy").int_at("days") == 90
    expect ann.put("/policy", `{"days":7,"month_ends":0}`).status() == 200
    expect ann.put("/policy", `{"days":30,"time_zone":"Asia/Tokyo"}`).status() == 200
    expect ann.put("/policy", `{"days":0}`).status() == 400
    expect ann.put("/policy", `{"time_zone":"Tokyo"}`).text_at("error") == "unknown_zone"
    expect ann.put("/policy", `{"dates":[{"name":"audit","date":"2027-02-29"}]}`).status() == 400

    saved = ann.get("/policy")
    expect saved.int_at("days") == 30 and saved.int_at("month_ends") == 2
  })
}

test "a policy's roles are kept as they were sent, and bad ones change nothing" {
  with_server(() => {
    ann = sign_up("ann")
    expect ann.get("/policy").json_at("roles") == "[]"
    eleven = List.filled_by(11, i => SentRole { name: "r{i}" })
    expect put_policy(ann, SentPolicy { roles: copy eleven[..10] }).status() == 200

    bounded = SentRole { name: "cron", from: june_1, until: june_1 + 1us }
    expect put_policy(ann, SentPolicy { roles: [web, bounded] }).status() == 200
    bad: List<List<SentRole>> = [
      [web, cron, web],
      eleven,
      [SentRole { ..bounded, until: june_1 }],
      [SentRole { ..bounded, from: june_1 + 1ms }],
      [SentRole { name: "" }],
    ]

    for roles in bad { expect put_policy(ann, SentPolicy { roles }).status() == 400 }

    expect ann.get("/policy").json_at("roles")
      == `[{"name":"web"},{"name":"cron","from":"2026-06-01T00:00:00.000Z","until":"2026-06-01T00:00:00.000001Z"}]`
  })
}

test "a policy that leaves out its roles drops them" {
  with_server(() => {
    ann = new_account(policy: SentPolicy { roles: [cron] })
    report_as(ann, "web", june_1, june_1 + 24h)
    expect waiting(ann) == `["fax","nightly"]`

    expect ann.put("/policy", `{"days": 1, "month_ends": 0}`).status() == 200
    expect ann.get("/policy").json_at("roles") == "[]" and removable(ann) == [["fax"], ["nightly"]]
  })
}
