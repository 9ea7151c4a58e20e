// What GET /servers shows of each server.
import server/scenarios { day, power_loss, start }
import ../main { with_server }
import ../scenes { batch, june_1, new_account, new_year, sign_up }

with scenarios

test "a server is listed with its latest batch, whichever arrived last" {
  with_server(() => {
    ann = sign_up("ann")
    for body in [
      batch("1", "v1", new_year, new_year + 1h),
      batch("3", "v2", new_year + 2h, new_year + 3h),
      batch("2", "v1", new_year + 1h, new_year + 2h),
    ] {
      _ = ann.post("/batches", body)
    }

    expect ann.get("/servers").json_at("servers")
      == `[{"server":"web","release":"v2","reported_until":"2027-01-01T03:00:00.000Z"}]`
  })
}

test "a batch with no time doesn't make a server look up to date" {
  with_server(() => {
    ann = new_account()
    hour = batch("1", "v1", june_1, june_1 + 1h, server: "c1", role: "cron")
    expect ann.post("/batches", hour).status() == 201

    july_1 = june_1 + day * 30
    c1 = `{"server":"c1","role":"cron","release":"v1","reported_until":"2026-06-01T01:00:00.000Z"}`
    late_hits = batch("2", "v2", july_1, july_1, [("nightly", 1)], server: "c1")
    expect ann.post("/batches", late_hits).status() == 201
    expect ann.get("/markers/nightly").int_at("hits") == 1
    expect ann.get("/servers").json_at("servers") == "[{c1}]"

    // Each of c2's batches is dated before the last.
    for (body, c2) in [
      (late_hits.replace("c1", "c2"), `{"server":"c2","release":"v2"}`),
      (
        batch("3", "v3", july_1 - 1h, july_1 - 1h, server: "c2", role: "mail"),
        `{"server":"c2","role":"mail","release":"v3"}`,
      ),
      (
        batch("4", "v1", june_1, june_1 + 24h, server: "c2"),
        `{"server":"c2","release":"v1","reported_until":"2026-06-02T00:00:00.000Z"}`,
      ),
    ] {
      expect ann.post("/batches", body).status() == 201
      expect ann.get("/servers").json_at("servers") == "[{c1},{c2}]"
      power_loss()
      start([])
      expect ann.get("/servers").json_at("servers") == "[{c1},{c2}]"
    }
  })
}

test "of two batches that end together, a server is listed with the one that was counted last" {
  with_server(() => {
    ann = new_account()
    first = batch("1", "v1", june_1, june_1 + 24h)
    expect ann.post("/batches", first.replace(`"id"`, `"role":null,"id"`)).status() == 201
    expect ann.post("/batches", first).status() == 200

    second = batch("2", "v2", june_1, june_1 + 24h, role: "cron")
    for (body, status) in [(second, 201), (first, 200)] {
      expect ann.post("/batches", body).status() == status
      expect ann.get("/servers").json_at("servers")
        == `[{"server":"web","role":"cron","release":"v2","reported_until":"2026-06-02T00:00:00.000Z"}]`
    }
  })
}
