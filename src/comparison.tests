// Takes each step on both the real server and the model, and expects the same answers from them.
import json
import server/scenarios { TestClient }
import ./model {
  Day, Entries, Function, LastReport, Marker, Missed, Model, Part, Release, Role, Roles, Sent,
  Server, time_at, Wishes, Zone,
}
import ./report_model { Codebase, Report }
import ./scenes {
  batch, correct, put_policy, register, report_path, SentDate, SentPolicy, SentRole, sign_up,
  upload_calls,
}

pub data Comparison { client: TestClient, model: Model }

// A new account with this policy and call list, which registers each release that's given markers.
pub fn Comparison.new(
  wishes: Wishes,
  entries: Entries,
  v1: List<Function>? = none,
  v2: List<Function>? = none,
) -> Comparison {
  var both = Comparison { client: sign_up("ann"), model: Model { wishes } }

  // Drawn needs may be refused, and the rest of the wishes then stand.
  both.wish(Wishes { ..wishes, needs: [] })
  both.wish(wishes)
  both.list(entries)
  if v1 is some(markers) { both.register(:v1, markers) }
  if v2 is some(markers) { both.register(:v2, markers) }
  both
}

// A number of ticks that nobody reports.
pub type Hole = Int where 0 <= it <= 3

pub fn body_of(sent: Sent, longer_by: Duration = 0s) -> Text {
  (from, to) = (time_at(sent.start), time_at(sent.start + sent.length))
  hits = sent.hits.map((function, count) => (Text(function.name), Int(count)))
  batch(
    "{sent.id}",
    sent.release.name,
    from,
    to + longer_by,
    hits,
    server: sent.server.name,
    role: sent.role?.name,
  )
}

pub fn Comparison.send(edit self, sent: Sent) {
  expect @client.post("/batches", body_of(sent)).status() == @model.send(sent)
}

pub fn Comparison.send_too_long(edit self, sent: Sent) {
  expect @client.post("/batches", body_of(sent, longer_by: 25h)).status() == @model.refuse(sent)
}

// Random batches seldom cover a day. Here two servers share one, and leave a hole of a few ticks.
pub fn Comparison.watch(
  edit self,
  release: Release,
  zone: Zone,
  which: Day,
  hole: Hole,
  role: Role? = none,
) {
  (start, end) = zone.ticks_of(which)
  for (server, from, to) in [
    (Server.web, start, start + 20),
    (Server.cron, start + 20 + hole, end),
  ] {
    var id = 0
    while @model.batches.any(sent => sent.server == server and sent.id == id) { id += 1 }

    @send(Sent { server, id, release, start: from, length: to - from, role })
  }
}

pub fn Comparison.register(
  edit self,
  release: Release,
  markers: List<Function>,
  is_correction: Bool = false,
) {
  names = markers.map(marker => Text(marker.name))
  reply = if is_correction {
    correct(@client, release.name, names)
  } else {
    register(@client, release.name, names)
  }

  expect reply.status() == @model.register(release, markers, is_correction)
}

pub fn Comparison.withdraw(edit self, release: Release) {
  expect @client.delete("/releases/{release.name}").status() == @model.withdraw(release)
}

pub fn Comparison.wish(edit self, wishes: Wishes) {
  policy = SentPolicy {
    days: wishes.days,
    month_ends: Int(wishes.month_end),
    dates: if wishes.named_date { [SentDate { name: "audit", date: "2026-11-01" }] } else { [] },
    time_zone: wishes.zone.title,
    allowed_gap_seconds: 1_800 * wishes.gap_ticks,
    rare_hits: wishes.rare_hits,
    roles: wishes.needs.map(need => SentRole {
      name: need.role.name,
      from: need.from.map(tick => time_at(tick)),
      until: need.until.map(tick => time_at(tick)),
    }),
  }

  expect put_policy(@client, policy).status() == @model.wish(wishes)
}

pub fn Comparison.list(edit self, entries: Entries) {
  lines = entries.map(entry => {
    mark = if entry.is_entry_point { "*" } else { "" }
    "{mark}{entry.name.name} {entry.calls.map(callee => callee.name).join(" ")}"
  })

  expect upload_calls(@client, lines).status() == 204
  @model.entries = entries
}

pub fn Comparison.expect_agreement(self) {
  expect json.decode<List<Marker>>(@client.get("/markers").json_at("markers")) == @model.markers()
  expect json.decode<List<LastReport>>(@client.get("/servers").json_at("servers"))
    == @model.servers()

  for function in Function.all {
    reply = @client.get("/markers/{function.name}")
    alone: Marker? = if reply.status() == 404 { none } else { json.decode<Marker>(reply.body) }
    expect alone == @model.markers().first_where(marker => marker.function == function)
    if alone is not none {
      expect json.decode<List<Missed>>(reply.json_at("roles")) == @model.missed_by_role(function)
    }
  }

  @expect_report(:whole)
}

pub fn Comparison.expect_report(self, part: Part) {
  shown = @client.get(report_path(if part is :whole { none } else { part.prefix }))
  expect json.decode<Report>(shown.body)
    == Codebase { markers: @model.markers(), entries: @model.entries }.report(part)
  expect json.decode<List<Release>>(shown.json_at("unregistered_releases")) == @model.unregistered()
  expect json.decode<List<Function>>(shown.json_at("unknown_markers")) == @model.unknown_markers()
  expect json.decode<Roles>(shown.body) == @model.roles(part)
}
