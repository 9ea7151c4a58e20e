// What the tests that run the whole server have in common.
import json { Json }
import time
import server/scenarios { Reply, TestClient, anonymous, as_user }

pub fn sign_up(name: Str) -> TestClient {
  as_user(name).with_login(anonymous().post("/join", "name={name}&password={name}+password", :form))
}

pub fn log_in(name: Str) -> TestClient {
  as_user(name)
    .with_login(anonymous().post("/login", "name={name}&password={name}+password", :form))
}

// A server that has a key of this account's, and the key's id.
pub fn new_server(owner: TestClient) -> (TestClient, Text) {
  made = owner.post("/keys", "label={owner.name}&password={owner.name}+password", :form)
  server =
    as_user("{owner.name}-server").with_header("authorization", "Bearer {made.text_at("key")}")
  (server, made.text_at("id"))
}

pub fn register(client: TestClient, release: Str, markers: List<Text>) -> Reply {
  client.put("/releases/{release}", json.object().put("markers", markers).finish())
}

// Registers a release, and says that its past counts for these markers.
pub fn correct(client: TestClient, release: Str, markers: List<Text>) -> Reply {
  client.put(
    "/releases/{release}",
    json.object().put("markers", markers).put("correction", true).finish(),
  )
}

// These three take a name as it's spelled in a batch, and do the escaping themselves.
pub fn register_named(client: TestClient, release: Str, markers: List<Text>) -> Reply {
  client.put(
    "/release?name={release.percent_encode()}",
    json.object().put("markers", markers).finish(),
  )
}

pub fn withdraw_named(client: TestClient, release: Str) -> Reply {
  client.delete("/release?name={release.percent_encode()}")
}

pub fn marker_named(client: TestClient, function: Str) -> Reply {
  client.get("/marker?function={function.percent_encode()}")
}

fn midnight(date: Str) -> Moment { time.parse("{date}T00:00:00Z") else panic("that's a date") }

pub const june_1 = midnight("2026-06-01")
pub const june_30 = midnight("2026-06-30")
pub const new_year = midnight("2027-01-01")
pub const january_31 = midnight("2027-01-31")
pub const february_28 = midnight("2027-02-28")
pub const march_1 = midnight("2027-03-01")  // A scene begins at 09:00 on this day.

pub fn batch(
  id: Str,
  release: Str,
  from: Moment,
  to: Moment,
  hits: [(Text, Int)] = [],
  server: Str = "web",
  role: Str? = none,
) -> Text {
  var counts = json.object()
  for (marker, count) in hits { counts = counts.put(marker, count) }

  sender = json.object().put("server", server)
  (if role is some(name) { sender.put("role", name) } else { sender })
    .put("id", id)
    .put("release", release)
    .put("from", "{from}")
    .put("to", "{to}")
    .object("hits", counts)
    .finish()
}

// Uploads a call list whose entries are written as "caller callee callee". An entry point has a *
// before its name.
pub fn upload_calls(client: TestClient, lines: [Text]) -> Reply {
  entries = lines.map(line => {
    words = line.words().map(word => Text(word))
    entry = json.object().put("name", words[0].trim_prefix("*")).put("calls", copy words[1..])
    if words[0].starts_with("*") { entry.put("entry", true).finish() } else { entry.finish() }
  })

  client.put("/calls", "\{\"functions\":[{entries.join(",")}]}")
}

// A policy as a client writes it, which may be a bad one. Unless a test asks for more, one day of
// silence is enough. A field that's none is left out.
pub data SentPolicy is Json {
  days: Int = 1,
  month_ends: Int = 0,
  dates: List<SentDate>? = none,
  time_zone: Text? = none,
  allowed_gap_seconds: Int? = none,
  rare_hits: Int? = none,
  roles: List<SentRole>? = none,
}

pub data SentDate { name: Text, date: Text }
pub data SentRole { name: Text, from: Moment? = none, until: Moment? = none }

pub const web = SentRole { name: "web" }
pub const cron = SentRole { name: "cron" }
pub const web_and_cron = SentPolicy { roles: [web, cron] }

pub fn put_policy(client: TestClient, policy: SentPolicy) -> Reply {
  client.put("/policy", json.encode(policy))
}

// Ann's account, whose release v1 has these markers, and hasn't reported yet. Without `calls`, the
// call list names each marker, and has no calls.
pub fn new_account(
  markers: List<Text> = ["fax", "nightly"],
  calls: List<Text>? = none,
  policy: SentPolicy = SentPolicy {},
) -> TestClient {
  ann = sign_up("ann")
  expect put_policy(ann, policy).status() == 200
  expect register(ann, "v1", markers).status() == 201
  expect upload_calls(ann, calls else markers).status() == 204
  ann
}

// The server `web` reports all of June 1 for v1, in a batch whose id is 1.
pub fn watch_june_1(client: TestClient, hits: [(Text, Int)] = []) {
  expect client.post("/batches", batch("1", "v1", june_1, june_1 + 24h, hits)).status() == 201
}

// Sends a heartbeat from a server of its own.
pub fn report_as(client: TestClient, role: Str?, from: Moment, to: Moment, release: Str = "v1") {
  server = "{role else "no role"} from {from}"
  sent = batch("1", release, from, to, server: server, role: role)
  expect client.post("/batches", sent).status() == 201
}

// Without a prefix, this is the full report.
pub fn report_path(prefix: Str?) -> Text {
  if prefix is some(start) { "/report?prefix={start.percent_encode()}" } else { "/report" }
}

// The functions of each removable group.
pub fn removable(client: TestClient, prefix: Str? = none) -> List<List<Text>> {
  report = json.parse(client.get(report_path(prefix)).body)
  report.at("removable").items().map(group => group.at("functions").decode<List<Text>>())
}

pub fn waiting(client: TestClient) -> Text { client.get("/report").json_at("waiting") }

// What a page says that each of the policy's roles has missed.
pub fn missed(client: TestClient, path: Str) -> List<Int> {
  json.parse(client.get(path).body).at("roles").items().map(role => role.at("missed_seconds").int())
}

// Each item of `rare_callers`, as "callers: what they keep alive".
pub fn rare_callers(client: TestClient, prefix: Str? = none) -> List<Text> {
  json.parse(client.get(report_path(prefix)).body).at("rare_callers").items().map(lead => {
    sides = ["callers", "keep_alive"].map(
      side => lead.at(side).items().map(view => Text(view.at("function").text())).join(" ")
    )
    sides.join(": ")
  })
}

// Checks `fax` and `nightly`, which an account has unless its test gives it other markers.
pub fn expect_both(client: TestClient, status: Str, watched_seconds: Int) {
  for function in ["fax", "nightly"] {
    marker = client.get("/markers/{function}")
    expect marker.text_at("status") == status
      and marker.int_at("watched_seconds") == watched_seconds
  }
}
