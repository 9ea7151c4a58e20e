// What the tests that run the whole server have in common.
import json
import time
import server/scenarios { Reply, TestClient, anonymous, as_user }

pub fn sign_up(name: Str) -> TestClient {
  as_user(name).with_login(anonymous().post("/join", "name={name}&password={name}+password", :form))
}

pub fn log_in(name: Str) -> TestClient {
  as_user(name)
    .with_login(anonymous().post("/login", "name={name}&password={name}+password", :form))
}

pub fn register(client: TestClient, release: Str, markers: List<Text>) -> Reply {
  client.put("/releases/{release}", json.object().put("markers", markers).finish())
}

// Registers a release, and says that its past counts for these markers.
pub fn correct(client: TestClient, release: Str, markers: List<Text>) -> Reply {
  client.put(
    "/releases/{release}",
    json.object().put("markers", markers).put("correction", true).finish(),
  )
}

// These three take a name as it's spelled in a batch, and do the escaping themselves.
pub fn register_named(client: TestClient, release: Str, markers: List<Text>) -> Reply {
  client.put(
    "/release?name={release.percent_encode()}",
    json.object().put("markers", markers).finish(),
  )
}

pub fn withdraw_named(client: TestClient, release: Str) -> Reply {
  client.delete("/release?name={release.percent_encode()}")
}

pub fn marker_named(client: TestClient, function: Str) -> Reply {
  client.get("/marker?function={function.percent_encode()}")
}

fn midnight(date: Str) -> Moment { time.parse("{date}T00:00:00Z") else panic("that's a date") }

pub const june_1 = midnight("2026-06-01")
pub const june_30 = midnight("2026-06-30")
pub const new_year = midnight("2027-01-01")
pub const january_31 = midnight("2027-01-31")
pub const february_28 = midnight("2027-02-28")
pub const march_1 = midnight("2027-03-01")  // A scene begins at 09:00 on this day.

pub fn batch(
  id: Str,
  release: Str,
  from: Moment,
  to: Moment,
  hits: [(Text, Int)] = [],
  server: Str = "web",
  role: Str? = none,
) -> Text {
  var counts = json.object()
  for (marker, count) in hits { counts = counts.put(marker, count) }

  sender = json.object().put("server", server)
  (if role is some(name) { sender.put("role", name) } else { sender })
    .put("id", id)
    .put("release", release)
    .put("from", "{from}")
    .put("to", "{to}")
    .object("hits", counts)
    .finish()
}

// Uploads a call list whose entries are written as "caller callee callee". An entry point has a *
// before its name.
pub fn upload_calls(client: TestClient, lines: [Text]) -> Reply {
  entries = lines.map(line => {
    words = line.words().map(word => Text(word))
    entry = json.object().put("name", words[0].trim_prefix("*")).put("calls", copy words[1..])
    if words[0].starts_with("*") { entry.put("entry", true).finish() } else { entry.finish() }
  })

  client.put("/calls", "\{\"functions\":[{entries.join(",")}]}")
}

// A server that has a key of this account's, and the key's id.
pub fn new_server(owner: TestClient) -> (TestClient, Text) {
  made = owner.post("/keys", "label={owner.name}&password={owner.name}+password", :form)
  server =
    as_user("{owner.name}-server").with_header("authorization", "Bearer {made.text_at("key")}")
  (server, made.text_at("id"))
}
