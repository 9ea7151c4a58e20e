// What the tests that run the whole server have in common.
import json
import server/scenarios { Reply, TestClient, anonymous, as_user }

pub fn sign_up(name: Str) -> TestClient {
  as_user(name).with_login(anonymous().post("/join", "name={name}&password={name}+password", :form))
}

pub fn log_in(name: Str) -> TestClient {
  as_user(name)
    .with_login(anonymous().post("/login", "name={name}&password={name}+password", :form))
}

pub fn register(client: TestClient, release: Str, markers: List<Text>) -> Reply {
  client.put("/releases/{release}", json.object().put("markers", markers).finish())
}

// Registers a release, and says that its past counts for these markers.
pub fn correct(client: TestClient, release: Str, markers: List<Text>) -> Reply {
  client.put(
    "/releases/{release}",
    json.object().put("markers", markers).put("correction", true).finish(),
  )
}

// These three take a name as it's spelled in a batch, and do the escaping themselves.
pub fn register_named(client: TestClient, release: Str, markers: List<Text>) -> Reply {
  client.put(
    "/release?name={release.percent_encode()}",
    json.object().put("markers", markers).finish(),
  )
}

pub fn withdraw_named(client: TestClient, release: Str) -> Reply {
  client.delete("/release?name={release.percent_encode()}")
}

pub fn marker_named(client: TestClient, function: Str) -> Reply {
  client.get("/marker?function={function.percent_encode()}")
}

// Midnight UTC on 2027-01-01. A scene begins on the morning of March 1.
pub const new_year = Moment.from_seconds(1_798_761_600)

// A batch whose times are counted from the new year.
pub fn batch(
  id: Str,
  release: Str,
  from: Duration,
  to: Duration,
  hits: [(Text, Int)] = [],
  server: Str = "web",
  role: Str? = none,
) -> Text {
  var counts = json.object()
  for (marker, count) in hits { counts = counts.put(marker, count) }

  sender = json.object().put("server", server)
  (if role is some(name) { sender.put("role", name) } else { sender })
    .put("id", id)
    .put("release", release)
    .put("from", "{new_year + from}")
    .put("to", "{new_year + to}")
    .object("hits", counts)
    .finish()
}

// Uploads a call list whose entries are written as "caller callee callee". An entry point has a *
// before its name.
pub fn upload_calls(client: TestClient, lines: [Text]) -> Reply {
  entries = lines.map(line => {
    words = line.words().map(word => Text(word))
    entry = json.object().put("name", words[0].trim_prefix("*")).put("calls", copy words[1..])
    if words[0].starts_with("*") { entry.put("entry", true).finish() } else { entry.finish() }
  })

  client.put("/calls", "\{\"functions\":[{entries.join(",")}]}")
}

// A server that has a key of this account's, and the key's id.
pub fn new_server(owner: TestClient) -> (TestClient, Text) {
  made = owner.post("/keys", "label={owner.name}&password={owner.name}+password", :form)
  server =
    as_user("{owner.name}-server").with_header("authorization", "Bearer {made.text_at("key")}")
  (server, made.text_at("id"))
}
