// Which names are remembered from a body that can't be read as a batch.
import gzip
import json
import server/scenarios { anonymous, power_loss, set_disk_fault, start }
import ../main { with_server }
import ../scenes { batch, june_1, new_account, new_server, new_year, removable, watch_june_1 }

with scenarios

type Flaw =
  | numeric_id
  | empty_role
  | time_without_zone
  | no_release
  | unknown_field
  | long_name
  | too_many_names
  | quoted_counts

// The cron machine's batch for June 1, which says that `nightly` ran and `fax` didn't.
fn batch_with(flaw: Flaw) -> Text {
  good = batch("7", "v1", june_1, june_1 + 24h, [("nightly", 1), ("fax", 0)], server: "cron")
  match flaw {
    :numeric_id => good.replace(`"7"`, "7")
    :empty_role => good.replace(`"id"`, `"role":"","id"`)
    :time_without_zone => good.replace("2026-06-01T00:00:00.000Z", "2026-06-01 00:00:00")
    :no_release => good.replace(`"release":"v1",`, "")
    :unknown_field => good.replace(`"id"`, `"host":"c1","id"`)
    :long_name => good.replace(`"fax"`, "\"{"x".repeat(301)}\":1,\"fax\"")
    :too_many_names =>
      good.replace(`"fax"`, List.filled_by(19_999, i => "\"{i}\":0,").join("") + `"fax"`)
    :quoted_counts => good.replace(`1,"fax":0`, `"1","fax":"0"`)
  }
}

test "a function that a malformed batch says ran is doubtful, and nothing else is saved" {
  with_server(() => {
    ann = new_account()
    watch_june_1(ann)
    expect new_server(ann).0.post("/batches", batch_with(each(Flaw.all))).status() == 400

    for _ in 0..2 {
      report = ann.get("/report")
      expect report.json_at("doubtful") == `["nightly"]` and removable(ann) == [["fax"]]
      expect report.json_at("unknown_markers") == "[]" and report.json_at("unnamed_roles") == "[]"
      expect ann.get("/markers/nightly").int_at("hits") == 0
      servers = ann.get("/servers")
      expect servers.int_at("servers.size") == 1 and servers.text_at("servers.0.server") == "web"
      power_loss()
      start([])
    }
  })
}

// What a sender may write for a count, and whether that says that the function ran.
table Count   | written: Str  | is_hit: Bool {
  zero        | "0"           | false
  float_zero  | "-0.00"       | false
  quoted_zero | `"0"`         | false
  one         | "1"           | true
  quoted_one  | `"1"`         | true
  negative    | "-2"          | true
  fraction    | "0.5"         | true
  tiny        | "1e-999"      | true
  huge        | "10000000001" | true
  null        | "null"        | true
  no          | "false"       | true
  blank       | `""`          | true
  nested      | `{"c":0}`     | true
}

table HitName | text: Text            | can_be_function: Bool {
  a           | "a"                   | true
  b           | "b"                   | true
  escaped     | "\"\n\\"              | true
  longest     | "é".repeat(150)       | true
  too_long    | "é".repeat(150) + "x" | false
  empty       | ""                    | false
}

// `host` isn't one of a batch's.
type Field = server | id | role | release | from | to | host

// Each of these fields is given this value, or is left out.
type Damage = Map<Field, json.Sample?> where it.size <= 2

fn damaged_batch(damage: Damage, counts: Map<HitName, Count>, has_hits_first: Bool) -> Text {
  var fields = json.parse(batch("2", "v1", new_year, new_year + 1h, server: "cron")).tree()
  _ = fields.remove("hits")
  for field, value in damage {
    _ = fields.remove(field.name)
    if value is some(sample) { _ = fields.put(field.name, sample.tree()) }
  }

  named = counts.map((name, count) => "{json.quote(name.text)}:{count.written}")
  (hits, others) = ("\"hits\":\{{named.join(",")}}", fields.json())
  if has_hits_first { "\{{hits},{others[1..]}" } else { "{others[..others.size - 1]},{hits}}" }
}

test "however a batch is damaged, just what it says ran is kept, and it adds nothing if refused" (
  damage: Damage,
  counts: Map<HitName, Count>,
  has_hits_first: Bool,
) {
  set_time_limit(120s)
  with_server(() => {
    ann = new_account(["a", "b"])
    watch_june_1(ann)
    servers = ann.get("/servers").body
    status = ann.post("/batches", damaged_batch(damage, counts, has_hits_first)).status()
    expect status is 201 | 400

    ran = counts.filter_map((name, count) => {
      if name.can_be_function and count.is_hit { Text(name.text) } else { none }
    })

    for function in ["a", "b"] {
      expect removable(ann).has([function]) == not ran.has(function)
    }

    if status == 400 {
      report = ann.get("/report")
      expect json.decode<List<Text>>(report.json_at("doubtful")) == ran.sorted()
      expect report.json_at("unnamed_roles") == "[]" and ann.get("/servers").body == servers
      expect report.json_at("unregistered_releases") == "[]"
      expect ann.get("/markers/a").int_at("watched_seconds") == 86_400
    }
  })
}

test "a body that isn't JSON, repeats a name or has no object of hits leaves no doubt" {
  with_server(() => {
    ann = new_account(["a"])
    watch_june_1(ann)
    bodies = [
      `{"hits": {"a": 1}`,
      `{"hits": {"a": 1}} and more`,
      `{"hits": {"a": 1, "a": 1}}`,
      `{"hits": {"a": 1}, "hits": {"a": 1}}`,
      `{"hits": {"a": 1}, "host": {"name": 1, "name": 2}}`,
      `{"hits": ["a"]}`,
      `[{"hits": {"a": 1}}]`,
      `{"hit": {"a": 1}}`,
    ]

    for body in bodies { expect ann.post("/batches", body).status() == 400 }

    expect anonymous().post("/batches", `{"id": 7, "hits": {"a": 1}}`).status() == 401
    expect removable(ann) == [["a"]] and ann.get("/report").json_at("doubtful") == "[]"
  })
}

test "on a full disk, a malformed batch gets its 400 only if it has no names to save" {
  with_server(() => {
    ann = new_account(["a"])
    watch_june_1(ann)
    set_disk_fault(:full)
    expect ann.post("/batches", `{"id": 7, "hits": {"a": 1}}`).status() == 507
    for body in [`{"id": 7, "hits": {"a": 0}}`, "not JSON"] {
      expect ann.post("/batches", body).status() == 400
    }
  })
}

test "a body that's compressed or isn't UTF-8 leaves no doubt, but one with a byte order mark does" {
  with_server(() => {
    ann = new_account()
    watch_june_1(ann)
    body = batch("1", "v1", june_1, june_1 + 24h, [("nightly", 1), ("fax", 0)], server: "cron")
    sender = ann.with_header("content-type", "application/json")

    compressing = sender.with_header("content-encoding", "gzip")
    expect compressing.call_with_bytes("POST", "/batches", gzip.compress(body.bytes)).status()
      == 415

    latin_1 = body.bytes.replace("fax", [u8('f'), 0xE9, 'x'])
    expect sender.call_with_bytes("POST", "/batches", latin_1).status() == 400
    expect ann.get("/report").json_at("doubtful") == "[]"
    expect removable(ann) == [["fax"], ["nightly"]]

    expect ann.post("/batches", "\u{FEFF}{body}").status() == 400
    expect ann.get("/report").json_at("doubtful") == `["nightly"]` and removable(ann) == [["fax"]]
  })
}
