// Any name that a batch can carry works in the other routes too.
import server/scenarios { TestClient }
import ../main { with_server }
import ../names { FunctionName, Label }
import ../scenes {
  batch, marker_named, new_year, register, register_named, sign_up, withdraw_named,
}

with scenarios

// A server that reads its release from a file may well keep the newline.
test "a release that reported under an odd name can be registered, and its time then counts" {
  with_server(() => {
    ann = sign_up("ann")
    release = each("v7\n", "./builds/7")
    expect ann.post("/batches", batch("1", release, new_year, new_year + 1h)).status() == 201
    expect register_named(ann, release, ["f"]).status() == 201
    expect ann.get("/markers/f").int_at("watched_seconds") == 3600
    expect withdraw_named(ann, release).status() == 204
  })
}

test "a marker that's named after a relative path can be looked up" {
  with_server(() => {
    ann = sign_up("ann")
    function = each("./src/fax.js:send", "app/../lib/fax.rb#send")
    _ = register(ann, "v1", [function])
    expect marker_named(ann, function).status() == 200
  })
}

fn expect_names_work(client: TestClient, release: Str, function: Str) {
  expect client.post("/batches", batch(release, release, new_year, new_year + 1h)).status() == 201
  expect register_named(client, release, [function]).status() == 201

  // This marker is only known, and only has time, if all three requests meant the same names.
  shown = marker_named(client, function)
  expect shown.text_at("function") == function and shown.int_at("watched_seconds") == 3600

  expect withdraw_named(client, release).status() == 204
  expect marker_named(client, function).status() == 404
}

test "any name that can be sent can be asked for" (release: Label, function: FunctionName) {
  with_server(() => expect_names_work(sign_up("ann"), release, function))
}

// Drawn names seldom have these next to each other, or at their ends.
test "a name that's made of a URL's own syntax can be asked for" {
  pieces = ". / \\ % %2F + & = ? # ; é".words().map(word => Text(word)) + [" ", "\n", "\u{0}"]
  with_server(() => {
    ann = sign_up("ann")
    for first in pieces {
      expect_names_work(ann, first, first)
      for second in pieces { expect_names_work(ann, first + second, first + second) }
    }
  })
}
