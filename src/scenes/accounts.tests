// Signing up and out, and the keys that servers use.
import server/scenarios { anonymous, Reply, start, TestClient }
import ../main { with_server }
import ../scenes { batch, log_in, new_server, new_year, register, sign_up }

with scenarios

test "a server's key sends batches until it's revoked" {
  with_server(() => {
    ann = sign_up("ann")
    expect ann.post("/keys", `{"label":"web"}`).status() == 403
    (server, key_id) = new_server(ann)
    first = batch("1", "v1", new_year, new_year + 1h, [("f", 1)])
    expect server.post("/batches", first).status() == 201
    expect server.get("/markers/f").status() == 401
    expect register(server, "v1", ["g"]).status() == 401

    expect sign_up("bo").delete("/keys/{key_id}").status() == 404
    expect ann.delete("/keys/{key_id}").status() == 204
    expect server.post("/batches", batch("2", "v1", new_year + 1h, new_year + 2h, [("f", 1)]))
        .status()
      == 401

    // A batch is recognized whichever key resends it.
    expect new_server(ann).0.post("/batches", first).status() == 200
    expect ann.get("/markers/f").int_at("hits") == 1
  })
}

test "a session that has logged out can neither read nor send" {
  with_server(() => {
    (ann, left) = (sign_up("ann"), log_in("ann"))
    _ = register(ann, "v1", ["f"])
    expect left.get("/markers/f").status() == 200

    _ = left.post("/logout", "")
    expect left.get("/markers/f").status() == 401
    expect left.delete("/releases/v1").status() == 401
    expect left.post("/batches", batch("1", "v1", new_year, new_year + 1h)).status() == 401
    expect ann.get("/markers/f").int_at("watched_seconds") == 0
  })
}

fn join(client: TestClient, name: Str) -> Reply {
  client.post("/join", "name={name}&password={name}+password", :form)
}

fn can_log_in(name: Str) -> Bool {
  anonymous().post("/login", "name={name}&password={name}+password", :form).status() == 200
}

fn with_code(code: Str) -> TestClient { anonymous().with_header("X-Join-Code", code) }

test "signing up needs the join code once there is one, and logging in doesn't" {
  with_server(() => {
    _ = sign_up("ann")
    start(["JOIN_CODE=sesame"])
    expect join(anonymous(), "bob").status() == 403
    expect join(with_code("Sesame"), "bob").status() == 403
    twice = TestClient { headers: [("X-Join-Code", "sesame"), ("X-Join-Code", "other")] }
    expect join(twice, "bob").status() == 403
    expect not can_log_in("bob")

    expect join(with_code("sesame"), "bob").status() == 200
    expect can_log_in("bob") and can_log_in("ann")

    // A stranger doesn't learn which names are taken.
    expect join(anonymous(), "bob").status() == 403

    start(["JOIN_CODE="])
    expect join(anonymous(), "cyd").status() == 200
      and join(with_code("any"), "dee").status() == 200
  })
}

// Few pieces, so that what's sent is often the code, a part of it, or the code and more.
type CodePiece = a | b

type Code = List<CodePiece> where it.size <= 3

test "an account is made just when there's no join code or it was sent" (set: Code, sent: Code?) {
  with_server(() => {
    start(["JOIN_CODE={set.map(piece => piece.name).join("")}"])
    client = if sent is some(code) {
      with_code(code.map(piece => piece.name).join(""))
    } else {
      anonymous()
    }

    may_join = set.is_empty() or sent == some(set)
    expect join(client, "bob").status() == if may_join { 200 } else { 403 }
    expect can_log_in("bob") == may_join
  })
}
