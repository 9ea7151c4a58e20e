// The keys that servers send their batches with. A key acts for the account that made it, but only
// on a route that asks for keys, so whoever takes one from a server can't read the evidence.
import json { Json }
import server/account
import server/api_keys
import server/http { Created, Reply, Request, Response, SignedIn }
import server/members
import server/verbs { Verbs }
import ./state { database }

pub fn add_routes(edit router: http.Router<Text>) {
  router.read("GET /keys", list)
  router.with(members.slow, group => group.write("POST /keys", create))
  router.write("DELETE /keys/:id", revoke)
}

data Keys is Json { keys: List<api_keys.Key> }

fn list(caller: SignedIn<Text>) -> Keys {
  Keys { keys: api_keys.list(database.members(), :member(caller.id)) }
}

// This needs the password, so that a stolen session can't make a key that outlasts it.
fn create(caller: SignedIn<Text>, request: Request) -> Response {
  (password, label) = (account.password_if_sent(request), account.text_in(request, "label"))
  api_keys.create(
    request,
    caller,
    password,
    label,
    database,
    password_grace: 0s,
    (_, _, key) => Created(key).respond(),
  )
}

fn revoke(caller: SignedIn<Text>, request: Request, id: Str) -> Response {
  database.write(request, caller, (_, tx) => {
    api_keys.revoke(edit tx, :member(tx.caller_id), id)
    http.empty(204)
  })
}
