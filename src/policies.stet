// The routes by which the freelancer sets down what the client asks for.
import error
import time
import server/http { Request, Response, SignedIn }
import server/private_rows { Private }
import server/verbs { Verbs }
import ./access { Viewer }
import ./policy { Policy }
import ./state { database, State }

pub fn add_routes(edit router: http.Router<Text>) {
  router.read("GET /policy", show)

  // allow(mass-assignment): every field of a policy is the sender's to choose.
  router.write("PUT /policy", set)
}

// An account has the default policy until it sets one.
pub fn policy_of(state: State, viewer: Viewer) -> Policy {
  stored = state.policies.get(viewer.account()) else return Policy {}
  viewer.open(stored)
}

fn show(caller: SignedIn<Text>, request: Request) -> Policy {
  database.read(request, state => policy_of(state, access.viewer_for(caller)))
}

fn set(caller: SignedIn<Text>, request: Request, new: Policy) -> Response {
  claim before Private<Policy>.new(_, saved) { saved == new }

  _ = new.calendar(time.date(Clock.now()).year) catch problem {
    fail match problem {
      :unknown_zone => error.bad_request(
        "the time zone isn't an IANA name, such as Europe/Berlin",
        code: "unknown_zone",
      )
      :no_such_day =>
        error.bad_request("a date isn't a whole day in that time zone", code: "no_such_day")
    }
  }

  database.write(request, caller, (state, tx) => {
    state.policies.put(tx.user_id, Private(tx.user_id, new))
    http.json_of(200, new)
  })
}
