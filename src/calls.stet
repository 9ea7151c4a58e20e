// The routes by which the freelancer uploads the list of which functions call which.
import error
import json { Json }
import server/http { Request, Response, SignedIn }
import server/private_rows { Private }
import server/verbs { Verbs }
import ./access { Viewer }
import ./call_graph { Entry }
import ./state { CallList, database, State }

pub fn add_routes(edit router: http.Router<Text>) {
  router.read("GET /calls", show)
  router.with(
    http.Options { max_body: 16 << 20, cpu: 2s },
    group => group.write("PUT /calls", upload),
  )
}

// Returns none until the account has uploaded a list.
pub fn list_of(state: State, viewer: Viewer) -> CallList? {
  stored = try state.call_lists.get(viewer.account())
  viewer.open(stored)
}

data Listed is Json { functions: List<Entry> }

fn show(caller: SignedIn<Text>, request: Request) -> Listed {
  database.read(request, state => {
    Listed { functions: error.found(list_of(state, access.viewer_for(caller))).entries }
  })
}

// The list is replaced in one change, since a part of it would leave out callers.
fn upload(caller: SignedIn<Text>, request: Request, new: Listed) -> Response {
  claim before Private<CallList>.new(_, saved) { saved.entries == new.functions }

  name_count = new.functions.sum(entry => 1 + entry.calls.size)
  error.check(
    name_count <= 500_000,
    "a list has at most 500,000 entries and calls together",
    code: "too_many_calls",
  )

  database.write(request, caller, (state, tx) => {
    list = CallList { entries: new.functions, uploaded_at: tx.now }
    state.call_lists.put(tx.user_id, Private(tx.user_id, list))
    http.empty(204)
  })
}
