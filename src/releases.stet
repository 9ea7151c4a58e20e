// The routes by which the freelancer says which markers each release contains.
import error
import json { Json }
import server/http { Request, Response, SignedIn, WithSlashes }
import server/private_rows { Private }
import server/verbs { Verbs }
import ./access { Viewer }
import ./names { FunctionName, Label }
import ./paging { Wanted }
import ./quotas
import ./state { database, Past, Release, State }

pub fn add_routes(edit router: http.Router<Text>) {
  router.read("GET /releases", list)
  router.write("DELETE /releases/:name*", withdraw_by_path)
  router.write("DELETE /release", withdraw_by_query)
  router.with(http.Options { max_body: 8 << 20, cpu: 2s }, group => {
    group.write("PUT /releases/:name*", register_by_path)
    group.write("PUT /release", register_by_query)
  })
}

// A query can carry any name. A path can't have a control character, or a part that's . or ..
data Named is http.Query { name: Label }

type MarkerList = List<FunctionName> where it.size <= 20_000
data NewRelease is Json { markers: MarkerList, correction: Bool = false }
data Registered is Json { release: Text, markers: Int }

fn register_by_path(
  caller: SignedIn<Text>,
  request: Request,
  name: WithSlashes,
  new: NewRelease,
) -> Response {
  label = error.check_field("name", Label.of(name.text), "must have 1 to 100 bytes")
  register(caller, request, label, new)
}

fn register_by_query(
  caller: SignedIn<Text>,
  request: Request,
  named: Named,
  new: NewRelease,
) -> Response {
  register(caller, request, named.name, new)
}

fn register(caller: SignedIn<Text>, request: Request, label: Label, new: NewRelease) -> Response {
  claim before Private<Release>.new(_, saved) {
    every marker: FunctionName { saved.markers.has(marker) == new.markers.has(marker) }
  }

  claim before add(_, _, _, _, is_correction) { is_correction == new.correction }

  var markers = new.markers.sorted()
  markers.dedup()

  database.write(request, caller, (state, tx) => {
    viewer = access.writer_for(tx)
    reply = Registered { release: label, markers: markers.size }
    if state.releases.get(viewer.key(label)) is some(stored) {
      if viewer.open(stored).markers != markers {
        fail error.conflict(
          "this release is registered with other markers",
          code: "release_differs",
        )
      }

      return http.json_of(200, reply)
    }

    add(edit state, viewer, label, Release { markers }, new.correction)
    if different_markers(state, viewer) > quotas.different_markers {
      fail error.conflict(
        "an account has at most 100,000 different markers",
        code: "too_many_markers",
      )
    }

    http.json_of(201, reply)
  })
}

fn add(
  edit state: State,
  viewer: Viewer,
  label: Label,
  take release: Release,
  is_correction: Bool,
) {
  // A deleted release's past counts again only for a correction.
  claim fails
    == ((old state).pasts.row((viewer.account(), label)) is not none and not is_correction)
  claim if fails { identical(state, old state) }

  if state.pasts.has(viewer.key(label)) and not is_correction {
    fail error.conflict(
      "this release was deleted, so use a new name or say it's a correction",
      code: "release_has_past",
    )
  }

  state.releases.insert(viewer.key(label), Private(viewer.account(), release))
}

// A report holds all of these in memory. Counting them reads every release, so it's done here and
// not in the rules that run at each change.
fn different_markers(state: State, viewer: Viewer) -> Int {
  var seen = Set<Text>()
  for row in state.releases.all().under(viewer.account()) {
    stored = row.value()
    for marker in viewer.open(stored).markers { seen.add(marker) }
  }

  seen.size
}

data Releases is Json { releases: List<Registered>, next: Text? }

fn list(caller: SignedIn<Text>, request: Request, wanted: Wanted) -> Releases {
  database.read(request, state => {
    viewer = access.viewer_for(caller)
    rows = state.releases.all().under(viewer.account())
    page = rows.page(wanted.from, wanted.limit, ((_, release), stored) => {
      Registered { release, markers: viewer.open(stored).markers.size }
    })

    Releases { releases: page.items, next: page.next }
  })
}

fn withdraw_by_path(caller: SignedIn<Text>, request: Request, name: WithSlashes) -> Response {
  withdraw(caller, request, name.text)
}

fn withdraw_by_query(caller: SignedIn<Text>, request: Request, named: Named) -> Response {
  withdraw(caller, request, named.name)
}

// This is how a wrong list of markers is put right. The release's batches are kept, but its time
// counts for no marker until it's registered again as a correction.
fn withdraw(caller: SignedIn<Text>, request: Request, name: Str) -> Response {
  database.write(request, caller, (state, tx) => {
    key = access.writer_for(tx).key(name)
    if not state.releases.has(key) { fail error.not_found() }
    state.releases.remove(key)
    if not state.pasts.has(key) { state.pasts.insert(key, Private(tx.user_id, Past {})) }

    // That row mustn't stop a release from being deleted to make room.
    tx.allow_when_full()
    http.empty(204)
  })
}

// The releases whose time counts for nothing, since servers reported it but their markers aren't
// known.
pub fn unregistered(state: State, viewer: Viewer) -> List<Text> {
  var reported = state.uptime.all().under(viewer.account()).keys().map(key => key.1)
  reported.dedup()
  reported.filter(release => not state.releases.has(viewer.key(release)))
}
