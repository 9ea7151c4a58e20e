// The routes by which the freelancer says which markers each release contains.
import error
import json { Json }
import server/http { Request, Response, SignedIn, WithSlashes }
import server/private_rows { Private }
import server/verbs { Verbs }
import ./access
import ./names { FunctionName, Label }
import ./paging { Wanted }
import ./state { database, Release }

pub fn add_routes(edit router: http.Router<Text>) {
  router.read("GET /releases", list)
  router.with(
    http.Options { max_body: 8 << 20 },
    group => group.write("PUT /releases/:name*", register),
  )
}

type MarkerList = List<FunctionName> where it.size <= 20_000
data NewRelease is Json { markers: MarkerList }
data Registered is Json { release: Text, markers: Int }

fn register(
  caller: SignedIn<Text>,
  request: Request,
  name: WithSlashes,
  new: NewRelease,
) -> Response {
  label = error.check_field("name", Label.of(name.text), "must have 1 to 100 bytes")
  var markers = new.markers.sorted()
  markers.dedup()

  database.write(request, caller, (state, tx) => {
    viewer = access.writer_for(tx)
    reply = Registered { release: label, markers: markers.size }
    if state.releases.get(viewer.key(label)) is some(stored) {
      if viewer.open(stored).markers != markers {
        fail error.conflict(
          "this release is registered with other markers",
          code: "release_differs",
        )
      }

      return http.json_of(200, reply)
    }

    state.releases.insert(viewer.key(label), Private(tx.user_id, Release { markers }))
    http.json_of(201, reply)
  })
}

data Releases is Json { releases: List<Registered>, next: Text? }

fn list(caller: SignedIn<Text>, request: Request, wanted: Wanted) -> Releases {
  database.read(request, state => {
    viewer = access.viewer_for(caller)
    rows = state.releases.all().under(viewer.account())
    page = rows.page(wanted.from, wanted.limit, ((_, release), stored) => {
      Registered { release, markers: viewer.open(stored).markers.size }
    })

    Releases { releases: page.items, next: page.next }
  })
}
