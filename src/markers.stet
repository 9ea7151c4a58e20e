// The routes that show the evidence for each marker.
import error
import json { Json }
import server/http { Request, SignedIn, WithSlashes }
import server/verbs { Verbs }
import ./access
import ./state { database }

pub fn add_routes(edit router: http.Router<Text>) { router.read("GET /markers/:function*", show) }

data MarkerView is Json { function: Text, hits: Int, last_hit: Moment? }

fn show(caller: SignedIn<Text>, request: Request, function: WithSlashes) -> MarkerView {
  database.read(request, state => {
    viewer = access.viewer_for(caller)
    stored = error.found(state.hits.get(viewer.key(function.text)))
    hits = viewer.open(stored)
    MarkerView { function: function.text, hits: hits.count, last_hit: hits.latest }
  })
}
