// The routes that show the evidence for each marker.
import error
import json { Json }
import server/http { Request, SignedIn, WithSlashes }
import server/verbs { Verbs }
import ./access
import ./evidence
import ./state { database }
import ./timeline

pub fn add_routes(edit router: http.Router<Text>) { router.read("GET /markers/:function*", show) }

data MarkerView is Json { function: Text, hits: Int, last_hit: Moment?, watched_seconds: Int }

fn show(caller: SignedIn<Text>, request: Request, function: WithSlashes) -> MarkerView {
  database.read(request, state => {
    found = evidence.gather(state, access.viewer_for(caller))
    if not found.has_marker(function.text) { fail error.not_found() }

    hits = found.hits.get(function.text)
    MarkerView {
      function: function.text,
      hits: hits?.count else 0,
      last_hit: hits?.latest,
      watched_seconds: timeline.whole_seconds(found.watches.timeline_of(function.text).length()),
    }
  })
}
