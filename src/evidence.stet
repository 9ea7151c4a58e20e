// Gathers an account's evidence from its rows.
import ./access { Viewer }
import ./state { Hits, State }
import ./timeline { Span }
import ./watches { Watches }

pub type Evidence { pub readonly watches: Watches, pub readonly hits: Map<Text, Hits> }

pub fn gather(state: State, viewer: Viewer) -> Evidence {
  var watches = Watches.new(), hits = Map<Text, Hits>()
  for row in state.releases.all().under(viewer.account()) {
    stored = row.value()
    watches.add_release(viewer.open(stored).markers, reported_periods(state, viewer, row.key().1))
  }

  for row in state.hits.all().under(viewer.account()) {
    stored = row.value()
    hits[row.key().1] = viewer.open(stored)
  }

  Evidence { watches, hits }
}

// When servers reported that they ran the release. The periods may overlap.
pub fn reported_periods(state: State, viewer: Viewer, release: Str) -> List<Span> {
  var periods = List<Span>()
  for row in state.uptime.all().under((viewer.account(), release)) {
    stored = row.value()
    periods.extend(viewer.open(stored).periods)
  }

  periods
}

// Whether a release contains the marker, or a server has reported a hit on it.
pub fn Evidence.has_marker(self, marker: Str) -> Bool {
  @hits.has(marker) or not @watches.releases_with(marker).is_empty()
}
