// What an account's saved rows say, in the spec's own terms. Claims use these, and none of them
// runs. They read the rows directly, and must call none of the code that they judge.
import time { Date }
import ./access { Viewer }
import ./policy { Policy }
import ./state { State }
import ./timeline { covers }

pub spec fn saved_policy(state: State, viewer: Viewer) -> Policy {
  viewer.sees(state.policies.row(viewer.account())) else Policy {}
}

pub spec fn hit_count(state: State, viewer: Viewer, marker: Str) -> Int {
  viewer.sees(state.hits.row((viewer.account(), marker)))?.count else 0
}

// Whether a release containing the marker was running and reporting at this moment.
pub spec fn was_watched(state: State, viewer: Viewer, marker: Str, moment: Int) -> Bool {
  any release: Text {
    contains(state, viewer, release, marker) and was_reporting(state, viewer, release, moment)
  }
}

pub spec fn contains(state: State, viewer: Viewer, release: Str, marker: Str) -> Bool {
  viewer.sees(state.releases.row((viewer.account(), release))) is some(registered)
    and any listed in registered.markers { listed == marker }
}

// Whether a server has reported that it ran the release at this moment.
pub spec fn was_reporting(state: State, viewer: Viewer, release: Str, moment: Int) -> Bool {
  any date: Date { reported_on(state, viewer, release, date, moment) }
}

// The same, of just the batches that began on one date.
pub spec fn reported_on(
  state: State,
  viewer: Viewer,
  release: Str,
  date: Date,
  moment: Int,
) -> Bool {
  viewer.sees(state.uptime.row((viewer.account(), release, date))) is some(uptime)
    and covers(uptime.periods, moment)
}
