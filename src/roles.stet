// What the report says of the policy's roles, and of the roles that it doesn't name.
import ./access { Viewer }
import ./coverage { Waiting }
import ./policy { Role }
import ./state { State }
import ./timeline

// `missed_seconds` is the most that the role missed for any one function in the report's
// `waiting`.
pub data Progress { role: Text, reported_until: Moment?, missed_seconds: Int }

pub fn progress(state: State, viewer: Viewer, roles: [Role], waiting: [Waiting]) -> List<Progress> {
  List.filled_by(roles.size, at => {
    missed = waiting.map(function => function.missed[at])
    Progress {
      role: roles[at].name,
      reported_until: reported_until(state, viewer, roles[at].name),
      missed_seconds: timeline.whole_seconds(missed.max() else 0),
    }
  })
}

// The end of the latest time that the role reported, for any release.
fn reported_until(state: State, viewer: Viewer, role: Str) -> Moment? {
  days = state.role_uptime.all().under((viewer.account(), role))
  ends = days.values().filter_map(stored => viewer.open(stored).periods.last()?.end)
  timeline.moment_at(try ends.max())
}

// The roles of counted batches that aren't among these, sorted.
pub fn unnamed(state: State, viewer: Viewer, roles: [Role]) -> List<Text> {
  seen = state.roles.all().under(viewer.account()).keys().map(key => key.1)
  seen.filter(name => not roles.any(role => role.name == name))
}
