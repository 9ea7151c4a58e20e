// What an account's saved rows say, in the spec's own terms. Claims use these, and none of them
// runs. They read the rows directly, and must call none of the code that they judge.
import time { Date }
import server/private_rows { Private }
import ./access { Viewer }
import ./observation { day_counts, time_watched }
import ./policy { Calendar, Day, Policy, Role }
import ./state { State, Uptime }
import ./timeline { all_time, covers }

// Whether no server has said that the marker was hit, and it has been watched for all that the
// client asked.
pub spec fn is_silent(state: State, viewer: Viewer, marker: Str) -> Bool {
  policy = saved_policy(state, viewer)
  hit_count(state, viewer, marker) == 0
    and not is_doubted(state, viewer, marker)
    and total_watched(state, viewer, marker) >= policy.days * 86_400_000_000
    and any calendar: Calendar {
      calendar.is_for(policy) and has_days(state, viewer, marker, calendar)
    }
}

// Whether the marker was watched on enough of the calendar's month ends, and on all of its dates.
pub spec fn has_days(state: State, viewer: Viewer, marker: Str, calendar: Calendar) -> Bool {
  calendar.month_ends.count(day => has_day(state, viewer, marker, day))
      >= saved_policy(state, viewer).month_ends
    and every day in calendar.named { has_day(state, viewer, marker, day) }
}

pub spec fn has_day(state: State, viewer: Viewer, marker: Str, day: Day) -> Bool {
  allowed_gap = saved_policy(state, viewer).allowed_gap_seconds
  day_counts(day, allowed_gap, moment => counts(state, viewer, marker, moment))
}

// In microseconds.
pub spec fn total_watched(state: State, viewer: Viewer, marker: Str) -> Int {
  time_watched(all_time, moment => counts(state, viewer, marker, moment))
}

pub spec fn is_listed_call(state: State, viewer: Viewer, caller: Str, callee: Str) -> Bool {
  viewer.sees(state.call_lists.row(viewer.account())) is some(list) and any entry in list.entries {
    entry.name == caller and any listed in entry.calls { listed == callee }
  }
}

pub spec fn saved_policy(state: State, viewer: Viewer) -> Policy {
  viewer.sees(state.policies.row(viewer.account())) else Policy {}
}

pub spec fn hit_count(state: State, viewer: Viewer, marker: Str) -> Int {
  viewer.sees(state.hits.row((viewer.account(), marker)))?.count else 0
}

// Whether a refused batch said that the marker was hit, or may have.
pub spec fn is_doubted(state: State, viewer: Viewer, marker: Str) -> Bool {
  state.doubts.row((viewer.account(), marker)) is not none
    or state.lost_doubts.row(viewer.account()) is not none
}

// Whether the marker was reported at this moment, and by every role that's required then.
pub spec fn counts(state: State, viewer: Viewer, marker: Str, moment: Int) -> Bool {
  was_reported(state, viewer, none, marker, moment)
    and every role in saved_policy(state, viewer).roles {
      if role.is_required(moment) { was_reported(state, viewer, role.name, marker, moment) }
    }
}

// Whether the role was running and reporting a release that contains the marker at this moment.
// Here and below, a `role` of none stands for any server, with a role or without.
pub spec fn was_reported(
  state: State,
  viewer: Viewer,
  role: Str?,
  marker: Str,
  moment: Int,
) -> Bool {
  any release: Text {
    contains(state, viewer, release, marker) and was_reporting(state, viewer, role, release, moment)
  }
}

pub spec fn contains(state: State, viewer: Viewer, release: Str, marker: Str) -> Bool {
  viewer.sees(state.releases.row((viewer.account(), release))) is some(registered)
    and any listed in registered.markers { listed == marker }
}

// Whether the role has reported that it ran the release at this moment.
pub spec fn was_reporting(
  state: State,
  viewer: Viewer,
  role: Str?,
  release: Str,
  moment: Int,
) -> Bool {
  any date: Date { reported_on(state, viewer, role, release, date, moment) }
}

// The same, of just the batches that began on one date.
pub spec fn reported_on(
  state: State,
  viewer: Viewer,
  role: Str?,
  release: Str,
  date: Date,
  moment: Int,
) -> Bool {
  if role is some(name) {
    row_covers(viewer, state.role_uptime.row((viewer.account(), name, release, date)), moment)
  } else {
    row_covers(viewer, state.uptime.row((viewer.account(), release, date)), moment)
  }
}

pub spec fn row_covers(viewer: Viewer, row: Private<Uptime>?, moment: Int) -> Bool {
  viewer.sees(row) is some(uptime) and covers(uptime.periods, moment)
}

// Whether the server is listed as having reported until after this moment.
pub spec fn has_reported_past(state: State, viewer: Viewer, server: Str, moment: Int) -> Bool {
  viewer.sees(state.servers.row((viewer.account(), server)))?.until is some(until)
    and moment < until.micros()
}

// `after` is the same rows under a policy that names more roles.
pub proof fn naming_roles_only_takes_away(
  before: State,
  after: State,
  viewer: Viewer,
  marker: Str,
) {
  spec (earlier, later) = (saved_policy(before, viewer), saved_policy(after, viewer))

  require identical(after, State { ..before, policies: after.policies })
  require identical(later, Policy { ..earlier, roles: later.roles })
  require every role in earlier.roles { later.roles.has(role) }

  claim total_watched(after, viewer, marker) <= total_watched(before, viewer, marker)
  claim if is_silent(after, viewer, marker) { is_silent(before, viewer, marker) }

  prove every moment: Int {
    if counts(after, viewer, marker, moment) { counts(before, viewer, marker, moment) }
  }

  prove every day: Day {
    if has_day(after, viewer, marker, day) { has_day(before, viewer, marker, day) }
  }
}
