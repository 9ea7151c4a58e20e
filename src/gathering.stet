// Reads an account's rows into its evidence.
import time
import server/http
import ./access { Viewer }
import ./evidence { Evidence, Finding }
import ./facts
import ./observation
import ./policies
import ./policy { Role }
import ./state { Hits, State }
import ./timeline { covers, Timeline }
import ./uptime
import ./watches { Reported, Watches }

// For the routes that gather evidence. An account near its quotas needs more than the defaults.
pub const route_options = http.Options { memory: 2 << 30, cpu: 2s, time_limit: 5m }

// Whether the evidence has the account's policy, and all of its hits, doubts and periods, and
// nothing else.
pub spec fn is_all_of(evidence: Evidence, state: State, viewer: Viewer) -> Bool {
  identical(evidence.policy, facts.saved_policy(state, viewer)) and every marker: Text {
    evidence.hit_count(marker) == facts.hit_count(state, viewer, marker)
      and evidence.is_doubted(marker) == facts.is_doubted(state, viewer, marker)
      and every moment: Int {
        evidence.counts(marker, moment) == facts.counts(state, viewer, marker, moment)
      }
  }
}

pub fn gather(state: State, viewer: Viewer, now: Moment) -> Evidence {
  claim is_all_of(result, state, viewer)

  policy = policies.policy_of(state, viewer)

  // The client's year may already be the next one.
  calendar = policy.calendar(time.date(now + 24h).year) catch _ {
    panic("a policy is checked before it's saved")
  }

  Evidence(
    watches_of(state, viewer, policy.roles),
    policy,
    calendar,
    hits_of(state, viewer),
    doubts_of(state, viewer),
    has_lost_doubts: state.lost_doubts.has(viewer.account()),
  )
}

fn doubts_of(state: State, viewer: Viewer) -> Set<Text> {
  claim every marker: Text {
    result.has(marker) == (state.doubts.row((viewer.account(), marker)) is not none)
  }

  var doubts = Set<Text>()
  for row in state.doubts.all().under(viewer.account()) {
    invariant every marker: Text {
      doubts.has(marker)
        == (state.doubts.row((viewer.account(), marker)) is not none
          and not _rest.rows_left().has((viewer.account(), marker)))
    }

    doubts.add(row.key().1)
  }

  doubts
}

fn hits_of(state: State, viewer: Viewer) -> Map<Text, Hits> {
  claim every marker: Text {
    (result.get(marker)?.count else 0) == facts.hit_count(state, viewer, marker)
  }

  var hits = Map<Text, Hits>()
  for row in state.hits.all().under(viewer.account()) {
    invariant every marker: Text {
      (hits.get(marker)?.count else 0)
        == if _rest.rows_left().has((viewer.account(), marker)) {
          0
        } else {
          facts.hit_count(state, viewer, marker)
        }
    }

    stored = row.value()
    hits[row.key().1] = viewer.open(stored)
  }

  hits
}

fn watches_of(state: State, viewer: Viewer, roles: [Role]) -> Watches {
  claim every marker: Text {
    every moment: Int {
      result.was_reported(marker, none, moment)
          == facts.was_reported(state, viewer, none, marker, moment)
        and every role in roles {
          result.was_reported(marker, role.name, moment)
            == facts.was_reported(state, viewer, role.name, marker, moment)
        }
    }
  }

  var watches = Watches.new()
  for row in state.releases.all().under(viewer.account()) {
    invariant every marker: Text {
      every moment: Int {
        watches.was_reported(marker, none, moment) == any release: Text {
          not _rest.rows_left().has((viewer.account(), release))
            and facts.contains(state, viewer, release, marker)
            and facts.was_reporting(state, viewer, none, release, moment)
        }
      }
    }

    invariant every marker: Text {
      every moment: Int {
        every role in roles {
          watches.was_reported(marker, role.name, moment) == any release: Text {
            not _rest.rows_left().has((viewer.account(), release))
              and facts.contains(state, viewer, release, marker)
              and facts.was_reporting(state, viewer, role.name, release, moment)
          }
        }
      }
    }

    stored = row.value()
    watches.add_release(viewer.open(stored).markers, reports_of(state, viewer, row.key().1, roles))
  }

  watches
}

fn reports_of(state: State, viewer: Viewer, release: Str, roles: [Role]) -> Reported {
  claim every moment: Int {
    result.has(none, moment) == facts.was_reporting(state, viewer, none, release, moment)
      and every role in roles {
        result.has(role.name, moment)
          == facts.was_reporting(state, viewer, role.name, release, moment)
      }
  }

  var by_role = Map<Text, Timeline>()
  for at, role in roles {
    invariant every done in roles[..at] {
      by_role.get(done.name) is some(reported) and every moment: Int {
        covers(reported.spans, moment)
          == facts.was_reporting(state, viewer, done.name, release, moment)
      }
    }

    by_role[role.name] = uptime.timeline_of(state, viewer, role.name, release)
  }

  Reported { by_anyone: uptime.timeline_of(state, viewer, none, release), by_role }
}

// What the evidence says of a marker is true of the rows that it was gathered from.
pub proof fn finding_is_true(
  evidence: Evidence,
  marker: Str,
  finding: Finding,
  state: State,
  viewer: Viewer,
) {
  require is_all_of(evidence, state, viewer), evidence.supports(marker, finding)
  claim finding.observed.length == facts.total_watched(state, viewer, marker)
  claim if finding.status is :silent { facts.is_silent(state, viewer, marker) }

  observation.same_moments_measure_alike(
    finding.observed,
    evidence.calendar,
    evidence.policy.allowed_gap_seconds,
    moment => evidence.counts(marker, moment),
    moment => facts.counts(state, viewer, marker, moment),
  )

  if finding.status is :silent {
    prove evidence.calendar.named.count(day => facts.has_day(state, viewer, marker, day))
      == evidence.calendar.named.size
    prove facts.has_days(state, viewer, marker, evidence.calendar)
  }
}
