// Gathers an account's evidence from its rows, and works out what it says about each marker.
import time
import server/http
import ./access { Viewer }
import ./coverage { Measurement, Waiting }
import ./facts
import ./observation { Observation, Status }
import ./policies
import ./policy { Calendar, Policy, Role }
import ./state { Hits, State }
import ./timeline { covers, Timeline }
import ./uptime
import ./watches { Reported, Watches }

// For the routes that gather evidence. An account near its quotas needs more than the defaults.
pub const route_options = http.Options { memory: 2 << 30, cpu: 2s, time_limit: 5m }

pub type Evidence {
  pub readonly watches: Watches,
  pub readonly policy: Policy,
  pub readonly calendar: Calendar,
  hits: Map<Text, Hits>,
  doubts: Set<Text>,
  has_lost_doubts: Bool,

  // By the releases that contain a marker. Markers are planted in bulk, so many share an entry.
  measured: Map<List<Int>, Measurement> = Map(),
}
  claim @calendar.is_for(@policy)
  claim every releases, measured in @measured {
    measured.observed.measures(
      @calendar,
      @policy.allowed_gap_seconds,
      moment => @watches.counts(releases, @policy.roles, moment),
    )
  }

pub spec fn Evidence.hit_count(self, marker: Str) -> Int { @hits.get(marker)?.count else 0 }

pub spec fn Evidence.counts(self, marker: Str, moment: Int) -> Bool {
  @watches.counts(@watches.containing(marker), @policy.roles, moment)
}

pub fn Evidence.is_doubted(self, marker: Str) -> Bool { @has_lost_doubts or @doubts.has(marker) }

// Whether it has the account's policy, and all of its hits, doubts and periods, and nothing else.
pub spec fn Evidence.is_of(self, state: State, viewer: Viewer) -> Bool {
  identical(@policy, facts.saved_policy(state, viewer)) and every marker: Text {
    @hit_count(marker) == facts.hit_count(state, viewer, marker)
      and @is_doubted(marker) == facts.is_doubted(state, viewer, marker)
      and every moment: Int {
        @counts(marker, moment) == facts.counts(state, viewer, marker, moment)
      }
  }
}

pub fn gather(state: State, viewer: Viewer, now: Moment) -> Evidence {
  claim result.is_of(state, viewer)

  policy = policies.policy_of(state, viewer)

  // The client's year may already be the next one.
  calendar = policy.calendar(time.date(now + 24h).year) catch _ {
    panic("a policy is checked before it's saved")
  }

  Evidence {
    watches: watches_of(state, viewer, policy.roles),
    policy,
    calendar,
    hits: hits_of(state, viewer),
    doubts: doubts_of(state, viewer),
    has_lost_doubts: state.lost_doubts.has(viewer.account()),
  }
}

fn doubts_of(state: State, viewer: Viewer) -> Set<Text> {
  claim every marker: Text {
    result.has(marker) == (state.doubts.row((viewer.account(), marker)) is not none)
  }

  var doubts = Set<Text>()
  for row in state.doubts.all().under(viewer.account()) {
    invariant every marker: Text {
      doubts.has(marker)
        == (state.doubts.row((viewer.account(), marker)) is not none
          and not _rest.rows_left().has((viewer.account(), marker)))
    }

    doubts.add(row.key().1)
  }

  doubts
}

fn hits_of(state: State, viewer: Viewer) -> Map<Text, Hits> {
  claim every marker: Text {
    (result.get(marker)?.count else 0) == facts.hit_count(state, viewer, marker)
  }

  var hits = Map<Text, Hits>()
  for row in state.hits.all().under(viewer.account()) {
    invariant every marker: Text {
      (hits.get(marker)?.count else 0)
        == if _rest.rows_left().has((viewer.account(), marker)) {
          0
        } else {
          facts.hit_count(state, viewer, marker)
        }
    }

    stored = row.value()
    hits[row.key().1] = viewer.open(stored)
  }

  hits
}

fn watches_of(state: State, viewer: Viewer, roles: [Role]) -> Watches {
  claim every marker: Text {
    every moment: Int {
      result.was_reported(marker, none, moment)
          == facts.was_reported(state, viewer, none, marker, moment)
        and every role in roles {
          result.was_reported(marker, role.name, moment)
            == facts.was_reported(state, viewer, role.name, marker, moment)
        }
    }
  }

  var watches = Watches.new()
  for row in state.releases.all().under(viewer.account()) {
    invariant every marker: Text {
      every moment: Int {
        watches.was_reported(marker, none, moment) == any release: Text {
          not _rest.rows_left().has((viewer.account(), release))
            and facts.contains(state, viewer, release, marker)
            and facts.was_reporting(state, viewer, none, release, moment)
        }
      }
    }

    invariant every marker: Text {
      every moment: Int {
        every role in roles {
          watches.was_reported(marker, role.name, moment) == any release: Text {
            not _rest.rows_left().has((viewer.account(), release))
              and facts.contains(state, viewer, release, marker)
              and facts.was_reporting(state, viewer, role.name, release, moment)
          }
        }
      }
    }

    stored = row.value()
    watches.add_release(viewer.open(stored).markers, reports_of(state, viewer, row.key().1, roles))
  }

  watches
}

fn reports_of(state: State, viewer: Viewer, release: Str, roles: [Role]) -> Reported {
  claim every moment: Int {
    result.has(none, moment) == facts.was_reporting(state, viewer, none, release, moment)
      and every role in roles {
        result.has(role.name, moment)
          == facts.was_reporting(state, viewer, role.name, release, moment)
      }
  }

  var by_role = Map<Text, Timeline>()
  for at, role in roles {
    invariant every done in roles[..at] {
      by_role.get(done.name) is some(reported) and every moment: Int {
        covers(reported.spans, moment)
          == facts.was_reporting(state, viewer, done.name, release, moment)
      }
    }

    by_role[role.name] = uptime.timeline_of(state, viewer, role.name, release)
  }

  Reported { by_anyone: uptime.timeline_of(state, viewer, none, release), by_role }
}

// Whether a release contains the marker, or a server has reported a hit on it, counted or not.
pub fn Evidence.has_marker(self, marker: Str) -> Bool {
  @hits.has(marker) or @doubts.has(marker) or not @watches.releases_with(marker).is_empty()
}

// Every such marker, in order.
pub fn Evidence.markers(self) -> List<Text> {
  var names = @watches.markers() + @hits.keys() + @doubts.keys()
  names.sort()
  names.dedup()
  names
}

// Those of them that no registered release contains, which may be misspelled.
pub fn Evidence.unknown_markers(self) -> List<Text> {
  @markers().filter(marker => @watches.releases_with(marker).is_empty())
}

pub data Finding {
  status: Status,
  hits: Int,
  last_hit: Moment?,
  observed: Observation,
  waiting: Waiting? = none,  // Set if only the policy's roles keep it from being silent.
}

// Whether the finding has the function's own hits and time, and calls it silent just when it is.
pub spec fn Evidence.supports(self, function: Str, finding: Finding) -> Bool {
  finding.hits == @hit_count(function)
    and finding.observed.measures(
      @calendar,
      @policy.allowed_gap_seconds,
      moment => @counts(function, moment),
    )
    and (finding.status is :silent)
      == (finding.hits == 0 and not @is_doubted(function) and finding.observed.meets(@policy))
}

pub fn Evidence.finding(edit self, function: Str) -> Finding {
  claim @supports(function, result)

  Measurement { observed, waiting } = @measurement_of(function)
  hits = @hits.get(function)
  count = hits?.count else 0
  status: Status = if @has_marker(function) {
    observation.status_of(count, @is_doubted(function), observed, @policy)
  } else {
    :unmarked
  }

  Finding {
    status,
    hits: count,
    last_hit: hits?.latest,
    observed,
    waiting: if status is :watching { waiting } else { none },
  }
}

fn Evidence.measurement_of(edit self, function: Str) -> Measurement {
  claim result.observed.measures(
    @calendar,
    @policy.allowed_gap_seconds,
    moment => @counts(function, moment),
  )

  releases = @watches.releases_with(function)
  if not @measured.has(releases) {
    covered = @watches.coverage_of(function, @policy.roles)
    measured = covered.measure(@calendar, @policy)
    proof observation.same_moments_measure_alike(
      measured.observed,
      @calendar,
      @policy.allowed_gap_seconds,
      moment => covered.counts(moment),
      moment => @watches.counts(releases, @policy.roles, moment),
    )
    @measured[releases] = measured
  }

  proof observation.same_moments_measure_alike(
    @measured[releases].observed,
    @calendar,
    @policy.allowed_gap_seconds,
    moment => @watches.counts(releases, @policy.roles, moment),
    moment => @counts(function, moment),
  )
  @measured[releases]
}

// By marker, in order.
pub type Findings = Map<Text, Finding>

pub fn Evidence.findings(edit self) -> Findings {
  claim every marker, finding in result { @supports(marker, finding) }

  var all = Findings()
  for marker in @markers() {
    invariant every done, earlier in all { @supports(done, earlier) }

    spec before = self
    finding = @finding(marker)
    prove every done, earlier in all { @supports(done, earlier) } by {
      observation.same_moments_measure_alike(
        earlier.observed,
        @calendar,
        @policy.allowed_gap_seconds,
        moment => before.counts(done, moment),
        moment => @counts(done, moment),
      )
    }

    all[marker] = finding
  }

  all
}

// What the evidence says of a marker is true of the rows that it was gathered from.
pub proof fn finding_is_true(
  evidence: Evidence,
  marker: Str,
  finding: Finding,
  state: State,
  viewer: Viewer,
) {
  require evidence.is_of(state, viewer), evidence.supports(marker, finding)
  claim finding.observed.length == facts.total_watched(state, viewer, marker)
  claim if finding.status is :silent { facts.is_silent(state, viewer, marker) }

  observation.same_moments_measure_alike(
    finding.observed,
    evidence.calendar,
    evidence.policy.allowed_gap_seconds,
    moment => evidence.counts(marker, moment),
    moment => facts.counts(state, viewer, marker, moment),
  )

  if finding.status is :silent {
    prove evidence.calendar.named.count(day => facts.has_day(state, viewer, marker, day))
      == evidence.calendar.named.size
    prove facts.has_days(state, viewer, marker, evidence.calendar)
  }
}
