// Judges each marker by an account's evidence, which src/gathering.stet reads from its rows.
import ./coverage { Measurement, Waiting }
import ./observation { Observation, Status }
import ./policy { Calendar, Policy }
import ./state { Hits }
import ./watches { Watches }

pub type Evidence {
  pub readonly watches: Watches,
  pub readonly policy: Policy,
  pub readonly calendar: Calendar,
  hits: Map<Text, Hits>,
  doubts: Set<Text>,
  has_lost_doubts: Bool,

  // By the releases that contain a marker. Markers are planted in bulk, so many share an entry.
  measured: Map<List<Int>, Measurement> = Map(),
}
  claim @calendar.is_for(@policy)
  claim every releases, measured in @measured {
    measured.observed.measures(
      @calendar,
      @policy.allowed_gap_seconds,
      moment => @watches.counts(releases, @policy.roles, moment),
    )
  }

pub fn Evidence.new(
  take watches: Watches,
  take policy: Policy,
  take calendar: Calendar,
  take hits: Map<Text, Hits>,
  take doubts: Set<Text>,
  has_lost_doubts: Bool,
) -> Evidence {
  proved require calendar.is_for(policy)

  Evidence { watches, policy, calendar, hits, doubts, has_lost_doubts }
}

pub spec fn Evidence.hit_count(self, marker: Str) -> Int { @hits.get(marker)?.count else 0 }

pub spec fn Evidence.counts(self, marker: Str, moment: Int) -> Bool {
  @watches.counts(@watches.containing(marker), @policy.roles, moment)
}

pub fn Evidence.is_doubted(self, marker: Str) -> Bool { @has_lost_doubts or @doubts.has(marker) }

// Whether a release contains the marker, or a server has reported a hit on it, counted or not.
pub fn Evidence.has_marker(self, marker: Str) -> Bool {
  @hits.has(marker) or @doubts.has(marker) or not @watches.releases_with(marker).is_empty()
}

// Every such marker, in order.
pub fn Evidence.markers(self) -> List<Text> {
  var names = @watches.markers() + @hits.keys() + @doubts.keys()
  names.sort()
  names.dedup()
  names
}

// Those of them that no registered release contains, which may be misspelled.
pub fn Evidence.unknown_markers(self) -> List<Text> {
  @markers().filter(marker => @watches.releases_with(marker).is_empty())
}

pub data Finding {
  status: Status,
  hits: Int,
  last_hit: Moment?,
  observed: Observation,
  waiting: Waiting? = none,  // Set if only the policy's roles keep it from being silent.
}

// Whether the finding has the function's own hits and time, and calls it silent just when it is.
pub spec fn Evidence.supports(self, function: Str, finding: Finding) -> Bool {
  finding.hits == @hit_count(function)
    and finding.observed.measures(
      @calendar,
      @policy.allowed_gap_seconds,
      moment => @counts(function, moment),
    )
    and (finding.status is :silent)
      == (finding.hits == 0 and not @is_doubted(function) and finding.observed.meets(@policy))
}

pub fn Evidence.finding(edit self, function: Str) -> Finding {
  claim @supports(function, result)

  Measurement { observed, waiting } = @measurement_of(function)
  hits = @hits.get(function)
  count = hits?.count else 0
  status: Status = if @has_marker(function) {
    observation.status_of(count, @is_doubted(function), observed, @policy)
  } else {
    :unmarked
  }

  Finding {
    status,
    hits: count,
    last_hit: hits?.latest,
    observed,
    waiting: if status is :watching { waiting } else { none },
  }
}

fn Evidence.measurement_of(edit self, function: Str) -> Measurement {
  claim result.observed.measures(
    @calendar,
    @policy.allowed_gap_seconds,
    moment => @counts(function, moment),
  )

  releases = @watches.releases_with(function)
  if not @measured.has(releases) {
    covered = @watches.coverage_of(function, @policy.roles)
    measured = covered.measure(@calendar, @policy)
    proof observation.same_moments_measure_alike(
      measured.observed,
      @calendar,
      @policy.allowed_gap_seconds,
      moment => covered.counts(moment),
      moment => @watches.counts(releases, @policy.roles, moment),
    )
    @measured[releases] = measured
  }

  proof observation.same_moments_measure_alike(
    @measured[releases].observed,
    @calendar,
    @policy.allowed_gap_seconds,
    moment => @watches.counts(releases, @policy.roles, moment),
    moment => @counts(function, moment),
  )
  @measured[releases]
}

// By marker, in order.
pub type Findings = Map<Text, Finding>

pub fn Evidence.findings(edit self) -> Findings {
  claim every marker, finding in result { @supports(marker, finding) }

  var all = Findings()
  for marker in @markers() {
    spec before = self
    finding = @finding(marker)
    prove every done, earlier in all { @supports(done, earlier) } by {
      observation.same_moments_measure_alike(
        earlier.observed,
        @calendar,
        @policy.allowed_gap_seconds,
        moment => before.counts(done, moment),
        moment => @counts(done, moment),
      )
    }

    all[marker] = finding
  }

  all
}
