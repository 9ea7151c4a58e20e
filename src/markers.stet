// The routes that show the evidence for each marker.
import error
import format
import json { Json }
import time { Date }
import server/http { Request, SignedIn, WithSlashes }
import server/verbs { Verbs }
import ./access
import ./evidence { Evidence }
import ./gathering
import ./names { FunctionName }
import ./observation { Requirement, Status }
import ./paging { Wanted }
import ./policy { Day, GapSeconds }
import ./state { database }
import ./timeline { Timeline }

pub fn add_routes(edit router: http.Router<Text>) {
  router.with(gathering.route_options, group => {
    group.read("GET /markers", list)
    group.read("GET /markers/:function*", show_by_path)
    group.read("GET /marker", show_by_query)
  })
}

data Summary is Json {
  function: Text,
  status: Status,
  hits: Int,
  last_hit: Moment?,
  watched_seconds: Int,
  month_ends_watched: Int,
  dates_watched: Int,
  lacks: List<Requirement>,
}

fn summarize(edit evidence: Evidence, function: Str) -> Summary {
  claim result.hits == evidence.hit_count(function)
  claim result.watched_seconds
    == observation.time_watched(timeline.all_time, moment => evidence.counts(function, moment))
      / 1_000_000

  finding = evidence.finding(function)
  Summary {
    function,
    status: finding.status,
    hits: finding.hits,
    last_hit: finding.last_hit,
    watched_seconds: timeline.whole_seconds(finding.observed.length),
    month_ends_watched: finding.observed.month_ends,
    dates_watched: finding.observed.named_dates,
    lacks: finding.observed.lacks(evidence.policy),
  }
}

data Markers is Json { markers: List<Summary>, next: Text? }

// A page's cursor is the name of its first marker.
fn list(caller: SignedIn<Text>, request: Request, wanted: Wanted) -> Markers {
  now = Clock.now()
  database.read(request, state => {
    var evidence = gathering.gather(state, access.viewer_for(caller), now)
    names = evidence.markers().filter(name => name >= wanted.from)
    markers = names.first_items(wanted.limit).map(name => summarize(edit evidence, name))
    Markers { markers, next: names.get(wanted.limit) }
  })
}

data DayView { name: Text? = none, date: Date, watched_seconds: Int, counts: Bool }

fn view_day(day: Day, watched: Timeline, allowed_gap: GapSeconds) -> DayView {
  DayView {
    date: day.date,
    watched_seconds: timeline.whole_seconds(watched.length_within(day.span)),
    counts: observation.has_watched_day(day, watched, allowed_gap),
  }
}

data Gap { from: Moment, to: Moment }

// `gaps` has only the latest of the periods that the role missed.
data RoleView { role: Text, missed_seconds: Int, gaps: List<Gap> }

fn view_role(role: Str, missed: Timeline) -> RoleView {
  RoleView {
    role,
    missed_seconds: timeline.whole_seconds(missed.length()),
    gaps: missed.spans.last_items(20)
      .map(span => Gap { from: timeline.moment_at(span.start), to: timeline.moment_at(span.end) }),
  }
}

// This has each named date, and each month end of which any part was watched.
data Detail is Json {
  summary: format.Flat<Summary>,
  month_ends: List<DayView>,
  dates: List<DayView>,
  roles: List<RoleView>,
}

fn show_by_path(caller: SignedIn<Text>, request: Request, function: WithSlashes) -> Detail {
  show(caller, request, function.text)
}

// A query can carry any name, even one such as `./fax.js:send`, which a path can't.
data Named is http.Query { function: FunctionName }

fn show_by_query(caller: SignedIn<Text>, request: Request, named: Named) -> Detail {
  show(caller, request, named.function)
}

fn show(caller: SignedIn<Text>, request: Request, function: Str) -> Detail {
  now = Clock.now()
  database.read(request, state => {
    var evidence = gathering.gather(state, access.viewer_for(caller), now)
    if not evidence.has_marker(function) { fail error.not_found() }

    summary = summarize(edit evidence, function)
    coverage = evidence.watches.coverage_of(function, evidence.policy.roles)
    (watched, gap) = (coverage.counted(), evidence.policy.allowed_gap_seconds)
    month_ends = evidence.calendar.month_ends.filter(day => watched.length_within(day.span) > 0)
    Detail {
      summary: format.Flat { value: summary },
      month_ends: month_ends.map(day => view_day(day, watched, gap)),
      dates: List.filled_by(evidence.policy.dates.size, at => DayView {
        ..view_day(evidence.calendar.named[at], watched, gap),
        name: evidence.policy.dates[at].name,
      }),
      roles: List.filled_by(
        evidence.policy.roles.size,
        at => view_role(evidence.policy.roles[at].name, coverage.missed(at)),
      ),
    }
  })
}
