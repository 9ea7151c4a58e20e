// A slow, plain version of the spec's rules, which calls none of the server's code. Its world has
// five functions, two releases, two servers, three roles, three time zones, and the days around a
// month end.
import json { Json }

// Some of the names begin with others, and some have others further in.
pub type Function = a | ab | abc | b | ba
pub Function is Json

pub table Part | prefix: Str | functions: List<Function> {
  whole        | ""          | [:a, :ab, :abc, :b, :ba]
  a            | "a"         | [:a, :ab, :abc]
  ab           | "ab"        | [:ab, :abc]
  abc          | "abc"       | [:abc]
  b            | "b"         | [:b, :ba]
  c            | "c"         | []
}

pub type Release = v1 | v2
pub Release is Json
pub type Server = cron | web
pub type Role = jobs | mail | pages
pub Role is Json

// Time is counted in half hours, from midnight UTC on 2026-10-30.
pub type Tick = Int where 0 <= it <= 160

pub fn time_at(tick: Int) -> Moment { Moment.from_seconds(1_793_318_400 + 1_800 * tick) }

// The ticks at which October 31, November 1 and November 2 begin. New York's clocks go back on
// November 1, so that day has 25 hours.
pub table Zone | title: Str         | october_31: Int | november_1: Int | november_2: Int {
  utc          | "UTC"              | 48              | 96              | 144
  kolkata      | "Asia/Kolkata"     | 37              | 85              | 133
  new_york     | "America/New_York" | 56              | 104             | 154
}

pub type Day = month_end | named_date

// The day's first tick, and the next day's.
pub fn Zone.ticks_of(self, day: Day) -> (Int, Int) {
  match day {
    :month_end => (@october_31, @november_1)
    :named_date => (@november_1, @november_2)
  }
}

pub type Length = Int where 0 <= it <= 48
pub type BatchId = Int where 0 <= it <= 99
pub type Count = Int where 0 <= it <= 2
pub type FewHits = Map<Function, Count> where it.size <= 2

pub data Sent {
  server: Server,
  id: BatchId,
  release: Release,
  start: Tick,
  length: Length,
  hits: FewHits = Map(),
  role: Role? = none,
}

fn Sent.says_the_same_as(self, other: Sent) -> Bool {
  Sent { ..self, hits: other.hits } == other
    and Function.all.all(
      function => (@hits.get(function) else 0) == (other.hits.get(function) else 0)
    )
}

pub type Days = Int where 1 <= it <= 2
pub type Gap = Int where 0 <= it <= 2

// A role is required from tick `from` up to tick `until`.
pub data Need { role: Role, from: Tick? = none, until: Tick? = none }
pub type Needs = List<Need> where it.size <= 3

// The client may want October 31 watched as a month end, and November 1 as a named date.
pub data Wishes {
  days: Days,
  month_end: Bool,
  named_date: Bool,
  zone: Zone,
  gap_ticks: Gap,
  rare_hits: Count,
  needs: Needs = [],
}

// Returns the status that the freelancer should get.
pub fn Model.wish(edit self, wishes: Wishes) -> Int {
  needs = wishes.needs
  if Set.of(needs.map(need => need.role)).size < needs.size { return 400 }
  if needs.any(need => need.from is some(from) and need.until is some(until) and until <= from) {
    return 400
  }

  @wishes = wishes
  200
}

// One entry of a call list.
pub data Entry { name: Function, calls: FewCallees, is_entry_point: Bool = false }
pub type FewCallees = List<Function> where it.size <= 2
pub type Entries = List<Entry> where it.size <= 6

pub data Model {
  wishes: Wishes,
  entries: Entries = [],
  releases: Map<Release, List<Function>> = Map(),
  deleted: Set<Release> = Set(),
  batches: List<Sent> = [],
  refused: List<Sent> = [],
}

// Returns the status that the sender should get.
pub fn Model.send(edit self, sent: Sent) -> Int {
  if @batches.any(earlier => earlier.says_the_same_as(sent)) { return 200 }
  if @has_used_id(sent) { return @refuse(sent) }
  @batches.push(sent)
  201
}

// The same, for a batch that can't be counted.
pub fn Model.refuse(edit self, sent: Sent) -> Int {
  @refused.push(sent)
  if @has_used_id(sent) { 409 } else { 400 }
}

fn Model.has_used_id(self, sent: Sent) -> Bool {
  @batches.any(earlier => earlier.server == sent.server and earlier.id == sent.id)
}

// These two return the status that the freelancer should get.
pub fn Model.register(
  edit self,
  release: Release,
  markers: List<Function>,
  is_correction: Bool,
) -> Int {
  if @releases.get(release) is some(listed) {
    return if listed == markers { 200 } else { 409 }
  }

  if @deleted.has(release) and not is_correction { return 409 }
  @releases[release] = markers
  201
}

pub fn Model.withdraw(edit self, release: Release) -> Int {
  if @releases.swap_remove(release) is none { return 404 }
  @deleted.add(release)
  204
}

fn Model.has_reported_time(self, release: Release) -> Bool {
  @batches.any(sent => sent.release == release and sent.length > 0)
}

pub type Status = unmarked | watching | silent | doubtful | rare | busy
pub type Lack = days | month_ends | dates

// What GET /markers should say of one function.
pub data Marker is Json {
  function: Function,
  status: Status,
  hits: Int = 0,
  last_hit: Moment? = none,
  watched_seconds: Int = 0,
  month_ends_watched: Int = 0,
  dates_watched: Int = 0,
  lacks: List<Lack> = [],
}

pub fn Model.markers(self) -> List<Marker> {
  Function.all.map(function => @marker(function)).filter(marker => marker.status != :unmarked)
}

fn Model.marker(self, function: Function) -> Marker {
  watched = @counted(function)
  has_month_end = @has_day(watched, :month_end)
  has_date = @wishes.named_date and @has_day(watched, :named_date)
  var lacks = List<Lack>()
  if watched.size < 48 * @wishes.days { lacks.push(:days) }
  if @wishes.month_end and not has_month_end { lacks.push(:month_ends) }
  if @wishes.named_date and not has_date { lacks.push(:dates) }

  with_hits = @batches.filter(sent => (sent.hits.get(function) else 0) > 0)
  hits = with_hits.sum(sent => Int(sent.hits[function]))
  is_planted = @releases.any((_, markers) => markers.has(function))
  is_doubtful = hits == 0 and @refused.any(sent => (sent.hits.get(function) else 0) > 0)
  Marker {
    function,
    status: if is_doubtful {
      :doubtful
    } else {
      status_of(hits > 0, hits > @wishes.rare_hits, is_planted, lacks.is_empty())
    },
    hits,
    last_hit: with_hits.map(sent => time_at(sent.start + sent.length)).max(),
    watched_seconds: 1_800 * watched.size,
    month_ends_watched: Int(has_month_end),
    dates_watched: Int(has_date),
    lacks,
  }
}

table status_of(was_hit: Bool, often: Bool, is_planted: Bool, watched_enough: Bool) -> Status {
  true  | true  | _     | _     => :busy
  true  | false | _     | _     => :rare
  false | _     | false | _     => :unmarked
  false | _     | true  | false => :watching
  false | _     | true  | true  => :silent
}

// The reported ticks that no role missed.
fn Model.counted(self, function: Function) -> Set<Int> {
  var ticks = @reported(function, @batches)
  for need in @wishes.needs { ticks = ticks.difference(Set.of(@missed(function, need))) }

  ticks
}

// The reported ticks in which the role was required, but didn't cover the function, in order.
fn Model.missed(self, function: Function, need: Need) -> List<Int> {
  covered = @reported(function, @batches.filter(sent => sent.role == some(need.role)))
  @reported(function, @batches).keys().sorted().filter(tick => {
    is_early = need.from is some(from) and tick < from
    is_late = need.until is some(until) and tick >= until
    not is_early and not is_late and not covered.has(tick)
  })
}

// The ticks in which one of these batches reported a release that has the function's marker.
fn Model.reported(self, function: Function, batches: [Sent]) -> Set<Int> {
  var ticks = Set<Int>()
  for sent in batches {
    if @releases.get(sent.release) is some(markers) and markers.has(function) {
      for tick in sent.start..sent.start + sent.length { ticks.add(tick) }
    }
  }

  ticks
}

fn Model.has_day(self, watched: Set<Int>, day: Day) -> Bool {
  (start, end) = @wishes.zone.ticks_of(day)
  end - start - watched.count(tick => start <= tick < end) <= @wishes.gap_ticks
    and watched.any(tick => tick >= end - 1)
}

// What one marker's page should say of one role.
pub data Missed is Json { role: Role, missed_seconds: Int, gaps: List<Period> }
pub data Period { from: Moment, to: Moment }

pub fn Model.missed_by_role(self, function: Function) -> List<Missed> {
  @wishes.needs.map(need => {
    ticks = @missed(function, need)
    firsts = ticks.filter(tick => not ticks.has(tick - 1))
    lasts = ticks.filter(tick => not ticks.has(tick + 1))
    gaps = List.filled_by(firsts.size, at => Period {
      from: time_at(firsts[at]),
      to: time_at(lasts[at] + 1),
    })

    Missed { role: need.role, missed_seconds: 1_800 * ticks.size, gaps: copy gaps.last_items(20) }
  })
}

// What the report should say of roles.
pub data Roles is Json { waiting: List<Function>, roles: List<Progress>, unnamed_roles: List<Role> }
pub data Progress { role: Role, reported_until: Moment?, missed_seconds: Int }

pub fn Model.roles(self, part: Part) -> Roles {
  without_roles = Model { ..self, wishes: Wishes { ..@wishes, needs: [] } }
  waiting = part.functions.filter(function => {
    @marker(function).status is :watching and without_roles.marker(function).status is :silent
  })

  Roles {
    waiting,
    roles: @wishes.needs.map(need => {
      with_time = @batches.filter(sent => sent.role == some(need.role) and sent.length > 0)
      Progress {
        role: need.role,
        reported_until: with_time.map(sent => time_at(sent.start + sent.length)).max(),
        missed_seconds: 1_800
          * (waiting.map(function => @missed(function, need).size).max() else 0),
      }
    }),
    unnamed_roles: Role.all.filter(role => {
      @batches.any(sent => sent.role == some(role)) and @wishes.needs.all(need => need.role != role)
    }),
  }
}

// What GET /servers should say of one server.
pub data LastReport is Json {
  server: Server,
  role: Role?,
  release: Release,
  reported_until: Moment?,
}

pub fn Model.servers(self) -> List<LastReport> {
  Server.all.filter_map(server => {
    own = @batches.filter(sent => sent.server == server)
    with_time = own.filter(sent => sent.length > 0).sorted_by(sent => sent.start + sent.length)
    latest = try (with_time.last() else own.last())
    LastReport {
      server,
      role: latest.role,
      release: latest.release,
      reported_until: with_time.last().map(sent => time_at(sent.start + sent.length)),
    }
  })
}

// The markers that no registered release contains.
pub fn Model.unknown_markers(self) -> List<Function> {
  @markers()
    .map(marker => marker.function)
    .filter(function => @releases.all((_, markers) => not markers.has(function)))
}

// The releases that have reported some time, but aren't registered.
pub fn Model.unregistered(self) -> List<Release> {
  Release.all.filter(release => not @releases.has(release) and @has_reported_time(release))
}
