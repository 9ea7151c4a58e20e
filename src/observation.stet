// Measures a marker's time under observation against the client's policy.
import ./policy { Calendar, Day, GapSeconds, Policy }
import ./timeline { covers, Span, Timeline }

const second = 1_000_000

// Whether the day is over, and was watched from end to end, apart from the gap that the client
// allows.
pub fn has_watched_day(day: Day, watched: Timeline, allowed_gap: GapSeconds) -> Bool {
  claim result == day_counts(day, allowed_gap, moment => covers(watched.spans, moment))

  // Whatever gap is allowed, what's still to come of a day is never taken for a part of it.
  claim every now: Int {
    if result and (every span in watched.spans { span.end <= now }) { day.span.end <= now }
  }

  // Unless a gap is allowed, there's no moment of the day at which a job could have run unseen.
  claim if result and allowed_gap == 0 {
    every moment in day.span.start..day.span.end { covers(watched.spans, moment) }
  }

  prove every moment in day.span.start..day.span.end {
    covers(watched.spans, moment) or watched.length_within(day.span) < day.span.length()
  } by {
    timeline.gap_shows(watched, day.span, moment)
  }

  watched.reaches(day.span.end - 1)
    and day.span.length() - watched.length_within(day.span) <= allowed_gap * second
}

// `length` is in microseconds, and the other two count the days that were watched.
pub data Observation { length: Int, month_ends: Int, named_dates: Int }

// How many of the period's moments were watched, counted one by one.
pub spec fn time_watched(period: Span, was_watched: fn(Int) -> Bool) -> Int {
  range_list(period.start, period.end).count(moment => was_watched(moment))
}

// Whether little enough of the day was missed, and its last moment or a later one was watched.
pub spec fn day_counts(day: Day, allowed_gap: GapSeconds, was_watched: fn(Int) -> Bool) -> Bool {
  day.span.end - day.span.start - time_watched(day.span, was_watched) <= allowed_gap * 1_000_000
    and any moment: Int { moment >= day.span.end - 1 and was_watched(moment) }
}

// Whether this is what a marker gets for being watched at just these moments.
pub spec fn Observation.measures(
  self,
  calendar: Calendar,
  allowed_gap: GapSeconds,
  was_watched: fn(Int) -> Bool,
) -> Bool {
  @length == time_watched(timeline.all_time, was_watched)
    and @month_ends == calendar.month_ends.count(day => day_counts(day, allowed_gap, was_watched))
    and @named_dates == calendar.named.count(day => day_counts(day, allowed_gap, was_watched))
}

pub proof fn same_moments_measure_alike(
  observed: Observation,
  calendar: Calendar,
  allowed_gap: GapSeconds,
  one: fn(Int) -> Bool,
  other: fn(Int) -> Bool,
) {
  require every moment: Int { one(moment) == other(moment) }
  claim observed.measures(calendar, allowed_gap, one)
    == observed.measures(calendar, allowed_gap, other)

  prove every period: Span { time_watched(period, one) == time_watched(period, other) }
}

pub fn observe(watched: Timeline, calendar: Calendar, allowed_gap: GapSeconds) -> Observation {
  claim result.measures(calendar, allowed_gap, moment => covers(watched.spans, moment))
  claim result.length == watched.length()
  claim result.month_ends
    == calendar.month_ends.count(day => has_watched_day(day, watched, allowed_gap))
  claim if result.named_dates == calendar.named.size {
    every day in calendar.named { has_watched_day(day, watched, allowed_gap) }
  }

  Observation {
    length: watched.length(),
    month_ends: calendar.month_ends.count(day => has_watched_day(day, watched, allowed_gap)),
    named_dates: calendar.named.count(day => has_watched_day(day, watched, allowed_gap)),
  }
}

// The parts of a policy that an observation can fall short of.
pub type Requirement = days | month_ends | dates

pub fn Observation.lacks(self, policy: Policy) -> List<Requirement> {
  var lacking = List<Requirement>()
  if @length < policy.days * 86_400 * second { lacking.push(:days) }
  if @month_ends < policy.month_ends { lacking.push(:month_ends) }
  if @named_dates != policy.dates.size { lacking.push(:dates) }
  lacking
}

// What's known about a function. Only a silent one can be proposed for removal.
pub type Status =
  | unmarked
  | watching  // It hasn't been hit, but hasn't been watched for long enough.
  | silent
  | doubtful  // No hit on it was counted, but a refused batch said that it ran.
  | rare
  | busy

pub spec fn Observation.meets(self, policy: Policy) -> Bool {
  @length >= policy.days * 86_400_000_000
    and @month_ends >= policy.month_ends
    and @named_dates == policy.dates.size
}

pub fn status_of(hits: Int, is_doubted: Bool, observed: Observation, policy: Policy) -> Status {
  claim (result is :silent) == (hits <= 0 and not is_doubted and observed.meets(policy))
  claim (result is :doubtful) == (hits <= 0 and is_doubted)

  // Under no policy is a function silent once it has run, or before it has been watched for a day.
  claim if result is :silent { hits <= 0 and observed.length >= 86_400_000_000 }

  if hits > policy.rare_hits { return :busy }
  if hits > 0 { return :rare }
  if is_doubted { return :doubtful }
  if observed.lacks(policy).is_empty() { :silent } else { :watching }
}
