// Sets of moments, kept as spans that don't overlap, so that no moment is counted twice.

// Microseconds since 1970. The range is that of a Moment.
pub type Instant = Int where -(1 << 59) <= it <= 1 << 59

// The moments from `start` up to, but not including, `end`.
pub data Span { start: Instant, end: Instant } where start < end

pub const all_time = Span { start: -(1 << 59), end: 1 << 59 }

// The span between two times, or none if it would be empty.
pub fn between(from: Moment, to: Moment) -> Span? {
  if from < to { Span { start: from.micros(), end: to.micros() } } else { none }
}

pub fn moment_at(instant: Instant) -> Moment {
  Moment.checked_from_micros(instant) else panic("an Instant has a Moment's range")
}

// Rounds a length down to whole seconds, so that a total is never overstated.
pub fn whole_seconds(length: Int) -> Int { length / 1_000_000 }

pub spec fn Span.has(self, moment: Int) -> Bool { @start <= moment < @end }

pub fn Span.length(self) -> Int { @end - @start }

// How many moments are in both spans.
fn Span.overlap(self, other: Span) -> Int {
  max(min(@end, other.end) - max(@start, other.start), 0)
}

pub type Timeline { pub readonly spans: List<Span> = [] }
  // The spans are in order, with a gap between each two.
  claim every later in 0..@spans.size {
    every earlier in 0..later { @spans[earlier].end < @spans[later].start }
  }

pub spec fn covers(spans: [Span], moment: Int) -> Bool {
  any span in spans { span.has(moment) }
}

// How many of the period's moments the spans cover, counted one by one.
pub spec fn moments_covered(spans: [Span], period: Span) -> Int {
  range_list(period.start, period.end).count(moment => covers(spans, moment))
}

// The moments that are in any of the spans, which may overlap and be in any order.
pub fn union_of(take spans: List<Span>) -> Timeline {
  claim every moment: Int { covers(result.spans, moment) == covers(old spans, moment) }

  spans.sort_by_int(span => span.start)
  var merged = List<Span>()
  for at, span in spans {
    invariant every moment: Int { covers(merged, moment) == covers(spans[..at], moment) }

    invariant if merged.size > 0 {
      at > 0 and merged[merged.size - 1].start <= spans[at - 1].start
    }

    if merged.last() is some(last) and span.start <= last.end {
      merged[merged.size - 1] = Span { start: last.start, end: max(last.end, span.end) }
    } else {
      merged.push(span)
    }
  }

  Timeline { spans: merged }
}

// The moments that are in both timelines.
pub fn Timeline.shared_with(self, other: Timeline) -> Timeline {
  claim every moment: Int {
    covers(result.spans, moment) == (covers(@spans, moment) and covers(other.spans, moment))
  }

  var shared_spans = List<Span>(), mine = 0, theirs = 0
  while mine < @spans.size and theirs < other.spans.size {
    invariant every moment: Int {
      (covers(@spans, moment) and covers(other.spans, moment))
        == (covers(shared_spans, moment)
          or (covers(@spans[mine..], moment) and covers(other.spans[theirs..], moment)))
    }

    invariant every done in shared_spans {
      if mine < @spans.size and theirs < other.spans.size {
        done.end < max(@spans[mine].start, other.spans[theirs].start)
      }
    }

    (a, b) = (@spans[mine], other.spans[theirs])
    (start, end) = (max(a.start, b.start), min(a.end, b.end))
    if start < end { shared_spans.push(Span { start, end }) }
    if a.end <= b.end { mine += 1 } else { theirs += 1 }
  }

  Timeline { spans: shared_spans }
}

// The moments that are in this timeline, but not in the other.
pub fn Timeline.without(self, other: Timeline) -> Timeline {
  claim every moment: Int {
    covers(result.spans, moment) == (covers(@spans, moment) and not covers(other.spans, moment))
  }

  @shared_with(other.gaps())
}

fn Timeline.gaps(self) -> Timeline {
  claim every moment: Int {
    covers(result.spans, moment) == (all_time.has(moment) and not covers(@spans, moment))
  }

  var gaps = List<Span>(), start = all_time.start
  for span in @spans {
    if start < span.start { gaps.push(Span { start, end: span.start }) }
    start = span.end
  }

  if start < all_time.end { gaps.push(Span { start, end: all_time.end }) }
  Timeline { spans: gaps }
}

// Whether the timeline covers this moment, or a later one.
pub fn Timeline.reaches(self, moment: Int) -> Bool {
  claim result == any later: Int { later >= moment and covers(@spans, later) }

  last = @spans.last() else return false
  prove covers(@spans, last.end - 1)
  last.end > moment
}

// How many moments the timeline covers.
pub fn Timeline.length(self) -> Int {
  claim result == @spans.sum(span => span.end - span.start)
  claim result == moments_covered(@spans, all_time)

  proof counts_each_moment_once(self, all_time.start, all_time.end)
  @spans.sum(span => span.length())
}

pub spec fn in_both(a: Span, b: Span) -> Int { max(min(a.end, b.end) - max(a.start, b.start), 0) }

// How many of the period's moments the timeline covers.
pub fn Timeline.length_within(self, period: Span) -> Int {
  claim result == @spans.sum(span => in_both(span, period))
  claim result == moments_covered(@spans, period)

  proof counts_each_moment_once(self, period.start, period.end)
  first = @spans.partition_point(span => span.end <= period.start)
  past_last = @spans.partition_point(span => span.start < period.end)
  @spans[first..past_last].sum(span => span.overlap(period))
}

// If a timeline misses one of a period's moments, its total for that period shows it.
pub proof fn gap_shows(watched: Timeline, period: Span, missed: Int) {
  claim if period.has(missed) and not covers(watched.spans, missed) {
    moments_covered(watched.spans, period) < period.end - period.start
  }

  if period.has(missed) {
    prove range_list(period.start, period.end)[missed - period.start] == missed
  }
}

spec fn part_between(span: Span, from: Int, to: Int) -> Int {
  max(min(span.end, to) - max(span.start, from), 0)
}

// Adding up a timeline's spans is the same as counting its moments.
proof fn counts_each_moment_once(watched: Timeline, from: Int, to: Int) {
  require from <= to
  decreases to - from
  claim watched.spans.sum(span => part_between(span, from, to))
    == range_list(from, to).count(moment => covers(watched.spans, moment))

  if from < to { counts_each_moment_once(watched, from, to - 1) }
}
