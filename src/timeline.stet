// Sets of moments, kept as spans that don't overlap, so that no moment is counted twice.

// Microseconds since 1970. The range is that of a Moment.
pub type Instant = Int where -(1 << 59) <= it <= 1 << 59

// The moments from `start` up to, but not including, `end`.
pub data Span { start: Instant, end: Instant } where start < end

// The span between two times, or none if it would be empty.
pub fn between(from: Moment, to: Moment) -> Span? {
  if from < to { Span { start: from.micros(), end: to.micros() } } else { none }
}

// Rounds a length down to whole seconds, so that a total is never overstated.
pub fn whole_seconds(length: Int) -> Int { length / 1_000_000 }

pub spec fn Span.has(self, moment: Int) -> Bool { @start <= moment < @end }

pub fn Span.length(self) -> Int { @end - @start }

// How many moments are in both spans.
fn Span.overlap(self, other: Span) -> Int {
  max(min(@end, other.end) - max(@start, other.start), 0)
}

pub type Timeline { pub readonly spans: List<Span> = [] }
  // The spans are in order, with a gap between each two.
  claim every later in 0..@spans.size {
    every earlier in 0..later { @spans[earlier].end < @spans[later].start }
  }

pub spec fn covers(spans: [Span], moment: Int) -> Bool {
  any span in spans { span.has(moment) }
}

// The moments that are in any of the spans, which may overlap and be in any order.
pub fn union_of(take spans: List<Span>) -> Timeline {
  claim every moment: Int { covers(result.spans, moment) == covers(old spans, moment) }

  spans.sort_by_int(span => span.start)
  var merged = List<Span>()
  for at, span in spans {
    invariant every moment: Int { covers(merged, moment) == covers(spans[..at], moment) }

    invariant if merged.size > 0 {
      at > 0 and merged[merged.size - 1].start <= spans[at - 1].start
    }

    if merged.last() is some(last) and span.start <= last.end {
      merged[merged.size - 1] = Span { start: last.start, end: max(last.end, span.end) }
    } else {
      merged.push(span)
    }
  }

  Timeline { spans: merged }
}

// How many moments the timeline covers.
pub fn Timeline.length(self) -> Int {
  claim result == @spans.sum(span => span.end - span.start)

  @spans.sum(span => span.length())
}

pub spec fn in_both(a: Span, b: Span) -> Int { max(min(a.end, b.end) - max(a.start, b.start), 0) }

// How many of the period's moments the timeline covers.
pub fn Timeline.length_within(self, period: Span) -> Int {
  claim result == @spans.sum(span => in_both(span, period))

  first = @spans.partition_point(span => span.end <= period.start)
  past_last = @spans.partition_point(span => span.start < period.end)
  @spans[first..past_last].sum(span => span.overlap(period))
}

// If a timeline misses one of a period's moments, its total for that period shows it.
pub proof fn gap_shows(watched: Timeline, period: Span, missed: Int) {
  claim if period.has(missed) and not covers(watched.spans, missed) {
    watched.spans.sum(span => in_both(span, period)) < period.end - period.start
  }

  gap_shows_in_first(watched, period, missed, watched.spans.size)
}

// The first `count` spans can't cover more than the part of the period that they reach.
proof fn gap_shows_in_first(watched: Timeline, period: Span, missed: Int, count: Int) {
  require 0 <= count <= watched.spans.size
  claim if count > 0 and period.has(missed) and not covers(watched.spans, missed) {
    reach = min(watched.spans[count - 1].end, period.end)
    watched.spans[..count].sum(span => in_both(span, period))
      <= max(reach - period.start, 0) - if missed < reach { 1 } else { 0 }
  }

  if count > 0 { gap_shows_in_first(watched, period, missed, count - 1) }
}
