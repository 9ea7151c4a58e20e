// With so few moments, generated spans often overlap, touch and repeat.
type Tick = Int where 0 <= it <= 20
data Ticks { start: Tick, end: Tick } where start < end

fn Ticks.span(self) -> Span { Span { start: @start, end: @end } }

test "a timeline counts each covered moment once" (given: List<Ticks>, period: Ticks) {
  var covered = Set<Int>()
  for ticks in given {
    for tick in ticks.start..ticks.end { covered.add(tick) }
  }

  timeline = union_of(given.map(ticks => ticks.span()))
  expect timeline.length() == covered.size
  expect timeline.length_within(period.span())
    == covered.count(tick => period.start <= tick < period.end)
}

test "spans that touch become one, and a gap of one moment is kept" {
  timeline =
    union_of([Span { start: 5, end: 9 }, Span { start: 10, end: 11 }, Span { start: 0, end: 5 }])
  expect timeline.spans == [Span { start: 0, end: 9 }, Span { start: 10, end: 11 }]
}

// The timeline of the ticks that pass the test.
fn ticks_where(passes: fn(Int) -> Bool) -> Timeline {
  var spans = List<Span>()
  for tick in 0..20 {
    if passes(tick) { spans.push(Span { start: tick, end: tick + 1 }) }
  }

  union_of(spans)
}

test "timelines are intersected and subtracted moment by moment" (a: [Bool; 20], b: [Bool; 20]) {
  (one, other) = (ticks_where(tick => a[tick]), ticks_where(tick => b[tick]))
  expect one.shared_with(other) == ticks_where(tick => a[tick] and b[tick])
  expect one.without(other) == ticks_where(tick => a[tick] and not b[tick])
}

test "all time can be subtracted, and subtracted from" {
  (always, nothing) = (union_of([all_time]), union_of([]))
  expect always.without(always) == nothing and always.without(nothing) == always
}
