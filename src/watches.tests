fn span(start: timeline.Instant, end: timeline.Instant) -> Span { Span { start, end } }

fn without_roles(take periods: List<Span>) -> Reported {
  Reported { by_anyone: timeline.union_of(periods), by_role: Map() }
}

test "a marker is watched only while a release that contains it reports" {
  var watches = Watches.new()
  watches.add_release(["old", "both"], without_roles([span(0, 10), span(30, 40)]))
  watches.add_release(["both", "new"], without_roles([span(5, 20)]))
  watches.add_release(["never_run"], without_roles([]))

  expect watches.timeline_of("old").spans == [span(0, 10), span(30, 40)]
  expect watches.timeline_of("both").spans == [span(0, 20), span(30, 40)]
  expect watches.timeline_of("new").spans == [span(5, 20)]
  expect watches.timeline_of("never_run").spans.is_empty()
  expect watches.timeline_of("unmarked").spans.is_empty()
}
