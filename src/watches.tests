fn span(start: timeline.Instant, end: timeline.Instant) -> Span { Span { start, end } }

test "a marker is watched only while a release that contains it reports" {
  var watches = Watches.new()
  watches.add_release(["old", "both"], [span(0, 10), span(30, 40)])
  watches.add_release(["both", "new"], [span(5, 20)])
  watches.add_release(["never_run"], [])

  expect watches.timeline_of("old").spans == [span(0, 10), span(30, 40)]
  expect watches.timeline_of("both").spans == [span(0, 20), span(30, 40)]
  expect watches.timeline_of("new").spans == [span(5, 20)]
  expect watches.timeline_of("never_run").spans.is_empty()
  expect watches.timeline_of("unmarked").spans.is_empty()
}
