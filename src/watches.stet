// When each marker was under observation: while a release that contains it was reporting.
import ./names { FunctionName }
import ./timeline { covers, Span, Timeline }

// Releases are numbered in the order that they were added.
pub type Watches {
  reporting: List<Timeline> = [],
  releases_of: Map<FunctionName, List<Int>> = Map(),
}
  claim every _, releases in @releases_of {
    every release in releases { 0 <= release < @reporting.size }
  }

pub spec fn Watches.is_watched(self, marker: Str, moment: Int) -> Bool {
  @releases_of.get(marker) is some(releases)
    and any release in releases { covers(@reporting[release].spans, moment) }
}

// Whether any of the releases with these numbers was reporting.
pub spec fn Watches.any_reported(self, releases: [Int], moment: Int) -> Bool {
  any release in releases {
    @reporting.get(release) is some(reported) and covers(reported.spans, moment)
  }
}

pub fn Watches.new() -> Watches {
  claim every marker: Text {
    every moment: Int { not result.is_watched(marker, moment) }
  }

  Watches {}
}

// Adds a release, given its markers and the periods that its servers reported.
pub fn Watches.add_release(edit self, markers: [FunctionName], take periods: List<Span>) {
  claim every marker: Text {
    every moment: Int {
      @is_watched(marker, moment)
        == ((old self).is_watched(marker, moment)
          or (markers.any(listed => listed == marker) and covers(old periods, moment)))
    }
  }

  release = @reporting.size
  @reporting.push(timeline.union_of(periods))
  for marker in markers { @releases_of.get_or_insert(marker, []).push(release) }
}

pub fn Watches.markers(self) -> List<Text> { @releases_of.map((marker, _) => Text(marker)) }

// The numbers of the releases that contain the marker. Markers with equal lists have equal
// timelines.
pub fn Watches.releases_with(self, marker: Str) -> List<Int> {
  claim every moment: Int { @any_reported(result, moment) == @is_watched(marker, moment) }

  @releases_of.get(marker) else []
}

pub fn Watches.timeline_of(self, marker: Str) -> Timeline {
  claim every moment: Int { covers(result.spans, moment) == @is_watched(marker, moment) }

  var spans = List<Span>()
  releases = @releases_with(marker)
  for at, release in releases {
    invariant every moment: Int {
      covers(spans, moment) == any done in releases[..at] { covers(@reporting[done].spans, moment) }
    }

    spans.extend(@reporting[release].spans)
  }

  timeline.union_of(spans)
}
