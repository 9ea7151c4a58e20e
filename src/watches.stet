// When each marker was under observation: while a release that contains it was reporting, and every
// required role was reporting such a release.
import ./coverage { Coverage }
import ./names { FunctionName }
import ./policy { Role }
import ./timeline { covers, Span, Timeline }

// When one release was reported.
pub data Reported { by_anyone: Timeline, by_role: Map<Text, Timeline> }

// Here and below, a `role` of none stands for any server, with a role or without.
pub spec fn Reported.has(self, role: Str?, moment: Int) -> Bool {
  if role is some(name) {
    @by_role.get(name) is some(reported) and covers(reported.spans, moment)
  } else {
    covers(@by_anyone.spans, moment)
  }
}

fn Reported.spans(self, role: Str?) -> [Span] {
  claim every moment: Int { covers(result, moment) == @has(role, moment) }

  name = role else return @by_anyone.spans
  if @by_role.get(name) is some(reported) { reported.spans } else { [] }
}

// Releases are numbered in the order that they were added.
pub type Watches {
  reporting: List<Reported> = [],
  releases_of: Map<FunctionName, List<Int>> = Map(),
}
  claim every _, releases in @releases_of {
    every release in releases { 0 <= release < @reporting.size }
  }

// The numbers of the releases that contain the marker.
pub spec fn Watches.containing(self, marker: Str) -> [Int] { @releases_of.get(marker) else [] }

// Whether the role was reporting any of the releases with these numbers.
pub spec fn Watches.any_reported(self, releases: [Int], role: Str?, moment: Int) -> Bool {
  any release in releases {
    @reporting.get(release) is some(reported) and reported.has(role, moment)
  }
}

pub spec fn Watches.was_reported(self, marker: Str, role: Str?, moment: Int) -> Bool {
  @any_reported(@containing(marker), role, moment)
}

// Whether the moment counts for a marker that's in these releases.
pub spec fn Watches.counts(self, releases: [Int], roles: [Role], moment: Int) -> Bool {
  @any_reported(releases, none, moment) and every role in roles {
    if role.is_required(moment) { @any_reported(releases, role.name, moment) }
  }
}

pub fn Watches.new() -> Watches {
  claim every marker: Text { result.containing(marker).size == 0 }

  Watches {}
}

// Adds a release, given its markers and what its servers reported.
pub fn Watches.add_release(edit self, markers: [FunctionName], take reported: Reported) {
  claim every marker: Text {
    every role: Text? {
      every moment: Int {
        @was_reported(marker, role, moment)
          == ((old self).was_reported(marker, role, moment)
            or (markers.any(listed => listed == marker) and (old reported).has(role, moment)))
      }
    }
  }

  release = @reporting.size
  @reporting.push(reported)
  for marker in markers { @releases_of.get_or_insert(marker, []).push(release) }
}

pub fn Watches.markers(self) -> List<Text> { @releases_of.map((marker, _) => Text(marker)) }

// Markers with equal lists have equal timelines.
pub fn Watches.releases_with(self, marker: Str) -> List<Int> {
  claim result == @containing(marker)

  @releases_of.get(marker) else []
}

// When the role reported a release that contains the marker.
fn Watches.timeline_of(self, marker: Str, role: Str? = none) -> Timeline {
  claim every moment: Int {
    covers(result.spans, moment) == @was_reported(marker, role, moment)
  }

  var spans = List<Span>()
  releases = @releases_with(marker)
  for at, release in releases {
    invariant every moment: Int {
      covers(spans, moment) == @any_reported(releases[..at], role, moment)
    }

    spans.extend(@reporting[release].spans(role))
  }

  timeline.union_of(spans)
}

pub fn Watches.coverage_of(self, marker: Str, roles: [Role]) -> Coverage {
  claim every moment: Int {
    result.counts(moment) == @counts(@containing(marker), roles, moment)
  }

  Coverage {
    reported: @timeline_of(marker),
    absences: roles.map(role => role.required().without(@timeline_of(marker, role.name))),
  }
}
