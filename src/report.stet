// The route that says what could be removed, and what's in the way of the rest.
import error
import json { Json }
import server/http { Request, SignedIn }
import server/verbs { Verbs }
import ./access { Viewer }
import ./call_graph { CallGraph }
import ./calls
import ./evidence { Findings }
import ./facts
import ./names { Prefix }
import ./observation { Status }
import ./rare_callers
import ./releases
import ./removal
import ./roles { Progress }
import ./state { CallList, database, State }
import ./timeline

pub fn add_routes(edit router: http.Router<Text>) {
  router.with(evidence.route_options, group => group.read("GET /report", show))
}

data Report is Json {
  prefix: Text?,  // None in the full report.
  calls_uploaded_at: Moment,
  removable: List<Group>,
  held: List<Held>,
  rare_callers: List<Lead>,
  doubtful: List<Text>,
  waiting: List<Text>,  // Functions that would be silent if the policy named no roles.
  roles: List<Progress>,
  unlisted: List<Text>,  // Silent functions that the call list doesn't name.
  unknown_markers: List<Text>,
  unregistered_releases: List<Text>,
  unnamed_roles: List<Text>,
}

// `watched_seconds` is that of the function that was watched least.
data Group { functions: List<Text>, watched_seconds: Int }

// A silent function that can't go, and its callers that stay.
data Held { function: Text, callers: List<FunctionView> }

data Lead { callers: List<FunctionView>, keep_alive: List<FunctionView> }

data FunctionView { function: Text, status: Status, hits: Int, last_hit: Moment? }

// The part to report on is the functions whose names begin with the prefix.
data Part is http.Query { prefix: Prefix = "" }

fn show(caller: SignedIn<Text>, request: Request, part: Part) -> Report {
  claim if succeeds {
    any report_for returned made { identical(made, result) }
  }

  now = Clock.now()
  database.read(request, state => report_for(state, access.viewer_for(caller), now, part.prefix))
}

fn report_for(state: State, viewer: Viewer, now: Moment, prefix: Str) -> Report {
  // The saved rows bear out every proposal, and the time that's shown with it.
  claim if succeeds {
    every group in result.removable {
      every function in group.functions {
        facts.is_silent(state, viewer, function)
          and group.watched_seconds * 1_000_000 <= facts.total_watched(state, viewer, function)
      }
    }
  }

  // The saved call list has no caller of a group that's outside it.
  claim if succeeds {
    every group in result.removable {
      every callee in group.functions {
        every caller: Text {
          if facts.is_listed_call(state, viewer, caller, callee) { group.functions.has(caller) }
        }
      }
    }
  }

  claim if succeeds {
    every group in result.removable {
      every function in group.functions { function.starts_with(prefix) }
    }
  }

  list = calls.list_of(state, viewer)
    else fail error.conflict("upload a call list first", code: "no_call_list")
  var gathered = evidence.gather(state, viewer, now)
  found = gathered.findings()
  prove every marker, finding in found {
    finding.observed.length == facts.total_watched(state, viewer, marker)
      and if finding.status is :silent { facts.is_silent(state, viewer, marker) }
  } by {
    evidence.finding_is_true(gathered, marker, finding, state, viewer)
  }

  named = gathered.policy.roles
  report_on(
    list,
    found,
    prefix,
    roles.progress(state, viewer, named, found, prefix),
    gathered.unknown_markers(),
    releases.unregistered(state, viewer),
    roles.unnamed(state, viewer, named),
  )
}

fn report_on(
  list: CallList,
  found: Findings,
  prefix: Str,
  take progress: List<Progress>,
  take unknown_markers: List<Text>,
  take unregistered_releases: List<Text>,
  take unnamed_roles: List<Text>,
) -> Report {
  claim every group in result.removable {
    every function in group.functions { found.get(function)?.status == some(Status.silent) }
  }

  claim every group in result.removable {
    is_at_most_watched(group.watched_seconds, group.functions, found)
  }

  // No entry of the uploaded list is left calling a function whose group has been removed.
  claim every group in result.removable {
    every entry in list.entries {
      every callee in entry.calls {
        if group.functions.has(callee) { group.functions.has(entry.name) }
      }
    }
  }

  claim every group in result.removable {
    every function in group.functions { function.starts_with(prefix) }
  }

  claim every function: Text {
    result.proposes(function)
      == removal.removable(CallGraph(list.entries), with_status(found, :silent, prefix))
        .has(function)
  }

  claim every function, finding in found {
    if finding.status is :silent and function.starts_with(prefix) {
      result.lists_with(function) == 1
    }
  }

  calls_among = CallGraph(list.entries)
  silent = with_status(found, :silent, prefix)
  groups = removal.removable_groups(calls_among, silent)
  going = Set.of(groups.flat_map(group => group))
  staying = silent.difference(going).keys()
  prove every function: Text {
    going.has(function) == any group in groups { group.has(function) }
  }

  prove every function: Text {
    staying.has(function) == (silent.has(function) and not going.has(function))
  }

  // Rare callers are found as for the full report, where all that it proposes keeps nothing alive.
  leads = rare_callers.find(
    calls_among,
    with_status(found, :rare),
    call_graph.entry_points(list.entries),
    if prefix.is_empty() {
      going
    } else {
      removal.removable(calls_among, with_status(found, :silent))
    },
  )

  made = Report {
    prefix: if prefix.is_empty() { none } else { prefix },
    calls_uploaded_at: list.uploaded_at,
    removable: groups.map(functions => Group {
      functions,
      watched_seconds: least_watched(functions, found),
    }),
    held: staying.filter(function => calls_among.functions.has(function)).map(function => {
      callers = calls_among.callers_of(function).filter(name => not going.has(name))
      Held { function, callers: callers.sorted().map(name => describe(name, found)) }
    }),
    rare_callers: leads.filter(lead => lead.names_any_with(prefix)).map(lead => Lead {
      callers: lead.callers.map(name => describe(name, found)),
      keep_alive: lead.kept_alive.map(name => describe(name, found)),
    }),
    doubtful: with_status(found, :doubtful, prefix).keys(),
    waiting: found
      .filter_map((function, finding) => finding.waiting.map(_ => function))
      .filter(function => function.starts_with(prefix)),
    roles: progress,
    unlisted: staying.filter(function => not calls_among.functions.has(function)),
    unknown_markers,
    unregistered_releases,
    unnamed_roles,
  }

  prove every function: Text {
    made.unlisted.has(function)
      == (staying.has(function) and not calls_among.functions.has(function))
  }

  prove every function: Text {
    made.holds(function) == (staying.has(function) and calls_among.functions.has(function))
  }

  made
}

spec fn Report.proposes(self, function: Str) -> Bool {
  any group in @removable { group.functions.has(function) }
}

spec fn Report.holds(self, function: Str) -> Bool {
  any held in @held { held.function == function }
}

// How many of `removable`, `held` and `unlisted` have the function.
spec fn Report.lists_with(self, function: Str) -> Int {
  Int(@proposes(function)) + Int(@holds(function)) + Int(@unlisted.has(function))
}

pub proof fn a_part_adds_no_proposal(list: CallList, found: Findings, prefix: Str, function: Str) {
  claim if report_on(list, found, prefix, [], [], [], []) returns part {
    if report_on(list, found, "", [], [], [], []) returns full {
      if part.proposes(function) { full.proposes(function) }
    }
  }

  removal.more_silent_removes_more(
    CallGraph(list.entries),
    with_status(found, :silent, prefix),
    with_status(found, :silent),
    function,
  )
}

fn with_status(found: Findings, status: Status, prefix: Str = "") -> Set<Text> {
  claim every function: Text {
    result.has(function)
      == (found.get(function)?.status == some(status) and function.starts_with(prefix))
  }

  var chosen = Set<Text>()
  for function, finding in found {
    if finding.status == status and function.starts_with(prefix) { chosen.add(function) }
  }

  chosen
}

spec fn is_at_most_watched(seconds: Int, functions: [Text], found: Findings) -> Bool {
  every function in functions {
    found.get(function) is some(finding) and seconds * 1_000_000 <= max(finding.observed.length, 0)
  }
}

fn least_watched(functions: [Text], found: Findings) -> Int {
  claim is_at_most_watched(result, functions, found)

  lengths = functions.map(
    function => found.get(function)?.observed.length else panic("a silent function has a marker")
  )
  timeline.whole_seconds(lengths.min() else panic("a group has a function"))
}

fn describe(function: Str, found: Findings) -> FunctionView {
  finding = found.get(function)
    else return FunctionView { function, status: :unmarked, hits: 0, last_hit: none }
  FunctionView { function, status: finding.status, hits: finding.hits, last_hit: finding.last_hit }
}
