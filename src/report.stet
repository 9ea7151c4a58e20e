// The route that says what could be removed, and what's in the way of the rest.
import error
import json { Json }
import server/http { Request, SignedIn }
import server/verbs { Verbs }
import ./access { Viewer }
import ./calls
import ./evidence { Findings }
import ./facts
import ./gathering
import ./names { Prefix }
import ./observation { Status }
import ./releases
import ./roles { Progress }
import ./state { database, State }
import ./timeline
import ./verdict { Verdict }

pub fn add_routes(edit router: http.Router<Text>) {
  router.with(gathering.route_options, group => group.read("GET /report", show))
}

data Report is Json {
  prefix: Text?,  // None in the full report.
  calls_uploaded_at: Moment,
  removable: List<Group>,
  held: List<Held>,
  rare_callers: List<Lead>,
  doubtful: List<Text>,
  waiting: List<Text>,  // Functions that would be silent if the policy named no roles.
  roles: List<Progress>,
  unlisted: List<Text>,  // Silent functions that the call list doesn't name.
  unknown_markers: List<Text>,
  unregistered_releases: List<Text>,
  unnamed_roles: List<Text>,
}

// `watched_seconds` is that of the function that was watched least.
data Group is Json { functions: List<Text>, watched_seconds: Int }

// A silent function that can't go, and its callers that stay.
data Held is Json { function: Text, callers: List<FunctionView> }

data Lead is Json { callers: List<FunctionView>, keep_alive: List<FunctionView> }

data FunctionView { function: Text, status: Status, hits: Int, last_hit: Moment? }

// The part to report on is the functions whose names begin with the prefix.
data Part is http.Query { prefix: Prefix = "" }

fn show(caller: SignedIn<Text>, request: Request, part: Part) -> Report {
  claim if succeeds {
    any report_for returned made { identical(made, result) }
  }

  now = Clock.now()
  database.read(request, state => report_for(state, access.viewer_for(caller), now, part.prefix))
}

fn report_for(state: State, viewer: Viewer, now: Moment, prefix: Str) -> Report {
  // The saved rows bear out every proposal, and the time that's shown with it.
  claim if succeeds {
    every group in result.removable {
      every function in group.functions {
        facts.is_silent(state, viewer, function)
          and group.watched_seconds * 1_000_000 <= facts.total_watched(state, viewer, function)
      }
    }
  }

  // The saved call list has no caller of a group that's outside it.
  claim if succeeds {
    every group in result.removable {
      every callee in group.functions {
        every caller: Text {
          if facts.is_listed_call(state, viewer, caller, callee) { group.functions.has(caller) }
        }
      }
    }
  }

  claim if succeeds {
    every group in result.removable {
      every function in group.functions { function.starts_with(prefix) }
    }
  }

  // The reply proposes just what was decided, and has each of the part's silent functions once.
  claim if succeeds {
    any verdict.on_part returned decided {
      every function: Text {
        result.proposes(function) == decided.going.has(function)
          and result.lists_with(function) == Int(decided.silent.has(function))
      }
    }
  }

  list = calls.list_of(state, viewer)
    else fail error.conflict("upload a call list first", code: "no_call_list")
  var evidence = gathering.gather(state, viewer, now)
  findings = evidence.findings()
  prove every marker, finding in findings {
    finding.observed.length == facts.total_watched(state, viewer, marker)
      and if finding.status is :silent { facts.is_silent(state, viewer, marker) }
  } by {
    gathering.finding_is_true(evidence, marker, finding, state, viewer)
  }

  decided = verdict.on_part(list.entries, findings, prefix)
  named = evidence.policy.roles
  Report {
    prefix: if prefix.is_empty() { none } else { prefix },
    calls_uploaded_at: list.uploaded_at,
    removable: view_groups(decided, findings),
    held: view_held(decided, findings),
    rare_callers: view_leads(decided, findings),
    waiting: decided.waiting.keys(),
    roles: roles.progress(state, viewer, named, decided.waiting.values()),
    unlisted: decided.unlisted(),
    doubtful: decided.doubtful,
    unknown_markers: evidence.unknown_markers(),
    unregistered_releases: releases.unregistered(state, viewer),
    unnamed_roles: roles.unnamed(state, viewer, named),
  }
}

spec fn Report.proposes(self, function: Str) -> Bool {
  any group in @removable { group.functions.has(function) }
}

spec fn Report.holds(self, function: Str) -> Bool {
  any held in @held { held.function == function }
}

// How many of `removable`, `held` and `unlisted` have the function.
spec fn Report.lists_with(self, function: Str) -> Int {
  Int(@proposes(function)) + Int(@holds(function)) + Int(@unlisted.has(function))
}

fn view_groups(decided: Verdict, findings: Findings) -> List<Group> {
  claim every function: Text {
    decided.going.has(function) == any group in result { group.functions.has(function) }
  }

  claim every group in result { decided.calls.is_group(group.functions, decided.going) }
  claim every group in result {
    is_at_most_watched(group.watched_seconds, group.functions, findings)
  }

  decided.groups()
    .map(functions => Group { functions, watched_seconds: least_watched(functions, findings) })
}

spec fn is_at_most_watched(seconds: Int, functions: [Text], findings: Findings) -> Bool {
  every function in functions {
    findings.get(function) is some(finding)
      and seconds * 1_000_000 <= max(finding.observed.length, 0)
  }
}

fn least_watched(functions: [Text], findings: Findings) -> Int {
  claim is_at_most_watched(result, functions, findings)

  lengths = functions.map(
    function => findings.get(function)?.observed.length else panic("a silent function has a marker")
  )
  timeline.whole_seconds(lengths.min() else panic("a group has a function"))
}

fn view_held(decided: Verdict, findings: Findings) -> List<Held> {
  claim every function: Text {
    decided.held().has(function) == any held in result { held.function == function }
  }

  decided.held().map(function => Held {
    function,
    callers: decided.staying_callers_of(function).map(name => view_function(name, findings)),
  })
}

fn view_leads(decided: Verdict, findings: Findings) -> List<Lead> {
  decided.leads.map(lead => Lead {
    callers: lead.callers.map(name => view_function(name, findings)),
    keep_alive: lead.kept_alive.map(name => view_function(name, findings)),
  })
}

fn view_function(function: Str, findings: Findings) -> FunctionView {
  finding = findings.get(function)
    else return FunctionView { function, status: :unmarked, hits: 0, last_hit: none }
  FunctionView { function, status: finding.status, hits: finding.hits, last_hit: finding.last_hit }
}
