// Decides what the report says of each function, from the call list and the findings. It decides
// for the whole codebase, and then narrows that to a part.
import ./call_graph { CallGraph, Entry }
import ./coverage { Waiting }
import ./evidence { Findings }
import ./observation { Status }
import ./rare_callers { Dependents }
import ./removal

pub data Verdict {
  calls: CallGraph,
  silent: Set<Text>,
  going: Set<Text>,  // The silent functions that are proposed for removal.
  leads: List<Dependents>,
  doubtful: List<Text>,
  waiting: Map<Text, Waiting>,
}

// The part is the functions whose names begin with the prefix, so an empty one leaves nothing out.
pub fn on_part(entries: [Entry], findings: Findings, prefix: Str) -> Verdict {
  claim identical(result.calls, CallGraph(entries)) and result.is_settled()
  claim every entry in entries {
    every callee in entry.calls { result.calls.has_call(entry.name, callee) }
  }

  claim every function: Text {
    result.silent.has(function)
      == (findings.get(function)?.status == some(Status.silent) and function.starts_with(prefix))
  }

  var verdict = on_whole(entries, findings)
  verdict.narrow_to(prefix)
  verdict
}

// Whether just the silent functions that can go are going.
pub spec fn Verdict.is_settled(self) -> Bool { removal.is_all_that_can_go(@calls, @silent, @going) }

fn on_whole(entries: [Entry], findings: Findings) -> Verdict {
  claim identical(result.calls, CallGraph(entries)) and result.is_settled()
  claim every function: Text {
    result.silent.has(function) == (findings.get(function)?.status == some(Status.silent))
  }

  calls = CallGraph(entries)
  silent = with_status(findings, :silent)
  going = removal.removable(calls, silent)
  rare = with_status(findings, :rare)
  leads = rare_callers.find(calls, rare, call_graph.entry_points(entries), going)

  var doubtful = List<Text>(), waiting = Map<Text, Waiting>()
  for function, finding in findings {
    if finding.status is :doubtful { doubtful.push(function) }
    if finding.waiting is some(missed) { waiting[function] = missed }
  }

  Verdict { calls, silent, going, leads, doubtful, waiting }
}

fn with_status(findings: Findings, status: Status) -> Set<Text> {
  claim every function: Text {
    result.has(function) == (findings.get(function)?.status == some(status))
  }

  var chosen = Set<Text>()
  for function, finding in findings {
    if finding.status == status { chosen.add(function) }
  }

  chosen
}

fn Verdict.narrow_to(edit self, prefix: Str) {
  claim identical(@calls, old @calls)
  claim if (old self).is_settled() { @is_settled() }
  claim every function: Text {
    @silent.has(function) == ((old @silent).has(function) and function.starts_with(prefix))
  }

  // A pull request for the part can't remove a function outside it, so that one keeps its callees.
  outside = @going.filter(function => not function.starts_with(prefix)).keys()
  @going = removal.sparing(@calls, @going, outside)
  @silent.retain(function => function.starts_with(prefix))
  @doubtful.retain(function => function.starts_with(prefix))
  @waiting.retain((function, _) => function.starts_with(prefix))
  @leads.retain(lead => lead.names_any(function => function.starts_with(prefix)))

  // What still goes can go, and whatever can go within the part wasn't spared.
  prove every function: Text {
    outside.has(function) == ((old @going).has(function) and not function.starts_with(prefix))
  }

  prove every function in @going { (old @going).has(function) and function.starts_with(prefix) }
  prove every function: Text {
    @silent.has(function) == ((old @silent).has(function) and function.starts_with(prefix))
  }

  prove if (old self).is_settled() { removal.can_go(@calls, @silent, @going) }
  prove every chosen: Set<Text> {
    if removal.can_go(@calls, @silent, chosen) {
      removal.can_go(@calls, old @silent, chosen)
        and every function in outside { not chosen.has(function) }
    }
  }
}

pub proof fn a_part_adds_no_proposal(
  entries: [Entry],
  findings: Findings,
  prefix: Str,
  function: Str,
) {
  claim if on_part(entries, findings, prefix) returns part {
    if on_part(entries, findings, "") returns full {
      if part.going.has(function) { full.going.has(function) }
    }
  }
}

// What goes, grouped by the calls between them, so that any group can be removed without the
// others.
pub fn Verdict.groups(self) -> List<List<Text>> {
  claim every function: Text {
    @going.has(function) == any group in result { group.has(function) }
  }

  claim every group in result { @calls.is_group(group, @going) }

  @calls.groups(@going)
}

// The silent functions that a caller keeps.
pub fn Verdict.held(self) -> List<Text> {
  claim every function: Text {
    result.has(function)
      == (@silent.has(function) and @calls.functions.has(function) and not @going.has(function))
  }

  @silent.keys().filter(function => @calls.functions.has(function) and not @going.has(function))
}

// The silent functions that the call list doesn't name.
pub fn Verdict.unlisted(self) -> List<Text> {
  claim every function: Text {
    result.has(function) == (@silent.has(function) and not @calls.functions.has(function))
  }

  @silent.difference(@calls.functions).keys()
}

pub fn Verdict.staying_callers_of(self, function: Str) -> List<Text> {
  @calls.callers_of(function).filter(caller => not @going.has(caller)).sorted()
}
