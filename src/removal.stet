// Decides which functions could be removed together.
import ./call_graph { CallGraph }

// The largest set of functions that can go. A silent function can, unless a chain of calls leads to
// it from one that isn't silent.
pub fn removable(calls: CallGraph, silent: Set<Text>) -> Set<Text> {
  claim is_all_that_can_go(calls, silent, result)

  sparing(calls, calls.functions, calls.functions.difference(silent).keys())
}

// What's left of the candidates once these functions stay, along with all that they lead to.
pub fn sparing(calls: CallGraph, candidates: Set<Text>, staying: [Text]) -> Set<Text> {
  claim every function in result { candidates.has(function) and not staying.has(function) }
  claim if calls.has_all_callers(candidates) { calls.has_all_callers(result) }

  // Nothing else is spared.
  claim every chosen: Set<Text> {
    if calls.has_all_callers(chosen) and (every function in staying { not chosen.has(function) }) {
      every function in chosen { result.has(function) == candidates.has(function) }
    }
  }

  kept = calls.reach(staying)
  prove every chosen: Set<Text> {
    if calls.has_all_callers(chosen) and (every function in staying { not chosen.has(function) }) {
      every function in kept { not chosen.has(function) }
    }
  } by {
    call_graph.search_stays_out(calls, staying, kept.keys(), chosen, kept.keys().size)
  }

  going = candidates.difference(kept)
  prove every function: Text {
    going.has(function) == (candidates.has(function) and not kept.has(function))
  }

  prove every caller: Text {
    every callee: Text {
      if calls.has_call(caller, callee) and kept.has(caller) { kept.has(callee) }
    }
  }

  going
}

pub spec fn can_go(calls: CallGraph, silent: Set<Text>, chosen: Set<Text>) -> Bool {
  calls.has_all_callers(chosen)
    and every function in chosen { silent.has(function) and calls.functions.has(function) }
}

pub spec fn is_all_that_can_go(calls: CallGraph, silent: Set<Text>, going: Set<Text>) -> Bool {
  can_go(calls, silent, going) and every chosen: Set<Text> {
    if can_go(calls, silent, chosen) {
      every function in chosen { going.has(function) }
    }
  }
}
