// Decides which functions could be removed together.
import ./call_graph { CallGraph }

// A silent function can go unless a chain of calls leads to it from one that isn't silent. Those
// that can go are grouped by the calls between them, so any group can be removed without the
// others.
pub fn removable_groups(calls: CallGraph, silent: Set<Text>) -> List<List<Text>> {
  claim every group in result {
    every function in group { silent.has(function) and calls.functions.has(function) }
  }

  // Removing a group never leaves a listed call to a function that's gone.
  claim every group in result {
    every callee in group {
      every caller: Text {
        if calls.has_call(caller, callee) { group.has(caller) }
      }
    }
  }

  claim every function: Text {
    removable(calls, silent).has(function) == any group in result { group.has(function) }
  }

  calls.groups(removable(calls, silent))
}

// The largest set of functions that can go.
pub fn removable(calls: CallGraph, silent: Set<Text>) -> Set<Text> {
  claim can_go(calls, silent, result)
  claim every chosen: Set<Text> {
    if can_go(calls, silent, chosen) {
      every function in chosen { result.has(function) }
    }
  }

  needed = calls.functions.difference(silent).keys()
  kept = calls.reach(needed)
  prove every chosen: Set<Text> {
    if can_go(calls, silent, chosen) {
      every function in kept { not chosen.has(function) }
    }
  } by {
    call_graph.search_stays_out(calls, needed, kept.keys(), chosen, kept.keys().size)
  }

  going = calls.functions.difference(kept)
  prove every function: Text {
    going.has(function) == (calls.functions.has(function) and not kept.has(function))
  }

  prove every caller: Text {
    every callee: Text {
      if calls.has_call(caller, callee) and kept.has(caller) { kept.has(callee) }
    }
  }

  prove calls.has_all_callers(going)
  going
}

spec fn can_go(calls: CallGraph, silent: Set<Text>, chosen: Set<Text>) -> Bool {
  calls.has_all_callers(chosen)
    and every function in chosen { silent.has(function) and calls.functions.has(function) }
}

pub proof fn more_silent_removes_more(
  calls: CallGraph,
  fewer: Set<Text>,
  more: Set<Text>,
  function: Str,
) {
  require every name in fewer { more.has(name) }
  claim if removable(calls, fewer).has(function) { removable(calls, more).has(function) }

  prove can_go(calls, more, removable(calls, fewer))
}
