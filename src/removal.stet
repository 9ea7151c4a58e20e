// Decides which functions could be removed together.
import ./call_graph { CallGraph }

// A silent function can go unless a chain of calls leads to it from one that isn't silent. Those
// that can go are grouped by the calls between them, so any group can be removed without the
// others.
pub fn removable_groups(calls: CallGraph, silent: Set<Text>) -> List<List<Text>> {
  claim every group in result {
    every function in group { silent.has(function) and calls.functions.has(function) }
  }

  // Removing a group never leaves a listed call to a function that's gone.
  claim every group in result {
    every callee in group {
      every caller: Text {
        if calls.has_call(caller, callee) { group.has(caller) }
      }
    }
  }

  kept = calls.reach(calls.functions.difference(silent).keys())
  calls.groups(calls.functions.difference(kept))
}
