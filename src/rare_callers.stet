// Finds the code that's needed only because something rare calls it. These are leads for the
// freelancer to take to the client, and never proposals.
import ./call_graph { CallGraph }

// If the callers were retired, nothing that stays would call the functions that they keep alive.
// A rare function in the middle of a chain is in both lists.
pub data Dependents { callers: List<Text>, kept_alive: List<Text> }

pub fn Dependents.names_any(self, is_wanted: fn(Text) -> Bool) -> Bool {
  @callers.any(is_wanted) or @kept_alive.any(is_wanted)
}

// `going` is the functions that are proposed for removal, whose calls keep nothing alive.
pub fn find(
  calls: CallGraph,
  rare: Set<Text>,
  entry_points: Set<Text>,
  going: Set<Text>,
) -> List<Dependents> {
  below_rare = calls.reach(rare.keys())

  // A function is needed if no rare one leads to it, or if it's called from outside and isn't rare
  // itself. Being busy isn't enough, since one run of a rare function may make thousands of calls.
  roots = calls.functions.difference(below_rare).union(entry_points.difference(rare))
  needed = calls.reach(roots.difference(going).keys(), barred: rare)
  rarely_needed = below_rare.difference(needed)

  kept_alive = rarely_needed.difference(entry_points).filter(function => {
    callers =
      calls.callers_of(function).filter(caller => caller != function and not going.has(caller))
    not callers.is_empty() and callers.all(caller => rarely_needed.has(caller))
  })

  keepers = rare.filter(function => {
    calls.callees_of(function).any(callee => callee != function and kept_alive.has(callee))
  })

  calls.groups(keepers.union(kept_alive)).map(group => Dependents {
    callers: group.filter(function => keepers.has(function)),
    kept_alive: group.filter(function => kept_alive.has(function)),
  })
}
