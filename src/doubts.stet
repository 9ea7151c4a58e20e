// Remembers the functions that refused batches said had run, so that they're never proposed.
import server/private_rows { Private }
import ./access { Viewer }
import ./facts { is_doubted }
import ./names { FunctionName }
import ./quotas
import ./state { Doubt, State }

pub fn remember(edit state: State, viewer: Viewer, ran: [FunctionName]) {
  // Each function that ran has a counted hit or is doubted, however many names there are.
  claim every function in ran {
    state.hits.row((viewer.account(), function)) is not none or is_doubted(state, viewer, function)
  }

  // No other is doubted, unless the account has run out of room. The number is README.md's, so that
  // a slip in the quota can't change this claim too.
  claim every function: Text {
    if is_doubted(state, viewer, function) and not is_doubted(old state, viewer, function) {
      (any named in ran { named == function })
        or state.doubts.count_in(:under(viewer.account())) >= 100_000
    }
  }

  // No hit, period or receipt changes.
  claim identical(state, State {
    ..old state,
    doubts: state.doubts,
    lost_doubts: state.lost_doubts,
  })

  if state.lost_doubts.has(viewer.account()) { return }

  var remembered = state.doubts.count_under(viewer.account())
  for function in ran {
    invariant remembered == state.doubts.count_in(:under(viewer.account()))

    // A counted hit is never forgotten, so a function that has one needs no room here.
    key = viewer.key(function)
    if state.hits.has(key) or state.doubts.has(key) { continue }

    if remembered >= quotas.doubtful_names {
      state.lost_doubts.insert(viewer.account(), Private(viewer.account(), Doubt {}))
      return
    }

    state.doubts.insert(key, Private(viewer.account(), Doubt {}))
    remembered += 1
  }
}
