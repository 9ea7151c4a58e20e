// These tests break each rule in `State.rules` on purpose. The routes never do, so nothing else
// would notice if a rule were weakened or removed.

// Returns whether the rules let `user_id` make this edit, starting from a State in which Ann has a
// row in each table.
fn is_allowed(user_id: Str, make_edit: fn(edit State)) -> Bool {
  var before = State {}
  put_release(edit before, "v1", 1)
  var after = copy before, tx = saved_state.fake_tx(user_id, Moment.epoch())
  make_edit(edit after)
  saved_state.run_rules(before, after, edit tx)
  tx.broken_rule is none
}

fn put_release(edit state: State, name: Str, marker_count: Size) {
  markers = List<FunctionName>.filled(marker_count, "f")
  state.releases.put(("ann", name), Private("ann", Release { markers }))
}

test "an account changes only its own rows" {
  expect is_allowed("ann", state => put_release(edit state, "v2", 1))
  expect not is_allowed("bo", state => put_release(edit state, "v2", 1))
  expect not is_allowed("bo", state => state.releases.remove(("ann", "v1")))

  for_ann = Private("ann", Release { markers: [] })
  expect not is_allowed("bo", state => state.releases.put(("bo", "v1"), for_ann))
}

test "a release's markers are never edited" {
  expect not is_allowed("ann", state => put_release(edit state, "v1", 2))
}

test "an account's releases are within its quota" {
  expect is_allowed("ann", state => for i in 1..10_000 { put_release(edit state, "{i}", 0) })
  expect not is_allowed("ann", state => for i in 0..10_000 { put_release(edit state, "{i}", 0) })
  expect is_allowed("ann", state => put_release(edit state, "v2", 1_999_999))
  expect not is_allowed("ann", state => put_release(edit state, "v2", 2_000_000))
}
