// These tests break each rule in `State.rules` on purpose. The routes never do, so nothing else
// would notice if a rule were weakened or removed.

// Returns whether the rules let `user_id` make this edit, starting from a State in which Ann has a
// row in each table.
fn is_allowed(user_id: Str, make_edit: fn(edit State)) -> Bool {
  var before = State {}
  put_release(edit before, "v1", 1)
  put_past(edit before, "v0")
  put_receipt(edit before, "1")
  put_hits(edit before, "f", 2)
  before.doubts.put(("ann", "g"), Private("ann", Doubt {}))
  before.lost_doubts.put("ann", Private("ann", Doubt {}))
  var after = copy before, tx = saved_state.fake_tx(user_id, Moment.epoch())
  make_edit(edit after)
  saved_state.run_rules(before, after, edit tx)
  tx.broken_rule is none
}

fn put_release(edit state: State, name: Str, marker_count: Size) {
  markers = List<FunctionName>.filled(marker_count, "f")
  state.releases.put(("ann", name), Private("ann", Release { markers }))
}

fn put_past(edit state: State, release: Str) {
  state.pasts.put(("ann", release), Private("ann", Past {}))
}

fn put_receipt(edit state: State, id: Str) {
  state.receipts.put(("ann", "web", id), Private("ann", Receipt { digest: [0; 32] }))
}

fn put_hits(edit state: State, marker: Str, count: Int) {
  state.hits.put(("ann", marker), Private("ann", Hits { count, latest: Moment.epoch() }))
}

fn put_uptime(edit state: State, release: Str, period_count: Size) {
  periods = List.filled(period_count, Span { start: 0, end: 1 })
  state.uptime.put(("ann", release, time.date(Moment.epoch())), Private("ann", Uptime { periods }))
}

fn put_role(edit state: State, role: Str) {
  state.roles.put(("ann", role), Private("ann", SeenRole {}))
}

fn put_role_uptime(edit state: State, role: Str, period_count: Size) {
  periods = List.filled(period_count, Span { start: 0, end: 1 })
  key: RoleDay = ("ann", role, "v1", time.date(Moment.epoch()))
  state.role_uptime.put(key, Private("ann", Uptime { periods }))
}

// Whether Ann may make this edit along with a new batch's receipt.
fn is_allowed_with_batch(make_edit: fn(edit State)) -> Bool {
  is_allowed("ann", state => {
    put_receipt(edit state, "2")
    make_edit(edit state)
  })
}

fn is_allowed_with_bos_batch(make_edit: fn(edit State)) -> Bool {
  is_allowed("bo", state => {
    state.receipts.put(("bo", "web", "1"), Private("bo", Receipt { digest: [0; 32] }))
    make_edit(edit state)
  })
}

test "an account changes only its own rows" {
  expect is_allowed("ann", state => put_release(edit state, "v2", 1))
  expect not is_allowed("bo", state => put_release(edit state, "v2", 1))
  expect not is_allowed("bo", state => state.releases.remove(("ann", "v1")))
  expect not is_allowed("bo", state => put_past(edit state, "v2"))
  expect not is_allowed("bo", state => put_receipt(edit state, "2"))
  expect not is_allowed("bo", state => state.policies.put("ann", Private("ann", Policy {})))

  report = Private("ann", LastReport { release: "v1", until: Moment.epoch() })
  expect not is_allowed("bo", state => state.servers.put(("ann", "web"), report))

  no_calls = Private("ann", CallList { entries: [], uploaded_at: Moment.epoch() })
  expect not is_allowed("bo", state => state.call_lists.put("ann", no_calls))

  expect not is_allowed("bo", state => state.doubts.put(("ann", "h"), Private("ann", Doubt {})))
  expect not is_allowed("bo", state => state.lost_doubts.put("cy", Private("cy", Doubt {})))

  for_ann = Private("ann", Release { markers: [] })
  expect not is_allowed("bo", state => state.releases.put(("bo", "v1"), for_ann))
}

test "a batch of one account's can't add hits or time to another's" {
  expect is_allowed_with_bos_batch(_ => {})
  expect not is_allowed_with_bos_batch(state => put_hits(edit state, "g", 1))
  expect not is_allowed_with_bos_batch(state => put_uptime(edit state, "v1", 1))
  expect not is_allowed_with_bos_batch(state => put_role(edit state, "cron"))
  expect not is_allowed_with_bos_batch(state => put_role_uptime(edit state, "cron", 1))
}

test "a release's markers are never edited" {
  expect not is_allowed("ann", state => put_release(edit state, "v1", 2))
}

test "a deleted release's past is noted for ever" {
  expect not is_allowed("ann", state => state.pasts.remove(("ann", "v0")))

  (has_reported, is_noted) = (each(false, true), each(false, true))
  expect is_noted == is_allowed_with_batch(state => {
    if has_reported { put_uptime(edit state, "v1", 1) }
    state.releases.remove(("ann", "v1"))
    if is_noted { put_past(edit state, "v1") }
  })
}

test "an account's releases are within its quota" {
  expect is_allowed("ann", state => for i in 1..10_000 { put_release(edit state, "{i}", 0) })
  expect not is_allowed("ann", state => for i in 0..10_000 { put_release(edit state, "{i}", 0) })
  expect is_allowed("ann", state => put_release(edit state, "v2", 1_999_999))
  expect not is_allowed("ann", state => put_release(edit state, "v2", 2_000_000))
}

test "deleted releases count toward no quota" {
  expect is_allowed("ann", state => for i in 0..=10_000 { put_past(edit state, "{i}") })
}

test "a receipt is kept for ever" {
  expect not is_allowed("ann", state => state.receipts.remove(("ann", "web", "1")))

  rewritten = Private("ann", Receipt { digest: [1; 32] })
  expect not is_allowed("ann", state => state.receipts.put(("ann", "web", "1"), rewritten))
}

test "evidence only comes with a new batch" {
  expect is_allowed_with_batch(state => put_hits(edit state, "f", 3))
  expect not is_allowed("ann", state => put_hits(edit state, "f", 3))
  expect not is_allowed("ann", state => put_uptime(edit state, "v1", 1))
  expect not is_allowed("ann", state => put_role(edit state, "cron"))
  expect not is_allowed("ann", state => put_role_uptime(edit state, "cron", 1))
}

test "a hit is never forgotten" {
  expect not is_allowed_with_batch(state => put_hits(edit state, "f", 1))
  expect not is_allowed_with_batch(state => state.hits.remove(("ann", "f")))
}

test "a doubt is kept for ever" {
  expect is_allowed("ann", state => state.doubts.put(("ann", "h"), Private("ann", Doubt {})))
  expect not is_allowed("ann", state => state.doubts.remove(("ann", "g")))
  expect not is_allowed("ann", state => state.lost_doubts.remove("ann"))
}

test "an account has hits on at most 100,000 markers" {
  expect is_allowed_with_batch(state => for i in 1..100_000 { put_hits(edit state, "{i}", 1) })
  expect not is_allowed_with_batch(state => for i in 0..100_000 { put_hits(edit state, "{i}", 1) })
}

test "an account's periods are within its quota" {
  expect is_allowed_with_batch(state => for i in 0..25 { put_uptime(edit state, "{i}", 20_000) })
  expect not is_allowed_with_batch(
    state => for i in 0..26 { put_uptime(edit state, "{i}", 20_000) }
  )
  expect not is_allowed_with_batch(state => put_uptime(edit state, "v1", 20_001))
}

test "the periods of an account's roles are within their quota" {
  expect is_allowed_with_batch(
    state => for i in 0..25 { put_role_uptime(edit state, "{i}", 20_000) }
  )
  expect not is_allowed_with_batch(
    state => for i in 0..26 { put_role_uptime(edit state, "{i}", 20_000) }
  )
  expect not is_allowed_with_batch(state => put_role_uptime(edit state, "cron", 20_001))
}

fn put_servers(edit state: State, count: Int) {
  report = Private("ann", LastReport { release: "v1", until: Moment.epoch() })
  for i in 0..count { state.servers.put(("ann", i.zero_pad(7)), report) }
}

test "an account has at most 1,000,000 servers" {
  set_time_limit(120s)
  expect is_allowed_with_batch(state => put_servers(edit state, 1_000_000))
  expect not is_allowed_with_batch(state => put_servers(edit state, 1_000_001))
}
