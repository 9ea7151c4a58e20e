// Writes a new batch into an account's rows, and leaves them alone for any other.
import server/private_rows { Private }
import ./access { Viewer }
import ./batch { BadPeriod, Batch, Digested }
import ./facts { has_reported_past, hit_count, was_reporting }
import ./names { FunctionName }
import ./state { Hits, LastReport, Receipt, SeenRole, State }
import ./uptime

pub type Outcome = recorded | resent | name_taken | refused(BadPeriod)

pub fn record(edit state: State, viewer: Viewer, sent: Digested, now: Moment) -> Outcome {
  // A batch is recorded if its name is new and its period is allowed. Any other changes nothing.
  spec name = (viewer.account(), sent.batch.server, sent.batch.id)
  claim (result is :recorded)
    == ((old state).receipts.row(name) is none and sent.batch.refusal(now) is none)
  claim if result is not :recorded { identical(state, old state) }

  // Once a batch has been counted, its sender is always told so, whatever the time is.
  claim if result is :recorded {
    viewer.sees(state.receipts.row(name))?.digest == some(sent.digest)
  }

  claim (result is :resent)
    == (viewer.sees((old state).receipts.row(name)) is some(receipt)
      and (receipt.digest == sent.digest or receipt.digest == sent.batch.digest_with_zero_counts()))

  // All of a new batch's hits are added, and its period counts for its release and role alone.
  claim if result is :recorded {
    every marker: FunctionName {
      hit_count(state, viewer, marker)
        == hit_count(old state, viewer, marker) + (sent.batch.hits.counts.get(marker) else 0)
    }
  }

  claim if result is :recorded { has_added_period(old state, state, viewer, sent.batch) }
  claim if result is :recorded { has_moved_server(old state, state, viewer, sent.batch) }

  batch = sent.batch
  key: (Text, Text, Text) = (viewer.account(), batch.server, batch.id)
  if state.receipts.get(key) is some(stored) {
    return if sent.matches(viewer.open(stored).digest) { :resent } else { :name_taken }
  }

  if batch.refusal(now) is some(reason) { return :refused(reason) }

  state.receipts.insert(key, Private(viewer.account(), Receipt { digest: sent.digest }))
  for marker, count in batch.hits.counts {
    if count > 0 {
      add_hits(edit state, viewer, marker, Hits { count, latest: batch.to })
    }
  }

  uptime.add(edit state, viewer, none, batch)
  if batch.role is some(role) {
    uptime.add(edit state, viewer, role, batch)
    note_role(edit state, viewer, role)
  }

  note_server(edit state, viewer, batch)
  :recorded
}

spec fn has_added_period(before: State, after: State, viewer: Viewer, batch: Batch) -> Bool {
  every role: Text? {
    every release: Text {
      every moment: Int {
        was_reporting(after, viewer, role, release, moment)
          == (was_reporting(before, viewer, role, release, moment)
            or ((role is none or role == batch.role) and batch.reports(release, moment)))
      }
    }
  }
}

// A server has reported until the last moment that it covered, and no further.
spec fn has_moved_server(before: State, after: State, viewer: Viewer, batch: Batch) -> Bool {
  every server: Text {
    every moment: Int {
      has_reported_past(after, viewer, server, moment)
        == (has_reported_past(before, viewer, server, moment)
          or (server == batch.server and batch.from < batch.to and moment < batch.to.micros()))
    }
  }
}

fn add_hits(edit state: State, viewer: Viewer, marker: Str, take hits: Hits) {
  claim hit_count(state, viewer, marker) == hit_count(old state, viewer, marker) + (old hits).count

  if state.hits.get(viewer.key(marker)) is some(stored) {
    earlier = viewer.open(stored)
    hits = Hits { count: earlier.count + hits.count, latest: max(earlier.latest, hits.latest) }
  }

  state.hits.put(viewer.key(marker), Private(viewer.account(), hits))
}

// A role counts toward the account's quota even if its batch has no time.
fn note_role(edit state: State, viewer: Viewer, role: Str) {
  if not state.roles.has(viewer.key(role)) {
    state.roles.insert(viewer.key(role), Private(viewer.account(), SeenRole {}))
  }
}

fn note_server(edit state: State, viewer: Viewer, batch: Batch) {
  claim has_moved_server(old state, state, viewer, batch)

  key = viewer.key(batch.server)
  has_time = batch.from < batch.to

  // Until a server has reported some time, any batch is the best there is to show of it.
  if state.servers.get(key) is some(stored) and viewer.open(stored).until is some(until) {
    // A batch with no time would make the server look up to date, without having watched anything.
    if not has_time { return }

    // Batches come in any order. Of two that end together, the one that came last is shown.
    if batch.to < until { return }
  }

  state.servers.put(key, Private(viewer.account(), LastReport {
    release: batch.release,
    until: if has_time { batch.to } else { none },
    role: batch.role,
  }))
}
