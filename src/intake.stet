// The route to which servers send their batches.
import error
import json { Json }
import time
import server/http { Body, Later, Request, Response, SignedIn }
import server/private_rows { Private }
import server/rules
import server/saved_state
import server/verbs { Verbs }
import ./access { Viewer }
import ./batch { BadPeriod, Batch }
import ./doubts
import ./facts {
  has_reported_past, hit_count, reported_on, role_reported_on, role_was_reporting, was_reporting,
}
import ./names { FunctionName }
import ./state { database, Hits, LastReport, Receipt, RoleDay, SeenRole, State, Uptime }
import ./timeline { covers, Span }

pub fn add_routes(edit router: http.Router<Text>) {
  // This is the only route that a server's key works on. A server may not wait for the reply, so a
  // batch is saved even if its sender has gone.
  options = http.Options { max_body: 8 << 20, cpu: 2s, caller_kinds: ["_", "key"], slow: :finish }
  router.with(options, group => group.write("POST /batches", receive))
}

data Received is Json { resent: Bool }

fn receive(caller: SignedIn<Text>, request: Request, body: Body, sent: Later<Batch>) -> Response {
  // A batch is passed on as it was read, and one that can't be read has its names remembered.
  claim before accept_or_remember(_, _, passed) {
    any Later<Batch>.read returned read_batch { identical(read_batch, passed) }
  }

  claim after Later<Batch>.read failed error.Error { status: 400, .. } { remember called }

  well_formed = sent.read() catch malformed {
    if malformed.status < 500 { remember(caller, batch.ran_in_malformed(body.bytes)) }
    fail malformed
  }

  accept_or_remember(caller, request, well_formed)
}

fn accept_or_remember(caller: SignedIn<Text>, request: Request, batch: Batch) -> Response {
  // What's recorded is the batch as it was sent, and only `record` judges its period.
  claim before record(_, _, recorded, _, _) { identical(recorded, batch) }
  claim before refuse(_) { record returned :refused(_) }

  // A refusal is followed by a change, and what's remembered is the batch's own hits.
  claim before doubts.remember(_, _, ran) {
    every function: FunctionName {
      ran.has(function) == ((batch.hits.counts.get(function) else 0) > 0)
    }
  }

  claim after accept failed error.Error { status: 400 | 409, .. } {
    saved_state.Database.change called
  }

  accept(caller, request, batch) catch refusal {
    if refusal.status < 500 { remember(caller, batch.ran()) }
    fail refusal
  }
}

// A refused change saves nothing, so this takes one of its own. If that fails too, as it does for a
// key that was just revoked, the sender gets its error instead.
fn remember(caller: SignedIn<Text>, ran: [FunctionName]) {
  database.change(caller, (state, tx) => doubts.remember(edit state, access.writer_for(tx), ran))
}

fn accept(caller: SignedIn<Text>, request: Request, batch: Batch) -> Response {
  digest = batch.digest()

  // Its receipt says whether a batch is a resend, so an idempotency-key header mustn't.
  database.write(request, rules.caller(caller).ignore_idempotency_key(), (state, tx) => {
    match record(edit state, access.writer_for(tx), batch, digest, tx.now) {
      :recorded => http.json_of(201, Received { resent: false })
      :resent => http.json_of(200, Received { resent: true })
      :name_taken => fail error.conflict(
        "this server has sent another batch with this id",
        code: "batch_differs",
      )
      :refused(reason) => fail refuse(reason)
    }
  })
}

fn refuse(reason: BadPeriod) -> error.Error {
  match reason {
    :ends_before_start => error.bad_request("`to` is before `from`", code: "ends_before_start")
    :too_long => error.bad_request("a batch covers at most 24 hours", code: "too_long")
    :in_the_future => error.bad_request("`to` is over 5 minutes from now", code: "in_the_future")
    :too_old => error.bad_request("`from` is before the year 2000", code: "too_old")
  }
}

type Outcome = recorded | resent | name_taken | refused(BadPeriod)

fn record(
  edit state: State,
  viewer: Viewer,
  batch: Batch,
  digest: [u8; 32],
  now: Moment,
) -> Outcome {
  // A batch is recorded if its name is new and its period is allowed. Any other changes nothing.
  spec name = (viewer.account(), batch.server, batch.id)
  claim (result is :recorded)
    == ((old state).receipts.row(name) is none and batch.refusal(now) is none)
  claim if result is not :recorded { identical(state, old state) }

  // Once a batch has been counted, its sender is always told so, whatever the time is.
  claim if result is :recorded {
    viewer.sees(state.receipts.row(name))?.digest == some(digest)
  }

  claim (result is :resent)
    == (viewer.sees((old state).receipts.row(name)) is some(receipt)
      and (receipt.digest == digest or receipt.digest == batch.old_digest()))

  // All of a new batch's hits are added, and its period counts for its release and role alone.
  claim if result is :recorded {
    every marker: FunctionName {
      hit_count(state, viewer, marker)
        == hit_count(old state, viewer, marker) + (batch.hits.counts.get(marker) else 0)
    }
  }

  claim if result is :recorded { has_added_period(old state, state, viewer, batch) }
  claim if result is :recorded { has_added_role_period(old state, state, viewer, batch) }

  // A server has reported until the last moment that it covered, and no further.
  claim if result is :recorded {
    every server: Text {
      every moment: Int {
        has_reported_past(state, viewer, server, moment)
          == (has_reported_past(old state, viewer, server, moment)
            or (server == batch.server and batch.from < batch.to and moment < batch.to.micros()))
      }
    }
  }

  key: (Text, Text, Text) = (viewer.account(), batch.server, batch.id)
  if state.receipts.get(key) is some(stored) {
    saved = viewer.open(stored).digest
    return if saved == digest or saved == batch.old_digest() { :resent } else { :name_taken }
  }

  if batch.refusal(now) is some(reason) { return :refused(reason) }

  state.receipts.insert(key, Private(viewer.account(), Receipt { digest }))
  for marker, count in batch.hits.counts {
    if count > 0 {
      add_hits(edit state, viewer, marker, Hits { count, latest: batch.to })
    }
  }

  add_uptime(edit state, viewer, batch)
  add_role_uptime(edit state, viewer, batch)
  note_server(edit state, viewer, batch)
  :recorded
}

spec fn has_added_period(before: State, after: State, viewer: Viewer, batch: Batch) -> Bool {
  every release: Text {
    every moment: Int {
      was_reporting(after, viewer, release, moment)
        == (was_reporting(before, viewer, release, moment)
          or (release == batch.release and batch.from.micros() <= moment < batch.to.micros()))
    }
  }
}

spec fn has_added_role_period(before: State, after: State, viewer: Viewer, batch: Batch) -> Bool {
  every role: Text {
    every release: Text {
      every moment: Int {
        role_was_reporting(after, viewer, role, release, moment)
          == (role_was_reporting(before, viewer, role, release, moment)
            or (batch.role is some(own)
              and role == own
              and release == batch.release
              and batch.from.micros() <= moment < batch.to.micros()))
      }
    }
  }
}

fn add_hits(edit state: State, viewer: Viewer, marker: Str, take hits: Hits) {
  claim hit_count(state, viewer, marker) == hit_count(old state, viewer, marker) + (old hits).count

  if state.hits.get(viewer.key(marker)) is some(stored) {
    earlier = viewer.open(stored)
    hits = Hits { count: earlier.count + hits.count, latest: max(earlier.latest, hits.latest) }
  }

  state.hits.put(viewer.key(marker), Private(viewer.account(), hits))
}

fn add_uptime(edit state: State, viewer: Viewer, batch: Batch) {
  claim has_added_period(old state, state, viewer, batch)

  period = timeline.between(batch.from, batch.to) else return
  key: (Text, Text, time.Date) = (viewer.account(), batch.release, time.date(batch.from))
  merged = with_period(viewer, state.uptime.get(key), period)
  state.uptime.put(key, Private(viewer.account(), merged))
  prove every moment: Int {
    reported_on(state, viewer, batch.release, key.2, moment)
      == (period.has(moment) or reported_on(old state, viewer, batch.release, key.2, moment))
  }
}

fn add_role_uptime(edit state: State, viewer: Viewer, batch: Batch) {
  claim has_added_role_period(old state, state, viewer, batch)

  role = batch.role else return
  if not state.roles.has(viewer.key(role)) {
    state.roles.insert(viewer.key(role), Private(viewer.account(), SeenRole {}))
  }

  period = timeline.between(batch.from, batch.to) else return
  key: RoleDay = (viewer.account(), role, batch.release, time.date(batch.from))
  merged = with_period(viewer, state.role_uptime.get(key), period)
  state.role_uptime.put(key, Private(viewer.account(), merged))
  prove every moment: Int {
    role_reported_on(state, viewer, role, batch.release, key.3, moment)
      == (period.has(moment)
        or role_reported_on(old state, viewer, role, batch.release, key.3, moment))
  }
}

// A day's periods, with one more merged in.
fn with_period(viewer: Viewer, row: read Private<Uptime>?, period: Span) -> Uptime {
  claim every moment: Int {
    covers(result.periods, moment)
      == (period.has(moment)
        or (viewer.sees(row) is some(earlier) and covers(earlier.periods, moment)))
  }

  var periods = if row is some(stored) { copy viewer.open(stored).periods } else { [] }
  periods.push(period)
  Uptime { periods: timeline.union_of(periods).spans }
}

fn note_server(edit state: State, viewer: Viewer, batch: Batch) {
  key = viewer.key(batch.server)
  has_time = batch.from < batch.to
  if state.servers.get(key) is some(stored) and viewer.open(stored).until is some(until) {
    if not has_time or batch.to < until { return }
  }

  state.servers.put(key, Private(viewer.account(), LastReport {
    release: batch.release,
    until: if has_time { batch.to } else { none },
    role: batch.role,
  }))
}
