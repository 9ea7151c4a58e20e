// The route to which servers send their batches.
import error
import json { Json }
import server/http { Body, Later, Request, Response, SignedIn }
import server/rules
import server/saved_state
import server/verbs { Verbs }
import ./access
import ./batch { BadPeriod, Batch, Digested }
import ./doubts
import ./names { FunctionName }
import ./recording { record }
import ./state { database }

pub fn add_routes(edit router: http.Router<Text>) {
  // This is the only route that a server's key works on. A server may not wait for the reply, so a
  // batch is saved even if its sender has gone.
  options = http.Options { max_body: 8 << 20, cpu: 2s, caller_kinds: ["_", "key"], slow: :finish }
  router.with(options, group => group.write("POST /batches", receive))
}

data Received is Json { resent: Bool }

fn receive(caller: SignedIn<Text>, request: Request, body: Body, sent: Later<Batch>) -> Response {
  // What's recorded is the batch as it was read, and only `record` judges its period.
  claim before record(_, _, recorded, _) {
    any Later<Batch>.read returned read_batch { identical(read_batch, recorded.batch) }
  }

  claim before refuse(_) { record returned :refused(_) }

  // Each refusal is followed by a change. If the batch could be read, that remembers its own hits.
  claim after Later<Batch>.read failed error.Error { status: 400, .. } { remember called }
  claim after accept failed error.Error { status: 400 | 409, .. } {
    saved_state.Database.change called
  }

  claim before remember(_, remembered) {
    every Later<Batch>.read returned read_batch {
      every function: FunctionName {
        remembered.has(function) == ((read_batch.hits.counts.get(function) else 0) > 0)
      }
    }
  }

  var ran: List<FunctionName>? = none  // This stays none if the batch is malformed.
  {
    well_formed = sent.read()
    ran = well_formed.ran()
    accept(caller, request, well_formed)
  } catch refusal {
    if refusal.status < 500 {
      remember(caller, ran else batch.ran_in_malformed(body.bytes))
    }

    fail refusal
  }
}

// A refused change saves nothing, so this takes one of its own. If that fails too, as it does for a
// key that was just revoked, the sender gets its error instead.
fn remember(caller: SignedIn<Text>, ran: [FunctionName]) {
  claim before doubts.remember(_, _, passed) { passed == ran }

  database.change(caller, (state, tx) => doubts.remember(edit state, access.writer_for(tx), ran))
}

fn accept(caller: SignedIn<Text>, request: Request, batch: Batch) -> Response {
  digested = Digested(batch)  // Other writers would have to wait for this inside the change.

  // Its receipt says whether a batch is a resend, so an idempotency-key header mustn't.
  database.write(request, rules.caller(caller).ignore_idempotency_key(), (state, tx) => {
    match record(edit state, access.writer_for(tx), digested, tx.now) {
      :recorded => http.json_of(201, Received { resent: false })
      :resent => http.json_of(200, Received { resent: true })
      :name_taken => fail error.conflict(
        "this server has sent another batch with this id",
        code: "batch_differs",
      )
      :refused(reason) => fail refuse(reason)
    }
  })
}

fn refuse(reason: BadPeriod) -> error.Error {
  match reason {
    :ends_before_start => error.bad_request("`to` is before `from`", code: "ends_before_start")
    :too_long => error.bad_request("a batch covers at most 24 hours", code: "too_long")
    :in_the_future => error.bad_request("`to` is over 5 minutes from now", code: "in_the_future")
    :too_old => error.bad_request("`from` is before the year 2000", code: "too_old")
  }
}
