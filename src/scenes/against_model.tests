// The whole server against the model. The first test draws from every kind of step, and each of the
// others draws what that one seldom reaches.
import json
import server/scenarios { power_loss, start, TestClient }
import ../comparison { body_of, Comparison, Hole }
import ../main { with_server }
import ../model {
  Day, Entries, Entry, FewHits, Function, Marker, Need, Part, Release, Role, Sent, Server, Tick,
  Wishes, Zone,
}
import ../scenes { removable }

with scenarios

const one_day = Wishes {
  days: 1,
  month_end: false,
  named_date: false,
  zone: :utc,
  gap_ticks: 0,
  rare_hits: 1,
}

const each_without_calls: Entries = Function.all.map(name => Entry { name, calls: [] })

type Action =
  | send(Sent)
  | send_under_used_id(Sent)
  | send_too_long(Sent)
  | watch(Release, Zone, Day, Hole, Role?)
  | resend_all
  | leave_out(Release, Function)  // Deletes the release, and corrects it to every other marker.
  | withdraw(Release)
  | wish(Wishes)
  | list(Entries)
  | crash

type Actions = List<Action> where it.size <= 12

test "the server agrees with a plain model" (wishes: Wishes, entries: Entries, actions: Actions) {
  set_time_limit(120s)
  with_server(() => {
    var both = Comparison(wishes, entries, v1: [:a, :ab, :abc, :b], v2: [:a, :ab])
    for action in actions {
      match action {
        :send(sent) => both.send(sent)
        :send_under_used_id(sent) =>
          both.send(Sent { ..sent, id: both.model.batches.last()?.id else 0 })
        :send_too_long(sent) => both.send_too_long(sent)
        :watch(release, zone, which, hole, role) => both.watch(release, zone, which, hole, role)
        :resend_all => for sent in copy both.model.batches { both.send(sent) }
        :leave_out(release, left) => {
          both.withdraw(release)
          others = Function.all.filter(other => other != left)
          both.register(release, others, is_correction: true)
        }
        :withdraw(release) => both.withdraw(release)
        :wish(others) => both.wish(others)
        :list(others) => both.list(others)
        :crash => {
          power_loss()
          start([])
        }
      }

      both.expect_agreement()
    }

    // Few sequences watch both of the client's days by chance. So each ends by doing that, with a
    // hole that's just too long, then one that's just allowed, and then none.
    last = copy both.model.wishes
    both.wish(Wishes { ..last, needs: [] })
    for hole in [last.gap_ticks + 1, last.gap_ticks, 0] {
      for which in Day.all {
        both.watch(:v1, last.zone, which, hole)
        both.expect_agreement()
      }
    }

    // Then the roles are needed again, and catch up one at a time.
    both.wish(last)
    for need in last.needs {
      for which in Day.all { both.watch(:v1, last.zone, which, last.gap_ticks, need.role) }

      both.expect_agreement()
    }

    for part in Part.all { both.expect_report(part) }
  })
}

// What a sender may put in an idempotency-key header.
table Key | header: Text? {
  no_key  | none
  one     | "k"
  another | "j"
  blank   | ""
}

// Few ids, so that an attempt often repeats an earlier one in another form.
type FewIds = Int where 0 <= it <= 1
data Attempt { server: Server, id: FewIds, hits: FewHits, key: Key, is_indented: Bool }
type Attempts = List<Attempt> where it.size <= 12

// The first test resends only the same bytes, with no header.
test "a batch's server, id and contents alone decide whether it's a resend" (attempts: Attempts) {
  set_time_limit(120s)
  with_server(() => {
    var both = Comparison(one_day, [])
    for attempt in attempts {
      Attempt { server, id, hits, .. } = attempt
      sent = Sent { server, id, release: :v1, start: 0, length: 48, hits }
      sender = if attempt.key.header is some(key) {
        both.client.with_header("idempotency-key", key)
      } else {
        both.client
      }

      body = if attempt.is_indented { json.pretty(body_of(sent)) } else { body_of(sent) }
      expect sender.post("/batches", body).status() == both.model.send(sent)
    }

    both.expect_agreement()
  })
}

type Deploy =
  | plant(Function)
  | correct(Function)
  | delete
  | replace(Function)
  | heartbeat
  | empty_batch

type Deploys = List<Deploy> where it.size <= 20

// The first test seldom deletes one release twice, or before it has reported.
test "a release is registered and deleted as in the model" (steps: Deploys) {
  set_time_limit(120s)
  with_server(() => {
    var both = Comparison(one_day, each_without_calls, v1: [:a])
    for id, step in steps {
      sent = Sent { server: :web, id, release: :v1, start: 0, length: 48 }
      match step {
        :plant(marker) => both.register(:v1, [marker])
        :correct(marker) => both.register(:v1, [marker], is_correction: true)
        :delete => both.withdraw(:v1)
        :replace(marker) => {
          both.withdraw(:v1)
          both.register(:v1, [marker])
        }
        :heartbeat => both.send(sent)
        :empty_batch => both.send(Sent { ..sent, length: 0 })
      }
    }

    both.expect_agreement()
  })
}

// A server reports a day but for some ticks at its end, and then maybe one tick near that end.
data Evening { role: Role?, release: Release, short_by: Hole, then: Hole? }
type Evenings = List<Evening> where 1 <= it.size <= 3

// The first test leaves its holes in the middle of a day.
test "a day's end is awaited as in the model" (wishes: Wishes, which: Day, evenings: Evenings) {
  set_time_limit(120s)
  with_server(() => {
    var both = Comparison(wishes, each_without_calls, v1: [:a, :ab], v2: [:a, :b])
    (start, end) = wishes.zone.ticks_of(which)
    for evening in evenings {
      var periods: List<(Int, Int)> = [
        (start - 24, start + 20),
        (start + 20, end - evening.short_by),
      ]
      if evening.then is some(ticks) { periods.push((end - 2 + ticks, end - 1 + ticks)) }
      for (from, to) in periods {
        both.send(Sent {
          server: :web,
          id: both.model.batches.size,
          release: evening.release,
          start: from,
          length: to - from,
          role: evening.role,
        })
      }

      both.expect_agreement()
    }
  })
}

// Shifts are long and begin on a coarse grid, so that roles often overlap, touch and fill a day.
type Slot = Int where 0 <= it <= 5
type Slots = Int where 1 <= it <= 4
data Shift { role: Role?, release: Release, start: Slot, length: Slots }
data Duty { from: Slot?, length: Slots? }

// The first test seldom has several roles reporting at once.
test "naming one more role agrees with the model, and adds no time and no proposal" (
  shifts: [Shift; 12],
  duties: [Duty; 3],
  entries: Entries,
  part: Part,
) {
  set_time_limit(120s)
  with_server(() => {
    var wishes = one_day
    var both = Comparison(wishes, entries, v1: [:a, :ab, :abc, :b], v2: [:a, :ab, :ba])
    for id, shift in shifts {
      Shift { role, release, start, length } = shift
      both.send(Sent { server: :web, id, release, start: 12 * start, length: 12 * length, role })
    }

    for at, duty in duties {
      (times, proposed) =
        (watched_seconds(both.client), removable(both.client).flat_map(group => group))
      until = duty.length.map(length => Tick(12 * ((duty.from else 0) + length)))
      wishes.needs = wishes.needs
        + [Need { role: Role.all[at], from: duty.from.map(slot => Tick(12 * slot)), until }]
      both.wish(wishes)
      both.expect_agreement()
      both.expect_report(part)

      for place, seconds in watched_seconds(both.client) { expect seconds <= times[place] }

      expect removable(both.client).all(group => group.all(function => proposed.has(function)))
    }
  })
}

fn watched_seconds(client: TestClient) -> List<Int> {
  json.decode<List<Marker>>(client.get("/markers").json_at("markers"))
    .map(marker => marker.watched_seconds)
}
