// Saves and reads the periods in which each release was reported. As in src/facts.stet, a `role` of
// none stands for any server, with a role or without.
//
// A release's periods are saved in `uptime`, and a role's in `role_uptime`, whose keys have one
// more part. Saved data has both tables, so they stay apart. That's why the two functions here and
// `facts.reported_on` each pick a table, and why `UptimeIndexes` has a line for each.
import time
import server/private_rows { Private }
import server/store
import ./access { Viewer }
import ./batch { Batch }
import ./facts { reported_on, was_reporting }
import ./state { ReleaseDay, RoleDay, State, Uptime }
import ./timeline { covers, Span, Timeline }

// Adds the batch's period to the role's time on the batch's release.
pub fn add(edit state: State, viewer: Viewer, role: Str?, batch: Batch) {
  claim every whose: Text? {
    every release: Text {
      every moment: Int {
        was_reporting(state, viewer, whose, release, moment)
          == (was_reporting(old state, viewer, whose, release, moment)
            or (whose == role and batch.reports(release, moment)))
      }
    }
  }

  period = timeline.between(batch.from, batch.to) else return
  date = time.date(batch.from)
  if role is some(name) {
    key: RoleDay = (viewer.account(), name, batch.release, date)
    state.role_uptime.put(key, with_period(viewer, state.role_uptime.get(key), period))
  } else {
    key: ReleaseDay = (viewer.account(), batch.release, date)
    state.uptime.put(key, with_period(viewer, state.uptime.get(key), period))
  }

  prove every moment: Int {
    reported_on(state, viewer, role, batch.release, date, moment)
      == (period.has(moment) or reported_on(old state, viewer, role, batch.release, date, moment))
  }
}

// A day's row, with one more period merged in.
fn with_period(viewer: Viewer, row: read Private<Uptime>?, period: Span) -> Private<Uptime> {
  claim result.owner == viewer.account()
  claim every moment: Int {
    facts.row_covers(viewer, result, moment)
      == (period.has(moment) or facts.row_covers(viewer, row, moment))
  }

  var periods = if row is some(stored) { copy viewer.open(stored).periods } else { [] }
  periods.push(period)
  Private(viewer.account(), Uptime { periods: timeline.union_of(periods).spans })
}

// When the role reported that it ran the release.
pub fn timeline_of(state: State, viewer: Viewer, role: Str?, release: Str) -> Timeline {
  claim every moment: Int {
    covers(result.spans, moment) == was_reporting(state, viewer, role, release, moment)
  }

  if role is some(name) {
    timeline_in(viewer, state.role_uptime.all().under((viewer.account(), name, release)))
  } else {
    timeline_in(viewer, state.uptime.all().under((viewer.account(), release)))
  }
}

fn timeline_in<Key: store.SavedKey>(
  viewer: Viewer,
  take days: store.Iter<Key, Private<Uptime>>,
) -> Timeline {
  // The walk will give every one of its rows.
  proved require days.plan.is_exact and not days.plan.is_limited
  proved require identical(days.rows_left(), days.plan.rows)

  claim every moment: Int {
    covers(result.spans, moment) == any key: Key {
      facts.row_covers(viewer, (old days).plan.rows.get(key), moment)
    }
  }

  var periods = List<Span>()
  for row in take days {
    invariant every moment: Int {
      covers(periods, moment) == any key: Key {
        not _rest.rows_left().has(key)
          and facts.row_covers(viewer, (old days).plan.rows.get(key), moment)
      }
    }

    stored = row.value()
    periods.extend(viewer.open(stored).periods)
  }

  timeline.union_of(periods)
}
