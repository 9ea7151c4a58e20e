import time
import ./policy { NamedDate }

fn at(text: Str) -> Moment { time.parse(text) else panic("that's a time") }

// The status of a marker without hits that was watched for these periods.
fn status_after(periods: [(Moment, Moment)], policy: Policy) -> Status {
  watched = timeline.union_of(periods.filter_map(((from, to)) => timeline.between(from, to)))
  status_of(0, false, observe(watched, policy.calendar(2027), policy.allowed_gap_seconds), policy)
}

test "the days are a total, to the microsecond" {
  (start, policy) = (at("2027-01-10T12:00:00Z"), Policy { days: 2, month_ends: 0 })
  expect status_after([(start, start + 24h), (start + 100h, start + 124h)], policy) is :silent
  expect status_after([(start, start + 48h - 1us)], policy) is :watching
  expect status_after([(start, start + 24h), (start, start + 24h)], policy) is :watching
}

test "a month end counts only if the client's whole day was watched" {
  start = at("2027-01-31T00:00:00Z")
  policy = Policy { days: 1, month_ends: 1 }
  expect status_after([(start, start + 24h)], policy) is :silent

  in_new_york = Policy { ..policy, time_zone: "America/New_York" }
  expect status_after([(start, start + 24h)], in_new_york) is :watching
  expect status_after([(start + 5h, start + 29h)], in_new_york) is :silent

  with_restart = [(start - 1h, start + 2h), (start + 2h + 60s, start + 25h)]
  expect status_after(with_restart, Policy { ..policy, allowed_gap_seconds: 59 }) is :watching
  expect status_after(with_restart, Policy { ..policy, allowed_gap_seconds: 60 }) is :silent
}

test "the allowed gap can be at a day's end, but only once a later moment was watched" {
  start = at("2027-01-31T00:00:00Z")
  (end, policy) = (start + 24h, Policy { days: 1, month_ends: 1, allowed_gap_seconds: 3_600 })
  expect status_after([(start - 1h, end - 1us)], policy) is :watching
  expect status_after([(start - 1h, end - 1h), (end - 1us, end)], policy) is :silent
  expect status_after([(start - 1h, end - 1h), (end + 900h, end + 900h + 1us)], policy) is :silent
  expect status_after([(start - 2h, end - 1h - 1us), (end, end + 1h)], policy) is :watching
}

test "every named date has to be watched, even one that's still to come" {
  start = at("2027-02-10T00:00:00Z")
  audit = NamedDate { name: "audit", date: time.date(start) }
  far_off = NamedDate { name: "renewal", date: time.date(at("9000-01-01T00:00:00Z")) }
  policy = Policy { days: 1, month_ends: 0, dates: [audit, audit] }
  expect status_after([(start, start + 24h)], policy) is :silent
  expect status_after([(start + 1s, start + 48h)], policy) is :watching
  expect status_after([(start, start + 24h)], Policy { ..policy, dates: [far_off, audit] })
    is :watching
}

test "one hit outweighs any silence" {
  long = Observation { length: 1 << 55, month_ends: 99, named_dates: 0 }
  expect [0, 1, 10, 11].map(hits => status_of(hits, false, long, Policy {}))
    == [:silent, :rare, :rare, :busy]
}
