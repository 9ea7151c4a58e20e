import ./call_graph { Entry }
import ./evidence { Finding }
import ./model { Entries, Function, Marker }
import ./names { FunctionName }
import ./observation { Observation }
import ./report_model { Codebase }

// Expects the model's report when the functions, in order, have these statuses.
fn expect_agreement(statuses: [model.Status], entries: Entries) {
  var markers = List<Marker>(), found = Findings()
  for at, function in Function.all {
    status = statuses[at]
    if status is :unmarked { continue }

    // Each function has numbers of its own, so that a report can't show another's unnoticed.
    (hits, seconds) = (if status is :rare | :busy { 1 + at } else { 0 }, [7, 5, 9, 6, 8][at])
    last_hit: Moment? = if hits > 0 { model.time_at(at) } else { none }
    markers.push(Marker { function, status, hits, last_hit, watched_seconds: seconds })
    found[function.name] = Finding {
      status: Status.from_name(status.name) else panic("both have the same statuses"),
      hits,
      last_hit,
      observed: Observation {
        length: seconds * 1_000_000 + 999_999,
        month_ends: 0,
        named_dates: 0,
      },
    }
  }

  listed = entries.map(entry => Entry {
    name: entry.name.name,
    calls: entry.calls.map(callee => FunctionName(callee.name)),
    entry: entry.is_entry_point,
  })

  made =
    report_on(CallList { entries: listed, uploaded_at: Moment.epoch() }, found, "", [], [], [], [])
  expect json.decode<report_model.Report>(json.encode(made))
    == Codebase { markers, entries }.report()
}

test "a report agrees with the model's" (statuses: [model.Status; 5], entries: Entries) {
  expect_agreement(statuses, entries)
}

// The rarer shapes, such as a rare caller inside a cycle, seldom come up by chance.
test "a report agrees with the model's for every way that three functions can call each other" {
  three = Function.all.first_items(3)
  statuses: List<model.Status> = [:unmarked, :silent, :rare, :busy]
  entry_points = three.first_items(each(0..=3))
  for calls in 0..64 {
    entries = three.map(name => {
      others = three.filter(other => other != name)
      model.Entry {
        name,
        calls: [0, 1]
          .filter(at => ((calls >> (2 * Int(name) + at)) & 1) == 1)
          .map(at => others[at]),
        is_entry_point: entry_points.has(name),
      }
    })

    for chosen in 0..64 {
      expect_agreement(
        [statuses[chosen % 4], statuses[chosen / 4 % 4], statuses[chosen / 16], :silent, :unmarked],
        entries,
      )
    }
  }
}
