import ./call_graph { Entry }
import ./evidence { Finding }
import ./model { Entries, Function, Marker, Part }
import ./names { FunctionName }
import ./observation { Observation }
import ./report_model { Codebase }

// Expects the model's report when the functions, in order, have these statuses, and returns it.
fn expect_agreement(statuses: [model.Status], entries: Entries, part: Part) -> report_model.Report {
  var markers = List<Marker>(), findings = Findings()
  for at, function in Function.all {
    status = statuses[at]
    if status is :unmarked { continue }

    // Each function has numbers of its own, so that a report can't show another's unnoticed.
    (hits, seconds) = (if status is :rare | :busy { 1 + at } else { 0 }, [7, 5, 9, 6, 8][at])
    last_hit: Moment? = if hits > 0 { model.time_at(at) } else { none }
    markers.push(Marker { function, status, hits, last_hit, watched_seconds: seconds })
    findings[function.name] = Finding {
      status: Status.from_name(status.name) else panic("both have the same statuses"),
      hits,
      last_hit,
      observed: Observation {
        length: seconds * 1_000_000 + 999_999,
        month_ends: 0,
        named_dates: 0,
      },
    }
  }

  listed = entries.map(entry => Entry {
    name: entry.name.name,
    calls: entry.calls.map(callee => FunctionName(callee.name)),
    entry: entry.is_entry_point,
  })

  decided = verdict.on_part(listed, findings, part.prefix)
  made = json.object()
    .put("removable", view_groups(decided, findings))
    .put("held", view_held(decided, findings))
    .put("rare_callers", view_leads(decided, findings))
    .put("doubtful", decided.doubtful)
    .put("unlisted", decided.unlisted())

  // Repeating the prefix is left to `report_for`, which the scenes compare with the model.
  shown = json.decode<report_model.Report>(made.finish())
  expect shown == report_model.Report { ..Codebase { markers, entries }.report(part), prefix: none }
  shown
}

test "a report agrees with the model's" (statuses: [model.Status; 5], entries: Entries) {
  for part in Part.all { _ = expect_agreement(statuses, entries, part) }
}

test "a part's report proposes nothing more than the full one, and has each silent function once" (
  is_silent: [Bool; 5],
  entries: Entries,
  part: Part,
) {
  statuses = is_silent.map(silent => if silent { model.Status.silent } else { :busy })
  full = expect_agreement(statuses, entries, :whole).removable.flat_map(group => group.functions)
  shown = expect_agreement(statuses, entries, part)
  proposed = shown.removable.flat_map(group => group.functions)
  expect proposed.all(function => part.functions.has(function) and full.has(function))

  placed = proposed + shown.held.map(held => held.function) + shown.unlisted
  expect placed.sorted_by(function => Int(function))
    == part.functions.filter(function => is_silent[Int(function)])
}

// The rarer shapes, such as a rare caller inside a cycle, seldom come up by chance.
test "a report agrees with the model's for every way that three functions can call each other" {
  three = Function.all.first_items(3)
  statuses: List<model.Status> = [:unmarked, :silent, :rare, :busy]
  entry_points = three.first_items(each(0..=3))
  part = each(Part.whole, Part.ab, Part.abc)
  for calls in 0..64 {
    entries = three.map(name => {
      others = three.filter(other => other != name)
      model.Entry {
        name,
        calls: [0, 1]
          .filter(at => ((calls >> (2 * Int(name) + at)) & 1) == 1)
          .map(at => others[at]),
        is_entry_point: entry_points.has(name),
      }
    })

    for chosen in 0..64 {
      _ = expect_agreement(
        [statuses[chosen % 4], statuses[chosen / 4 % 4], statuses[chosen / 16], :silent, :unmarked],
        entries,
        part,
      )
    }
  }
}
