import ./call_graph { Entry }

fn groups_among(entries: [Entry], silent: [Text]) -> List<List<Text>> {
  calls = CallGraph(entries)
  calls.groups(removable(calls, Set.of(silent)))
}

test "functions that only call each other go together, until something else calls one" {
  cycle: List<Entry> = [Entry { name: "a", calls: ["b", "log"] }, Entry { name: "b", calls: ["a"] }]
  expect groups_among(cycle, ["a", "b"]) == [["a", "b"]]
  expect groups_among(cycle + [Entry { name: "main", calls: ["b"] }], ["a", "b"]).is_empty()
}

test "a silent caller can go without a callee that something else needs" {
  entries = [Entry { name: "old", calls: ["helper"] }, Entry { name: "main", calls: ["helper"] }]
  expect groups_among(entries, ["old", "helper"]) == [["old"]]
  expect groups_among(entries, ["old", "helper", "main"]) == [["helper", "main", "old"]]
}

// Its name may be spelled another way in the list, which would hide its callers.
test "a function that the list doesn't name is never proposed" {
  expect groups_among([Entry { name: "main", calls: ["App.run"] }], ["app.run"]).is_empty()
}

type Function = a | b | c | d | e | f

test "all that can go is proposed, once and in the smallest groups" (
  calls: List<(Function, Function)>,
  silent: List<Function>,
) {
  // The model drops any function with a caller that stays, until nothing changes.
  var going = Function.all.filter(function => silent.has(function))
  for _ in Function.all {
    going = going.filter(
      function => calls.all(((caller, callee)) => callee != function or going.has(caller))
    )
  }

  // Then it gives the lower label to both ends of each call among those that go.
  var labels = Function.all.map(function => Int(function))
  for _ in Function.all {
    for (caller, callee) in calls.filter(call => going.has(call.0) and going.has(call.1)) {
      lower = min(labels[Int(caller)], labels[Int(callee)])
      labels[Int(caller)] = lower
      labels[Int(callee)] = lower
    }
  }

  expected = going.filter(first => labels[Int(first)] == Int(first)).map(first => {
    going.filter(other => labels[Int(other)] == Int(first)).map(other => Text(other.name))
  })

  entries = Function.all.map(function => Entry { name: function.name })
    + calls.map(((caller, callee)) => Entry { name: caller.name, calls: [callee.name] })

  expect groups_among(entries, silent.map(function => Text(function.name))) == expected
}
