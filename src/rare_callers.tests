import ./call_graph { Entry }

// Each call is written as "caller callee", and a name says what kind of function it is. Returns
// each group as "callers: what they keep alive".
fn leads(lines: [Str]) -> List<Text> {
  calls = CallGraph(lines.map(line => {
    [caller, callee] = line.words().list() else panic("a call has two ends")
    Entry { name: caller, calls: [callee] }
  }))

  rare = calls.functions.filter(name => name.starts_with("rare"))
  entry_points = calls.functions.filter(name => name.ends_with("entry"))
  going = calls.functions.filter(name => name.starts_with("going"))
  find(calls, rare, entry_points, going)
    .map(lead => "{lead.callers.join(" ")}: {lead.kept_alive.join(" ")}")
}

test "a rare caller keeps alive all that only it leads to" {
  expect leads(["main rare", "rare a", "a b", "b a"]) == ["rare: a b"]
  expect leads(["rare_1 a", "rare_2 b"]) == ["rare_1: a", "rare_2: b"]
  expect leads(["rare a", "going a"]) == ["rare: a"]
  expect leads(["rare a", "going_entry a"]) == ["rare: a"]
}

test "two rare callers of one function are reported together" {
  expect leads(["rare_1 a", "rare_2 a"]) == ["rare_1 rare_2: a"]
}

test "what's needed anyway isn't put down to a rare caller" {
  expect leads(["rare log", "main log", "log write", "rare a"]) == ["rare: a"]
  expect leads(["rare entry", "entry a"]).is_empty()
  expect leads(["rare rare"]).is_empty()
}

test "a rare function can itself be kept alive, unless ordinary code calls it" {
  expect leads(["rare_1 rare_2", "rare_2 a"]) == ["rare_1 rare_2: a rare_2"]
  expect leads(["rare_1 rare_2", "rare_2 a", "main rare_2"]) == ["rare_2: a"]
  expect leads(["rare_1 rare_entry", "rare_entry a"]) == ["rare_entry: a"]
}

type Function = rare_1 | rare_2 | entry | a | b | c

test "retiring a group's callers and what they keep alive leaves no call to the latter" (
  pairs: List<(Function, Function)>,
) {
  calls =
    CallGraph(pairs.map(((caller, callee)) => Entry { name: caller.name, calls: [callee.name] }))
  for lead in find(calls, Set.of<Text>(["rare_1", "rare_2"]), Set.of<Text>(["entry"]), Set()) {
    expect not lead.callers.is_empty() and lead.callers.all(name => name.starts_with("rare"))
    expect not lead.kept_alive.is_empty() and not lead.kept_alive.has("entry")
    for (caller, callee) in pairs {
      if lead.kept_alive.has(callee.name) {
        expect (lead.callers + lead.kept_alive).has(caller.name)
      }
    }
  }
}
