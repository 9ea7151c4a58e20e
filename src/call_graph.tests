const sample = [
  Entry { name: "d", calls: ["b", "b"] },
  Entry { name: "a", calls: ["b"] },
  Entry { name: "b", calls: ["c"] },
  Entry { name: "a", calls: ["e", "a"] },
  Entry { name: "alone" },
]

test "a function's entries add up, and a callee needs none" {
  calls = CallGraph(sample)
  expect calls.functions == Set.of<Text>(["a", "alone", "b", "c", "d", "e"])
  expect calls.callees_of("a") == ["b", "e", "a"] and calls.callers_of("b") == ["d", "a"]
}

test "a search follows calls, and stops at what's barred" {
  calls = CallGraph(sample)
  expect calls.reach(["a"]).keys().sorted() == ["a", "b", "c", "e"]
  expect calls.reach(["a"], barred: Set.of<Text>(["b"])).keys().sorted() == ["a", "e"]
}

test "a group is joined by calls in either direction, but only through its members" {
  calls = CallGraph(sample)
  expect calls.groups(calls.functions) == [["a", "b", "c", "d", "e"], ["alone"]]
  expect calls.groups(Set.of<Text>(["e", "d", "c", "a"])) == [["a", "e"], ["c"], ["d"]]
}
