// Which functions call which, and the searches that the report makes among them.
import graph
import ./names { FunctionName }

// One entry of the uploaded list. A function may have several, and its calls are all of theirs.
pub data Entry {
  name: FunctionName,
  calls: List<FunctionName> = [],
  entry: Bool? = none,  // Whether it's also called from outside. It's shown only if it was sent.
}

pub fn entry_points(entries: [Entry]) -> Set<Text> {
  Set.of(entries.filter(listed => listed.entry == some(true)).map(listed => Text(listed.name)))
}

type Links = Map<Text, Set<Text>>

spec fn has_link(links: Links, from: Str, to: Str) -> Bool {
  links.get(from) is some(ends) and ends.has(to)
}

fn add_link(edit links: Links, from: Str, to: Str) {
  claim every a: Text {
    every b: Text {
      has_link(links, a, b) == (has_link(old links, a, b) or (a == from and b == to))
    }
  }

  links.get_or_insert(from, Set()).add(to)
}

fn linked(links: Links, from: Str) -> List<Text> {
  claim every to: Text { result.has(to) == has_link(links, from, to) }

  if links.get(from) is some(ends) { ends.keys() } else { [] }
}

pub type CallGraph {
  // Every function that's listed, even if only as a callee.
  pub readonly functions: Set<Text> = Set(),
  callees: Links = Map(),
  callers: Links = Map(),
}
  claim every a: Text {
    every b: Text { has_link(@callees, a, b) == has_link(@callers, b, a) }
  }
  claim every a: Text {
    every b: Text {
      if has_link(@callees, a, b) { @functions.has(a) and @functions.has(b) }
    }
  }

pub spec fn CallGraph.has_call(self, caller: Str, callee: Str) -> Bool {
  has_link(@callees, caller, callee)
}

pub fn CallGraph.new(entries: [Entry]) -> CallGraph {
  claim every entry in entries {
    every callee in entry.calls { result.has_call(entry.name, callee) }
  }

  var made = CallGraph {}
  for entry in entries {
    made.functions.add(entry.name)
    for callee in entry.calls { made.add_call(entry.name, callee) }
  }

  made
}

fn CallGraph.add_call(edit self, caller: Str, callee: Str) {
  claim @has_call(caller, callee)
  claim every a: Text {
    every b: Text {
      if (old self).has_call(a, b) { @has_call(a, b) }
    }
  }

  @functions.add(caller)
  @functions.add(callee)
  add_link(edit @callees, caller, callee)
  add_link(edit @callers, callee, caller)
}

pub fn CallGraph.callees_of(self, function: Str) -> List<Text> { linked(@callees, function) }

pub fn CallGraph.callers_of(self, function: Str) -> List<Text> { linked(@callers, function) }

// The starts, and all that they call directly or not, without ever entering a function that's
// barred.
pub fn CallGraph.reach(self, starts: [Text], barred: Set<Text> = Set()) -> Set<Text> {
  claim every start in starts { result.has(start) }
  claim every caller in result {
    every callee: Text {
      if @has_call(caller, callee) and not barred.has(callee) { result.has(callee) }
    }
  }

  claim @is_search(starts, result.keys())

  graph.reachable(starts, caller => @callees_of(caller).filter(callee => not barred.has(callee)))
}

// Whether each function that was visited is a start, or is called by an earlier one.
pub spec fn CallGraph.is_search(self, starts: [Text], visited: [Text]) -> Bool {
  opaque
  every at, function in visited {
    starts.has(function) or any earlier in 0..at { @has_call(visited[earlier], function) }
  }
}

// Whether nothing outside these functions calls one of them.
pub spec fn CallGraph.has_all_callers(self, functions: Set<Text>) -> Bool {
  every callee in functions {
    every caller: Text {
      if @has_call(caller, callee) { functions.has(caller) }
    }
  }
}

// A search that starts outside such functions has none of them among the first `count` it visits.
pub proof fn search_stays_out(
  calls: CallGraph,
  starts: [Text],
  visited: [Text],
  apart: Set<Text>,
  count: Int,
) {
  require 0 <= count <= visited.size
  require calls.has_all_callers(apart), every start in starts { not apart.has(start) }
  require calls.is_search(starts, visited)

  claim every at in 0..count { not apart.has(visited[at]) }

  if count > 0 { search_stays_out(calls, starts, visited, apart, count - 1) }
}

// Splits the members into the smallest groups that have no calls between them. Each group is
// sorted, and they're in the order of their first names.
pub fn CallGraph.groups(self, members: Set<Text>) -> List<List<Text>> {
  claim every group in result { @is_group(group, members) }
  claim every member in members {
    any group in result { group.has(member) }
  }

  var groups = List<List<Text>>(), placed = Set<Text>()
  for member in members.keys().sorted() {
    if placed.has(member) { continue }
    group = @group_of(member, members)
    placed.extend(group)
    groups.push(group)
  }

  groups
}

// The group has only members, and has every member that calls into it.
pub spec fn CallGraph.is_group(self, group: [Text], members: Set<Text>) -> Bool {
  every callee in group {
    members.has(callee) and every caller in members {
      if @has_call(caller, callee) { group.has(caller) }
    }
  }
}

fn CallGraph.group_of(self, member: Text, members: Set<Text>) -> List<Text> {
  proved require members.has(member)
  claim @is_group(result, members) and result.has(member)

  joined = graph.reachable([member], function => @neighbors(function, members))
  prove every callee in joined { members.has(callee) }
  prove every callee in joined {
    every caller in @neighbors(callee, members) { joined.has(caller) }
  }

  group = joined.keys().sorted()
  prove every function: Text { group.has(function) == joined.has(function) }
  group
}

// The members that call the function, or that it calls.
fn CallGraph.neighbors(self, function: Str, members: Set<Text>) -> List<Text> {
  claim every other in result { members.has(other) }
  claim every caller in members {
    if @has_call(caller, function) { result.has(caller) }
  }

  (@callers_of(function) + @callees_of(function)).filter(other => members.has(other))
}
