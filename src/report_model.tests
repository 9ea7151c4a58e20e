// A slow, plain version of the report, which calls none of the server's code. It tries every set of
// functions where the server searches a graph.
import json { Json }
import ./model { Entries, Function, Marker, Part, Status }

pub data Report is Json {
  prefix: Text?,
  removable: List<Group>,
  held: List<Held>,
  rare_callers: List<Lead>,
  doubtful: List<Function>,
  unlisted: List<Function>,
}

pub data Group { functions: List<Function>, watched_seconds: Int }
pub data Held { function: Function, callers: List<View> }
pub data Lead { callers: List<View>, keep_alive: List<View> }
pub data View { function: Function, status: Status, hits: Int, last_hit: Moment? }

pub data Codebase { markers: List<Marker>, entries: Entries }

pub fn Codebase.report(self, part: Part) -> Report {
  silent = @with_status(:silent).filter(function => part.functions.has(function))
  going = @going(part)
  staying = silent.filter(function => not going.has(function))
  Report {
    prefix: if part is :whole { none } else { part.prefix },
    removable: @groups(going).map(functions => Group {
      functions,
      watched_seconds: functions.map(function => @marker(function).watched_seconds).sorted()[0],
    }),
    held: staying.filter(function => @is_listed(function)).map(function => Held {
      function,
      callers: @views(@callers(function).filter(caller => not going.has(caller))),
    }),
    rare_callers: @leads(@going(:whole)).filter(lead => {
      (lead.callers + lead.keep_alive).any(view => part.functions.has(view.function))
    }),
    doubtful: @with_status(:doubtful).filter(function => part.functions.has(function)),
    unlisted: silent.filter(function => not @is_listed(function)),
  }
}

// Those that are in some set of the part's silent, listed functions that has no caller outside it.
fn Codebase.going(self, part: Part) -> List<Function> {
  in_any_set(chosen => chosen.all(member => {
    part.functions.has(member)
      and @marker(member).status is :silent
      and @is_listed(member)
      and @callers(member).all(caller => chosen.has(caller))
  }))
}

fn Codebase.leads(self, going: [Function]) -> List<Lead> {
  rare = @with_status(:rare)

  // A function is below the rare ones unless it's in a set without them that nothing else calls.
  apart = in_any_set(chosen => chosen.all(member => {
    not rare.has(member) and @callers(member).all(caller => chosen.has(caller))
  }))

  kept = in_any_set(chosen => chosen.all(member => {
    callers = @callers(member).filter(caller => caller != member and not going.has(caller))
    not apart.has(member)
      and not @is_entry_point(member)  // Its caller from outside is neither rare nor chosen.
      and not callers.is_empty()
      and callers.all(caller => rare.has(caller) or chosen.has(caller))
  }))

  keepers = rare.filter(caller => kept.any(callee => callee != caller and @calls(caller, callee)))
  @groups(Function.all.filter(one => keepers.has(one) or kept.has(one))).map(group => Lead {
    callers: @views(group.filter(member => keepers.has(member))),
    keep_alive: @views(group.filter(member => kept.has(member))),
  })
}

// Two members are together unless some set has one of them, and no call to or from another member.
fn Codebase.groups(self, members: [Function]) -> List<List<Function>> {
  islands = every_set().filter(chosen => chosen.all(inside => members.all(other => {
    chosen.has(other) or not (@calls(inside, other) or @calls(other, inside))
  })))

  var groups = List<List<Function>>()
  for member in members {
    groups.push_unique(
      members.filter(other => islands.all(island => island.has(other) or not island.has(member)))
    )
  }

  groups
}

fn every_set() -> List<List<Function>> {
  List.filled_by(
    1 << Function.all.size,
    bits => Function.all.filter(one => ((bits >> Int(one)) & 1) == 1),
  )
}

fn in_any_set(passes: fn([Function]) -> Bool) -> List<Function> {
  sets = every_set().filter(chosen => passes(chosen))
  Function.all.filter(function => sets.any(chosen => chosen.has(function)))
}

fn Codebase.calls(self, caller: Function, callee: Function) -> Bool {
  @entries.any(entry => entry.name == caller and entry.calls.has(callee))
}

fn Codebase.callers(self, callee: Function) -> List<Function> {
  Function.all.filter(caller => @calls(caller, callee))
}

fn Codebase.is_listed(self, function: Function) -> Bool {
  @entries.any(entry => entry.name == function or entry.calls.has(function))
}

fn Codebase.is_entry_point(self, function: Function) -> Bool {
  @entries.any(entry => entry.name == function and entry.is_entry_point)
}

fn Codebase.marker(self, function: Function) -> Marker {
  @markers.first_where(marker => marker.function == function)
    else Marker { function, status: :unmarked }
}

fn Codebase.with_status(self, status: Status) -> List<Function> {
  Function.all.filter(function => @marker(function).status == status)
}

fn Codebase.views(self, functions: [Function]) -> List<View> {
  functions.map(function => {
    marker = @marker(function)
    View { function, status: marker.status, hits: marker.hits, last_hit: marker.last_hit }
  })
}
