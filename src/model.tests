// A slow, plain version of the spec's rules, which calls none of the server's code. Its world has
// three functions, two releases, and four half days: January 31 and February 1.

pub type Function = a | b | c
pub type Release = v1 | v2
pub type HalfDay = Int where 0 <= it <= 3
pub type Length = Int where 0 <= it <= 2
pub type BatchId = Int where 0 <= it <= 9

pub data Sent { id: BatchId, release: Release, start: HalfDay, length: Length, hit: Function? }

// The client always wants one day, and may also want the month end or February 1.
pub data Wishes { month_end: Bool, named_date: Bool }

pub data Model {
  wishes: Wishes,
  calls: List<(Function, Function)>,
  releases: Map<Release, List<Function>> = Map(),
  batches: List<Sent> = [],
}

// Returns the status that the sender should get.
pub fn Model.send(edit self, sent: Sent) -> Int {
  if @batches.has(sent) { return 200 }
  if @batches.any(earlier => earlier.id == sent.id) { return 409 }
  @batches.push(sent)
  201
}

pub fn Model.hits(self, function: Function) -> Int {
  @batches.count(sent => sent.hit == some(function))
}

// A batch that begins in the last half day may run on into a fifth.
pub fn Model.watched(self, function: Function) -> List<Int> {
  [0, 1, 2, 3, 4].filter(half => @batches.any(sent => {
    sent.start <= half < sent.start + sent.length
      and @releases.get(sent.release) is some(markers)
      and markers.has(function)
  }))
}

fn Model.is_silent(self, function: Function) -> Bool {
  watched = @watched(function)
  @hits(function) == 0
    and watched.size >= 2
    and (not @wishes.month_end or (watched.has(0) and watched.has(1)))
    and (not @wishes.named_date or (watched.has(2) and watched.has(3)))
}

// Whether the function is in some set of silent functions that has no caller outside it.
pub fn Model.can_go(self, function: Function) -> Bool {
  [1, 2, 3, 4, 5, 6, 7].any(bits => {
    chosen = Function.all.filter(each_one => ((bits >> Int(each_one)) & 1) == 1)
    chosen.has(function)
      and chosen.all(member => @is_silent(member))
      and @calls.all(((caller, callee)) => chosen.has(caller) or not chosen.has(callee))
  })
}
