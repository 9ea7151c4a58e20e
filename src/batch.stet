// What a server sends: "I ran this release for this period, and these are all the hits that I saw."
// A heartbeat is a batch without hits. The period and its hits travel together, so a batch that's
// lost adds no time to any marker's silence.
import format
import json { Json }
import sha256
import ./names { FunctionName, Label }

// Even if every batch that an account may send had this many, the total would fit in an Int.
pub type HitCount = Int where 0 <= it <= 10_000_000_000
pub type HitCounts = Map<FunctionName, HitCount> where it.size <= 20_000

// A batch's `hits`. Some senders write an empty map as [], so that's read as {} is.
pub data SentHits { counts: HitCounts = Map() }

pub SentHits is Json {
  fn put_to(self, edit out: json.Out, depth: format.Levels) {
    Json.put_to(@counts, edit out, depth)
  }

  fn get_from<I: format.Reader of json.In>(edit input: I, _: format.Levels) -> SentHits? {
    // Anything but a list is read as a map, and gets a map's errors.
    cases: List<Int?> = format.Kind.all.map(kind => some(Int(kind is :list)))
    if try input.case_by_kind(cases, [:map]) == 0 {
      return SentHits { counts: try input.own(own => json.get<HitCounts>(edit own)) }
    }

    list = try input.own(own => json.get<json.RawJson>(edit own))
    input.read_or_unfit(if list.json() == "[]" { SentHits {} } else { none }, "must be an object")
  }
}

// `server` and `id` together name the batch.
pub data Batch is Json {
  server: Label,
  id: Label,
  role: Label? = none,  // The kind of server, such as "cron", which a policy can wait for.
  release: Label,
  from: Moment,
  to: Moment,
  hits: SentHits = SentHits {},
}

// Whether the batch says that its server ran this release at this moment.
pub spec fn Batch.reports(self, release: Str, moment: Int) -> Bool {
  release == @release and @from.micros() <= moment < @to.micros()
}

// The functions that the batch says ran.
pub fn Batch.ran(self) -> List<FunctionName> {
  claim every function: FunctionName {
    result.has(function) == ((@hits.counts.get(function) else 0) > 0)
  }

  @hits.counts.filter_map((function, count) => if count > 0 { function } else { none })
}

// The same, of a body that isn't a Batch. Any count that isn't plainly 0 may stand for a hit.
pub fn ran_in_malformed(body: [u8]) -> List<FunctionName> {
  doc = json.parse(body) catch _ { return [] }
  hits = doc.at("hits").as_object() else return []
  hits.filter_map(hit => if is_zero(hit.value) { none } else { FunctionName.of(hit.name) })
}

fn is_zero(count: json.Node) -> Bool {
  match count.value() {
    // A Batch takes 0.0 and -0 for 0 too.
    :number(written) => written.bytes.all(c => c is '0' | '.' | '-')
    :text(written) => written == "0"
    else => false
  }
}

pub type BadPeriod = ends_before_start | too_long | in_the_future | too_old

const year_2000 = Moment.from_seconds(946_684_800)

// A wrong clock, or a `from` that was never set, could otherwise make up years of silence.
pub fn Batch.refusal(self, now: Moment) -> BadPeriod? {
  claim (result is none) == (year_2000 <= @from <= @to <= now + 5m and @to - @from <= 24h)

  if @to < @from { return :ends_before_start }
  if @from < year_2000 { return :too_old }
  if @to > now + 5m { return :in_the_future }
  if @to - @from > 24h { :too_long } else { none }
}

// Tells a resent batch from another with the same name, however its JSON was laid out. A count of 0
// is the same as leaving the name out.
pub fn Batch.digest(self) -> [u8; 32] {
  @digest_of(@hits.counts.filter_map((marker, count) => if count > 0 {
    (marker, count)
  } else {
    none
  }))
}

// What was saved while a count of 0 was part of a batch's contents.
pub fn Batch.digest_with_zero_counts(self) -> [u8; 32] {
  @digest_of(@hits.counts.map((marker, count) => (marker, count)))
}

fn Batch.digest_of(self, take hits: List<(FunctionName, HitCount)>) -> [u8; 32] {
  hits.sort()
  contents = (@release, @from.micros(), @to.micros(), hits)

  // A batch without a role has to keep the digest that was saved before there were roles.
  sha256.sha256(
    if @role is some(role) { json.encode((role, contents)) } else { json.encode(contents) }
  )
}

// A batch and its digest, which is slow to work out for a large one.
pub type Digested { pub readonly batch: read Batch, pub readonly digest: [u8; 32] }
  claim @digest == @batch.digest()

pub fn Digested.new(batch: Batch) -> Digested { Digested { batch, digest: batch.digest() } }

// Whether a saved digest is this batch's. The earlier form is only worked out if today's differs.
pub fn Digested.matches(self, saved: [u8; 32]) -> Bool {
  saved == @digest or saved == @batch.digest_with_zero_counts()
}
