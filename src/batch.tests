import codec

const noon = Moment.from_seconds(1_800_014_400)

fn batch_for(from: Moment, to: Moment) -> Batch {
  Batch { server: "web", id: "1", release: "v1", from, to }
}

fn hits_of(pairs: List<(FunctionName, HitCount)>) -> SentHits {
  SentHits { counts: Map.of_pairs(pairs) }
}

expect batch_for(noon - 24h, noon).refusal(noon) is none
expect batch_for(noon + 5m, noon + 5m).refusal(noon) is none
expect batch_for(noon - 24h - 1us, noon).refusal(noon) == :too_long
expect batch_for(noon, noon - 1us).refusal(noon) == :ends_before_start
expect batch_for(noon, noon + 5m + 1us).refusal(noon) == :in_the_future
expect batch_for(Moment.epoch(), Moment.epoch() + 1m).refusal(noon) == :too_old

test "a digest ignores the order of the hits and counts of 0, and nothing else" {
  batch = Batch { ..batch_for(noon - 1m, noon), hits: hits_of([("a", 1), ("b", 2)]) }
  expect Batch { ..batch, hits: hits_of([("b", 2), ("a", 1)]) }.digest() == batch.digest()
  expect Batch { ..batch, hits: hits_of([("a", 1), ("c", 0), ("b", 2)]) }.digest() == batch.digest()

  others = [
    Batch { ..batch, hits: hits_of([("a", 2), ("b", 1)]) },
    Batch { ..batch, hits: hits_of([("a", 1), ("b", 0)]) },
    Batch { ..batch, release: "v2" },
    Batch { ..batch, role: "cron" },
    Batch { ..batch, from: noon - 2m },
    Batch { ..batch, to: noon + 1us },
  ]

  expect others.all(other => other.digest() != batch.digest())
}

test "a batch without a role has the digest that was saved before there were roles" {
  batch = Batch { ..batch_for(noon - 1m, noon), hits: hits_of([("b", 2), ("a", 1)]) }
  expect codec.hex(batch.digest())
    == "1d183bd0b7b64c4e8aed545315ad0e7eb44dae867133277a1bdbd74b1dbb53c9"
}
