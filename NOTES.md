# Notes

## Open questions
1. **May an account that has run out of room for doubtful names ever get a proposal again?** Here it
   can't, since the name that wasn't kept could be any function's. So over 100,000 made-up names in
   refused batches mean starting a new account. The alternative is a route by which the owner accepts
   that risk.
2. **Should a release that was deleted before this version need a correction too?** Here it doesn't.
   The old data has no record of a deletion, so such a release looks like one that was never
   registered. Nor does one whose first time arrives only after it was deleted, as from a late server.

## Rules that must always hold
1. Silence counts as evidence only while a release containing the marker was running and reporting,
   and no moment counts twice, however many servers reported it.
2. A function is never proposed for removal while a listed caller outside its group remains.
3. A function is never proposed if it has been hit, has no marker, or hasn't been watched for all
   that the client asked: the days, the month ends and the named dates.
4. A refused or resent batch never changes a hit count or any time watched.
5. A hit that was acknowledged is never lost, and a batch's time never counts without its hits.
6. A function that a server said had run is never proposed, even if its batch was refused for its
   period, a reused id or a quota.
7. A deleted release's past never counts again unless the freelancer says that it's a correction.
8. Nobody sees or changes another account's evidence, and a server's key can only send batches.

## Other rules
- Names are compared exactly. A function's has up to 300 bytes, and a release's, a server's or a
  batch's up to 100.
- A hit never expires, so a function that was hit once is never proposed.
- A month end is the whole last calendar day, in the client's time zone. A client who closes the books
  on other days has to name those dates.
- A marker stands for its whole function, so it belongs on the function's first line.
- A new batch covers at most 24 hours, begins in 2000 or later, and ends at most 5 minutes ahead of
  the service's clock. Any other gets 400, and neither its time nor its hits count.
- A batch whose `from` equals its `to` adds hits and no time.
- Batches may come late and in any order. A late hit takes a proposal back.
- A server and id that come again with other contents get 409, and add no hits or time.
- A batch that's refused for its `idempotency-key` header is remembered as any other refused one is.
- If a refused batch's names can't be saved, as when memory is full, it gets that 5xx instead.
- A function that already has a counted hit stays `rare` or `busy` when a refused batch names it, and
  doesn't count toward the 100,000 remembered names.
- A hit counts even if its release is unknown or doesn't list the marker. A count of 0 isn't a hit.
- `last_hit` is the end of the latest batch with a hit, and `watched_seconds` is rounded down.
- A release can be registered after it has reported, and its earlier time then counts.
- Time that was watched still counts after a marker has left the current release.
- A named date that's still to come, or was missed, holds a function back until the policy drops it.
- A report before the first call list gets 409. A function that's listed only as a callee is listed.
- A function without a marker is never proposed, and keeps all that it calls.
- Rare callers are reported together if any call joins them or the code that they keep alive.
- `GET /calls` shows each entry's `entry` as it was sent, and leaves it out where it wasn't.
- A release or a batch names up to 20,000 markers, each with up to 10,000,000,000 hits, in 8 MiB. A
  call list has up to 500,000 entries and calls together, in 16 MiB. A policy names up to 366 dates,
  in 64 KiB. An account has up to 100 keys.
- An account has up to 10,000 releases, with 2,000,000 markers among them and 100,000 different ones;
  100,000,000 batches, from 1,000,000 servers, with hits on 100,000 markers; and 500,000 separate
  periods, up to 20,000 for one release on one day. A write past any of those gets 409.
- A wrong join code gets 403 `wrong_join_code` before the name or the password is looked at.
- Hits, doubts, batches and accounts can't be deleted.
