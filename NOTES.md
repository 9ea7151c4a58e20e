# Notes

## Open questions
None.

## Rules that must always hold
1. Silence counts as evidence only while a release containing the marker was running and reporting,
   and no moment counts twice, however many servers reported it.
2. A function is never proposed for removal while a listed caller outside its group remains.
3. A function is never proposed if it has been hit, has no marker, or hasn't been watched for all
   that the client asked: the days, the month ends and the named dates. Such a day counts for a marker
   only once its last moment, or a later one, does.
4. A refused or resent batch never changes a hit count, any time watched or any role's time.
5. A hit that was acknowledged is never lost, and a batch's time never counts without its hits.
6. A function that a signed-in server said had run is never proposed, even if its batch was refused or
   malformed, so long as that's a JSON object of up to 8 MiB that repeats no name, and its `hits` is an
   object.
7. Time never counts for a deleted release's new list unless the freelancer says that it's a correction.
8. Nobody sees or changes another account's evidence, and a server's key can only send batches.
9. A moment never counts for a marker unless every role that's required then was reporting a release
   that contains it.
10. Naming a role never adds time to a marker, and never gets a function proposed that otherwise
    wouldn't be.
11. A report for a part never proposes a function that's outside it, or that the full report doesn't
    propose.
12. Each of the part's silent functions is in exactly one of `removable`, `held` and `unlisted`.

## Other rules
### Batches
- A new batch covers at most 24 hours, begins in 2000 or later, and ends at most 5 minutes ahead of
  the service's clock. Any other gets 400. A day's end is judged by the servers' reports, so a batch
  can complete a day up to 5 minutes early, which the owner has accepted.
- Batches may come late and in any order. A hit never expires, and a late one takes a proposal back.
- A hit counts even if its release is unknown or doesn't list the marker. `last_hit` is the end of
  the latest batch with a hit.
- A server and id that come again with other contents get 409.
- A batch whose `from` equals its `to` adds hits and no time. Its role is among the account's 100,
  and can be in `unnamed_roles`, but its `reported_until` stays as it was.
- A `role` of null is no role. An empty one makes the batch malformed, and so does a byte order mark.
- A count of `0.0` or `-0` is 0, in a malformed batch too. There, any other value but `"0"` is taken
  for a hit, even `null`, `false` or `"0.0"`.
- If a refused batch's names can't be saved, as when memory is full, it gets that 5xx instead.
- A function that already has a counted hit stays `rare` or `busy` when a refused batch names it, and
  doesn't count toward the 100,000 remembered names.
- One malformed batch can fill those names, which the owner has accepted. The account then has no way
  back.

### Releases and time
- A release can be registered after it has reported, and its earlier time then counts. Time that was
  watched still counts after a marker has left the current release.
- Deleted names count toward no quota, which the owner has accepted, so deleting never fails for one.
- A month end is the whole last calendar day, in the client's time zone. A client who closes the books
  on other days has to name those dates.
- A named date that's still to come, or was missed, holds a function back until the policy drops it.
- A role that the policy names needn't have reported yet. One without a `from` is required for the
  whole past.
- `watched_seconds` is rounded down.

### The call list and the report
- A marker stands for its whole function, so it belongs on the function's first line. A function
  without one keeps all that it calls.
- A report before the first call list gets 409. A function that's listed only as a callee is listed.
- `GET /calls` shows each entry's `entry` as it was sent, and leaves it out where it wasn't.
- `waiting` includes functions that the call list doesn't name, or that a caller would hold anyway.
- Rare callers are reported together if any call joins them or the code that they keep alive.
- A prefix gets 400 if it isn't UTF-8 once it's decoded, as with half of a character, or if it's sent
  twice. A bad prefix gets 400 even before the first call list. A `+` in one is a space.

### Accounts
- Names are compared exactly. A function's has up to 300 bytes, and a release's, a server's, a
  role's or a batch's up to 100.
- A release or a batch names up to 20,000 markers, each with up to 10,000,000,000 hits, in 8 MiB. A
  call list has up to 500,000 entries and calls together, in 16 MiB. A policy names up to 366 dates,
  in 64 KiB. An account has up to 100 keys.
- An account has up to 10,000 releases, with 2,000,000 markers among them and 100,000 different ones;
  100,000,000 batches, from 1,000,000 servers, with hits on 100,000 markers; and 500,000 separate
  periods, up to 20,000 for one release on one day. Its counted batches have up to 100 roles, whose
  own periods have a second quota of the same size. A write past any of those gets 409.
- A wrong join code gets 403 `wrong_join_code` before the name or the password is looked at.
- Hits, doubts, batches, roles and accounts can't be deleted.

### Data from earlier versions
What an earlier version saved is taken as it stands, which shows in three ways:
- A batch that it saved with a count of 0 is a resend only with the same counts of 0, since just its
  checksum was kept. Without them it gets 409, which the owner has accepted.
- A server's `reported_until` that it took from a batch with no time stays, until the server reports
  time that ends at least as late.
- A release that it deleted needs no correction if it kept no record of that. The first version kept
  none, and later ones only for a release that had reported time.
