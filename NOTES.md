# Notes

## Open questions
None.

## Rules that must always hold
1. Silence counts as evidence only while a release containing the marker was running and reporting,
   and every role that's required then was reporting such a release. No moment counts twice, however
   many servers reported it.
2. A function is never proposed for removal while a listed caller outside its group remains.
3. A function is never proposed if it has been hit, has no marker, or hasn't been watched for all
   that the client asked: the days, the month ends and the named dates. Such a day counts for a marker
   only once its last moment, or a later one, does.
4. A refused or resent batch never changes a hit count, any time watched or any role's time.
5. A hit that was acknowledged is never lost, and a batch's time never counts without its hits.
6. A function that a signed-in server said had run is never proposed, even if its batch was refused or
   malformed, so long as that's an uncompressed JSON object of up to 8 MiB that repeats no name, and
   its `hits` is an object.
7. Time never counts for a deleted release's new list unless the freelancer says that it's a
   correction.
8. Nobody sees or changes another account's evidence, and a server's key can only send batches.
9. Naming a role never adds time to a marker, and never gets a function proposed that otherwise
   wouldn't be.
10. A report for a part never proposes a function that's outside it, or that the full report doesn't
    propose. Each of the part's silent functions is in exactly one of `removable`, `held` and
    `unlisted`.

## Other rules
### Batches
- A new batch begins in 2000 or later, lasts 0 to 24 hours, and ends at most 5 minutes ahead of the
  service's clock. Any other gets 400. The owner has accepted that a day can therefore count 5
  minutes early.
- A batch's server, id and contents alone decide whether it's a resend, so an `idempotency-key` header
  is ignored. A used id with other contents gets 409. The role is part of the contents, the order of
  the hits isn't, and a count of 0 is the same as leaving the name out.
- A heartbeat's `hits` is `{}`, `[]` or left out. A `role` of null is no role.
- Batches may come late and in any order. A hit never expires, and a late one takes a proposal back.
- A hit counts whatever its role, and even if its release is unknown or doesn't list the marker.
  `last_hit` is the end of the latest batch with a hit.
- A batch whose `from` equals its `to` adds hits and no time, and moves no `reported_until`. Its role
  is still among the account's 100, and can be in `unnamed_roles`.
- `GET /servers` shows the batch with time that ends latest, or of two that end together, the one that
  was counted last. A server with no time has its last batch's release and role, and no
  `reported_until`.

### Refused batches
- If a batch is refused for its period, a used id or a quota, each function with a count above 0 is
  remembered for good, so the error may have the header `x-partly-done`. If the names can't be saved,
  as when memory is full, it gets that 5xx instead.
- Of a malformed batch, such as one with an empty `role` or a byte order mark, each name of 1 to 300
  bytes in `hits` is remembered, unless its value is 0 or `"0"`. In any batch, `0.0` and `-0` are 0,
  but here `null`, `false` and `"0.0"` are taken for hits.
- A remembered function is `doubtful` until a hit on it is counted. One that already has a counted hit
  stays `rare` or `busy`, and doesn't count toward the 100,000 names.
- An account that has run out of room for those names has no way back. The owner has accepted that a
  single batch can cause it.

### Releases
- Registering a name again with other markers gets 409 `release_differs`. A deleted name gets 409
  `release_has_past` without a correction, whatever the markers, and whether or not it has reported.
- Deleting never fails for a quota, since the owner has accepted that deleted names have none.
- A release can be registered after it has reported, and its earlier time then counts. Time that was
  watched still counts after a marker has left the current release.

### Days and roles
- A month end is the whole last calendar day, in the client's time zone. A client who closes the books
  on other days has to name those dates.
- A named date that's still to come, or was missed, holds a function back until the policy drops it.
- Each of a policy's roles has its own name, and needn't have reported yet. It's required from its
  `from`, or for the whole past, up to but not including its `until`.
- Servers can share a role, one server can use several, and the roles may be on different releases. A
  batch without a role stands in for none of them.
- A role has missed a moment that would have counted with no roles, if it was required then and didn't
  report it for a release with the marker. A marker's page has each role's `missed_seconds`, and its
  latest 20 `gaps`, oldest first.
- In the report, a role has a `reported_until` once it has reported any time. Its `missed_seconds` is
  the most that it missed for any one function in that report's `waiting`, or 0.

### The call list and the report
- A report before the first call list gets 409. A function that's listed only as a callee is listed.
- A function may have several entries, and one with `"entry": true` makes it an entry point.
  `GET /calls` shows each `entry` as it was sent, and leaves it out where it wasn't.
- A marker stands for its whole function. A function without one keeps all that it calls.
- The report's lists of names are sorted. A group's `watched_seconds` is the least among its
  functions, and every `watched_seconds` is rounded down.
- `waiting` includes functions that the call list doesn't name, or that a caller would hold anyway.
- The call list alone decides what a rare caller keeps alive, so that code may be busy. Rare callers
  are reported together if any call joins them or the code that they keep alive.

### A report on one part
- The prefix has no wildcards, and isn't saved. One that matches nothing gets 200, and an empty one is
  the same as none. A `+` in one is a space.
- A prefix gets 400 if it's over 300 bytes, isn't UTF-8 once it's decoded, or is sent twice, even
  before the first call list.
- The report repeats it as `prefix`, which the full report doesn't have.
- `removable`, `held`, `doubtful`, `waiting` and `unlisted` have only the part's functions. Only
  calls within the part join them into a group. A held one's callers are shown wherever they are, each
  with its status in the full report.
- `rare_callers` has each item of the full report's that names a function in the part, shown whole.
- `unknown_markers`, `unregistered_releases` and `unnamed_roles` are as in the full report.

### Accounts and names
- An empty `JOIN_CODE` is the same as none, and logging in needs no code. A missing or wrong one gets
  403 `wrong_join_code` before the name or the password is looked at.
- Names and prefixes are compared exactly. A path can't carry a name that has a control character, or
  a `.` or `..` between slashes.
- Hits, doubts, batches, roles and accounts can't be deleted.

### Data from earlier versions
What an earlier version saved is taken as it stands, which shows in three ways:
- A batch that it saved with a count of 0 is a resend only with the same counts of 0, since just its
  checksum was kept. Without them it gets 409, which the owner has accepted.
- A server's `reported_until` that it took from a batch with no time stays, until the server reports
  time that ends at least as late.
- A release that it deleted needs no correction if it kept no record of that. The first version kept
  none, and later ones only for a release that had reported time.
