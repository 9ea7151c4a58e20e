# Reviews
Each entry is as of its commit. Gaps 5, 13 and 14 have since been closed, and so have the malformed
batches in 1 and the batch with no time in 9. README.md now warns of the rest of 9.

## 2027-01-09, of d3d16ca
**No bug found.** All of this was tried on the built program:
- 400 random accounts against a model written for this review, with roles, five time zones, refused
  and resent batches, and eight prefixes each. Every report agreed.
- The month ends of 2000 to 2026 in every time zone, against Python's. They differ only from September
  2026 on, in Morocco, Cuba and parts of Canada. I put that down to Python's older zone data (2025b,
  against 2026f), and couldn't check further.
- Odd JSON (misspelled, repeated and null fields), times, policies, prefixes, and names with slashes,
  NULs and accents, in paths, queries and pages. Also README.md's example.
- Call lists of 500,000 as chains, stars and dense graphs, each reported on in under 2 s, and 24 reports
  at once. The largest batches, each sent three times at once.
- A kill amid 32 senders and a resend of everything, data from before roles, each data file cut short,
  a second copy on the same data, another account, a key on other routes, and the join code.

### Gaps for the owner to decide
README.md or NOTES.md names each of these, so none is counted as a bug. The worst is first. Unless it
says otherwise, the policy is `{"days": 1, "month_ends": 0}`, and `nightly` is listed and is in `v1`.

1. **A hit in a batch that's turned away leaves no trace, so live code is proposed with no warning.**
   One server reports June 1 with no hits. Another sends `{"nightly": 1}`, and `nightly` is still
   removable after each of these:
   - The batch also has a name of 301 bytes, has 20,001 names, or has `"role": ""` (400). Resending
     doesn't help, and one long name would spoil every batch in which that function ran.
   - Its key was revoked (401).
   - Memory is full (507). With `STET_MEMORY=200M` and no join code, a stranger filled it with releases.
     The hit was then refused, but a heartbeat for the same hours got 201, and completed the day.

   Should the report at least say that some of the account's batches were turned away?
2. **Some quotas end an account's use, and need no ill will to reach.**
   - Heartbeats once a minute that leave 0.1 s between them use up the 500,000 periods in 347 days.
     Then even a batch for a whole new day gets 409. Nothing warns that the quota is near.
   - After batches with 100 roles, as when a pod's name is sent by mistake, the first `cron` batch gets
     409. Roles can't be deleted.
   - Six refused batches with 100,001 names among them leave every silent function `doubtful` for good.
     A server's key is enough to send them.

   Should there be a way back, short of a new account?
3. **The largest reports never arrive.** With 20,000 markers, each in a random half of 100 releases,
   and 490,000 separate periods, the report took 59 s. With ten roles it got 504 after 300 s, and so did
   the report for the prefix `f1234`, which has 11 functions. A likelier account, with 5,000 markers
   coming and going over 340 daily releases and as many periods, took 3 s, or 20 s with two roles.
   Batches weren't held up. Should a part's report be a way around this?
4. **Changing one field of the policy drops its roles.** With `cron` required and only `web` reporting,
   `nightly` is `waiting`. After `PUT /policy` with just `days` and `month_ends`, it's removable.
5. **A marker can get time from before it was planted, with no correction.** Register `v1` with `old`,
   and delete it before its first batch arrives. Once that batch has come, registering `v1` with `old`
   and `fresh` gets 201, and `fresh` is removable at once.
6. **A rare `main` swallows the other rare callers,** even with `"entry": true`. Say that `main` ran
   once, and calls the busy `serve`, which calls the rare `export`, which calls `row`. There's one item,
   in which `main` and `export` keep `export`, `row` and `serve` alive. So a marker in the `main` of a
   long-running server hides what `export` alone keeps alive.
7. **Join codes can be guessed quickly.** 5,000 wrong ones took 0.5 s, and none was held off.

Three more behave as README.md warns, and earlier tickets chose them: without roles, any server's time
counts; one server covers for its whole role; and a misspelled marker only warns.

### What README.md calls proved
A copy with these five slips still passed `stet prove`, so README.md now says that these jobs are only
tested. The committed program has none of them.
- A batch with a reused id and other contents is answered 200 `resent`.
- Some registrations skip the check for a deleted release's past.
- `unnamed_roles` lists every account's roles.
- The report skips some markers, so that a part's silent function is in none of the three lists.
- Month ends are left out unless the policy names a role, so that naming one makes a function `silent`.

## 2027-01-09, of ca09d02
**No bug found.** This review looked where the one above didn't, all on the built program:
- 5,000 random call lists and policies, each also sent to the build from before parts. Without a prefix,
  the answers were the same. No rare caller's item left a call to what it keeps alive.
- 1,000 of those codebases cleared part by part, with a new call list each time. No call was left to a
  deleted function, and nothing went that the full report didn't propose.
- Senders that hang up, upload for 70 s, pipeline or stop halfway. The `idempotency-key` header across
  releases, accounts and keys, another account's cursors, and a policy's first and last dates.
- With 150,000 batches saved, each data file removed, swapped for an older one, or with a bit flipped.
  The service either refused to start or had every hit, and no resend counted twice.
- Amid 32 senders: the data folder moved, replaced or reached by a link, writes failing as on a full
  disk, a stop, and a handover to a second process. No acknowledged batch was lost.
- The first version's data in this one, and back again, which is refused.
- 10,000 releases, a report of 880 MB (5 s), lists far over their limits, and 64 registrations at once
  in a full account, while another account's batches each took under a second.

### More gaps for the owner to decide
Each follows from a rule that README.md or NOTES.md gives, so none is counted as a bug. The worst is
first, and the seven above are still open. The policy is as above.

8. **A new function inherits the silence of a deleted one with the same name.** `fax` is silent in `v1`
   for June 1, and is removed from the code and the call list. Later, `v3` has a new `fax`, and the call
   list names it again. It's removable at once, with 86400, though `v3` has never reported. Should a
   marker that leaves and comes back start again?
9. **`GET /servers` can't show that a server kept up,** though README.md sends you there for that.
   - `c1` and `c2` have the role `cron`, and the policy asks for it and for a month end. `c1` reports
     June 1 to July 1, and `c2` only the first and the last of those days. Both are shown as reported
     until July 2, and `nightly` is removable, though `c2` missed 29 days and the month end.
   - A batch whose `from` equals its `to`, as README.md advises after a refusal, moves a server's
     `reported_until` too. One hour on June 1 and such a batch on July 1 show as July 1 there, and as
     June 1 at 01:00 for the role in the report.

   Should the list show each server's missed time?
10. **Restoring a backup loses acknowledged hits, and the report then proposes their functions.** Copy
    the stopped service's data, send `{"nightly": 1}` (201), restore the copy, and report the next day.
    `nightly` is removable with no warning. README.md says nothing of backups, or of resending after a
    restore. Two of eight plain copies of a busy service's folder were refused as damaged.
11. **A call list that's older than the code gives no warning.** After the upload, `v2` adds `fresh`,
    which gets 5,000 hits. The report names it nowhere, since `unlisted` has only silent functions, and
    whatever it calls can still be proposed. Should the report list the markers that ran but aren't in
    the call list?
12. **Dead functions that call each other across parts can't be cleared part by part.** `bill.a` and
    `shop.b` are silent, and call each other. The full report proposes both, but each part's holds its
    own for good, so README.md's "Remove that caller first" goes in a circle. This happened in 29 of the
    1,000 codebases.
13. **With an `idempotency-key` header, a counted batch can look refused.** Send `{"a": 6, "b": 1}`
    (201), and then the same batch and header with `b` before `a`, as a sender that encodes it again
    might. It gets 409 `key_reused`, but 200 without the header. README.md says that such an error means
    the hits weren't counted. Sending them under a new id gives `a` 12 hits, and makes it `busy`.
14. **With an allowed gap, a day can count before it's over.** With a gap of 3600 and today as a named
    date, `nightly` was removable at 23:53, so a job at 23:55 hadn't had its turn.
