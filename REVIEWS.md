# Reviews

## 2027-01-09, of d3d16ca
**No bug found.** All of this was tried on the built program:
- 400 random accounts against a model written for this review, with roles, five time zones, refused
  and resent batches, and eight prefixes each. Every report agreed.
- The month ends of 2000 to 2026 in every time zone, against Python's. They differ only from September
  2026 on, in Morocco, Cuba and parts of Canada. I put that down to Python's older zone data (2025b,
  against 2026f), and couldn't check further.
- Odd JSON (misspelled, repeated and null fields), times, policies, prefixes, and names with slashes,
  NULs and accents, in paths, queries and pages. Also README.md's example.
- Call lists of 500,000 as chains, stars and dense graphs, each reported on in under 2 s, and 24 reports
  at once. The largest batches, each sent three times at once.
- A kill amid 32 senders and a resend of everything, data from before roles, each data file cut short,
  a second copy on the same data, another account, a key on other routes, and the join code.

### Gaps for the owner to decide
README.md or NOTES.md names each of these, so none is counted as a bug. The worst is first. Unless it
says otherwise, the policy is `{"days": 1, "month_ends": 0}`, and `nightly` is listed and is in `v1`.

1. **A hit in a batch that's turned away leaves no trace, so live code is proposed with no warning.**
   One server reports June 1 with no hits. Another sends `{"nightly": 1}`, and `nightly` is still
   removable after each of these:
   - The batch also has a name of 301 bytes, has 20,001 names, or has `"role": ""` (400). Resending
     doesn't help, and one long name would spoil every batch in which that function ran.
   - Its key was revoked (401).
   - Memory is full (507). With `STET_MEMORY=200M` and no join code, a stranger filled it with releases.
     The hit was then refused, but a heartbeat for the same hours got 201, and completed the day.

   Should the report at least say that some of the account's batches were turned away?
2. **Some quotas end an account's use, and need no ill will to reach.**
   - Heartbeats once a minute that leave 0.1 s between them use up the 500,000 periods in 347 days.
     Then even a batch for a whole new day gets 409. Nothing warns that the quota is near.
   - After batches with 100 roles, as when a pod's name is sent by mistake, the first `cron` batch gets
     409. Roles can't be deleted.
   - Six refused batches with 100,001 names among them leave every silent function `doubtful` for good.
     A server's key is enough to send them.

   Should there be a way back, short of a new account?
3. **The largest reports never arrive.** With 20,000 markers, each in a random half of 100 releases,
   and 490,000 separate periods, the report took 59 s. With ten roles it got 504 after 300 s, and so did
   the report for the prefix `f1234`, which has 11 functions. A likelier account, with 5,000 markers
   coming and going over 340 daily releases and as many periods, took 3 s, or 20 s with two roles.
   Batches weren't held up. Should a part's report be a way around this?
4. **Changing one field of the policy drops its roles.** With `cron` required and only `web` reporting,
   `nightly` is `waiting`. After `PUT /policy` with just `days` and `month_ends`, it's removable.
5. **A marker can get time from before it was planted, with no correction.** Register `v1` with `old`,
   and delete it before its first batch arrives. Once that batch has come, registering `v1` with `old`
   and `fresh` gets 201, and `fresh` is removable at once.
6. **A rare `main` swallows the other rare callers,** even with `"entry": true`. Say that `main` ran
   once, and calls the busy `serve`, which calls the rare `export`, which calls `row`. There's one item,
   in which `main` and `export` keep `export`, `row` and `serve` alive. So a marker in the `main` of a
   long-running server hides what `export` alone keeps alive.
7. **Join codes can be guessed quickly.** 5,000 wrong ones took 0.5 s, and none was held off.

Three more behave as README.md warns, and earlier tickets chose them: without roles, any server's time
counts; one server covers for its whole role; and a misspelled marker only warns.

### What README.md calls proved
A copy with these five slips still passed `stet prove`, so README.md now says that these jobs are only
tested. The committed program has none of them.
- A batch with a reused id and other contents is answered 200 `resent`.
- Some registrations skip the check for a deleted release's past.
- `unnamed_roles` lists every account's roles.
- The report skips some markers, so that a part's silent function is in none of the three lists.
- Month ends are left out unless the policy names a role, so that naming one makes a function `silent`.
