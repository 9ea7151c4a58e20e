# Notes

## Open questions
1. **Is one reporting server enough?** The spec asks for "a release running and reporting", so a
   moment counts if any server reported it. If the machine that runs the nightly jobs stops
   reporting while the web servers go on, its functions look silent.
2. **Does a hit ever expire?** Here it doesn't: a function that was hit once is never proposed. The
   other reading, silence since the last hit, would propose a year-end job every spring.
3. **What is a month end?** Here it's the whole last calendar day, in the client's time zone. A
   client who closes the books on other days has to name those dates.

## Rules that must always hold
1. Silence counts as evidence only while a release containing the marker was running and reporting,
   and no moment counts twice, however many servers reported it.
2. A function is never proposed for removal while a listed caller outside its group remains.
3. A function is never proposed if it has been hit, has no marker, or hasn't been watched for all
   that the client asked: the days, the month ends and the named dates.
4. Resending a batch never changes a hit count.
5. A hit that was acknowledged is never lost, and a batch's time never counts without its hits.
6. Nobody sees or changes another account's evidence, and a server's key can only send batches.
