# Notes

## Open questions
None.

## Rules that must always hold
1. A sample is called valid only if it has a reading, and the standards before and after it passed.
2. When a check fails, every sample injected since the last passing standard is called invalid.
3. Once a check has failed, no other injection starts.
4. A reading that's out of tolerance stands. The vial isn't injected again, and no other reading
   makes up for it.
5. Vials are injected one at a time, no more often than the retries allow, and never outside the
   bracket that the batch puts them in.
6. However the run ends, the report has one row for every vial.
7. A check's reading passes exactly when the number that the instrument sent is within the limits.
8. A vial that gave a reading isn't injected again, and the report never changes that reading's value.

## Other rules
The owner has settled these three:
- **A check runs alone.** The sampler waits for a group's readings before it injects the next standard
  or blank, and for that check to pass before it goes on.
- **A late failure counts, and takes back the samples on both sides.** If an injection that timed out
  reports a failure after its retry has passed, every sample injected since the last passing standard
  *before* that one is invalid, even if later standards have passed in the meantime.
- **A standard that never reads leaves its samples `unverified`,** not `invalid`, and halts the run.

The rest:
- A result that isn't a number, such as `OVER`, or that's too large, fails a check. For a sample it
  uses up an attempt. The history calls both "not a number".
- A late reading counts for as long as the run goes on, but the run doesn't stay open for one whose
  time is up.
- If a vial has two readings, the report gives the one that fails its check, or else the earlier
  injection's. Its history has both. If a check's earliest failing result isn't a number, its reading
  is left empty.
- An attempt's first `FAULT` or `RESULT` stands, unless a later `RESULT` fails the check. That one then
  takes its place in the history, and only the log has both.
- An `INJECTED` that comes after its timeout starts the wait for a reading. A check hasn't passed while
  any of its readings is awaited, so that can put samples that were valid back to `pending` for a time.
- If two checks have failed, the summary and the notes name the earlier in the batch.
- A line that isn't a reply to this run, or is over 4,096 bytes with its ending, is logged and ignored.
- Failing to connect counts as a fault of the vial whose turn it was.
- A halted run waits for the readings that are on their way, and an interrupted one doesn't.
- If the report can't be saved during the run, that's logged and the run goes on. It's tried again
  every 30 seconds, and until then the file may call samples `valid` that no longer are.
- Even on a working disk, a report that a kill leaves behind can be one step out of date, so a `pending`
  vial with no attempts may have been injected. A run can't be resumed.
- A standard's tolerance has to be under 100%, and a sample can't have one.
- A cell of the report that a spreadsheet would run as a formula gets a `'` in front. A reading never
  does.
