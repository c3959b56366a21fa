# Notes

## Open questions
- **Is it acceptable that a check runs alone?** The sampler waits for a group's readings before it
  injects the next standard or blank, and for that check to pass before it goes on. That costs some
  idle time at each check. In return a retry never lands in another bracket, and no sample is used up
  behind a check that's about to fail.
- **What if a standard fails after it has passed?** An injection that timed out may report late, after
  its retry passed. We count the failure, and mark invalid every sample injected since the last
  passing standard *before* that one, even if later standards have passed in the meantime.
- **Is a standard that never reads a failure?** We halt the run, but call the samples in its bracket
  `unverified` and not `invalid`, since nothing showed that they're wrong.

## Rules that must always hold
1. A sample is called valid only if it has a reading, and the standards before and after it passed.
2. When a check fails, every sample injected since the last passing standard is called invalid.
3. Once a check has failed, no other injection starts.
4. A reading that's out of tolerance stands. The vial isn't injected again, and no other reading
   makes up for it.
5. Vials are injected one at a time, no more often than the retries allow, and never outside the
   bracket that the batch puts them in.
6. However the run ends, the report has one row for every vial.

## Other rules
- A result that isn't a number of up to six decimal places, such as `OVER`, fails a check. For a
  sample it uses up an attempt.
- A late reading counts for as long as the run goes on, but the run doesn't stay open for one whose
  time is up.
- If a vial has two readings, the report gives the one that fails its check, or else the earlier
  injection's. Its history has both.
- An attempt's first `FAULT` or `RESULT` stands, unless a later `RESULT` fails the check.
- A line that isn't a reply to this run, or is over 4,096 bytes, is logged and ignored.
- Failing to connect counts as a fault of the vial whose turn it was.
- A halted run waits for the readings that are on their way, and an interrupted one doesn't.
- If the report can't be saved during the run, that's logged and the run goes on.
- A report that a kill leaves behind can be one step out of date, so a `pending` vial with no attempts
  may have been injected. A run can't be resumed.
- A standard's tolerance has to be under 100%, and a sample can't have one.
- A cell of the report that a spreadsheet would run as a formula gets a `'` in front.
