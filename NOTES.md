# Notes

## Open questions
- **Is it acceptable that a check runs alone?** The sampler waits for a group's readings before it
  injects the next standard or blank, and for that check to pass before it goes on. That costs some
  idle time at each check. In return a retry never lands in another bracket, and no sample is used up
  behind a check that's about to fail.
- **What if a standard fails after it has passed?** An injection that timed out may report late, after
  its retry passed. We count the failure, and mark invalid every sample injected since the last
  passing standard *before* that one, even if later standards have passed in the meantime.
- **Is a standard that never reads a failure?** We halt the run, but call the samples in its bracket
  `unverified` and not `invalid`, since nothing showed that they're wrong.

## Rules that must always hold
1. A sample is called valid only if it has a reading, and the standards before and after it passed.
2. When a check fails, every sample injected since the last passing standard is called invalid.
3. Once a check has failed, no other injection starts.
4. A reading that's out of tolerance stands. The vial isn't injected again, and no other reading
   makes up for it.
5. Vials are injected one at a time, no more often than the retries allow, and never outside the
   bracket that the batch puts them in.
6. However the run ends, the report has one row for every vial.
