# Notes

## Rules that must always hold
Rules 1 to 8 hold within each run, and the rest hold across the runs of a batch that's resumed.

1. A sample is called valid only if it has a reading, and the standards before and after it passed, all in one and
   the same run.
2. When a check fails, every sample injected since the last passing standard before it is called invalid, even if
   that check's retry or later standards have passed in the meantime. That goes for any failing result that arrives
   while the run waits for it, and a check's grace period never runs out during an outage.
3. Once a check's failure has arrived, no other injection starts, however long the log or the disk was held up. The
   one exception is a failure that's behind more than 64 MB of backlog. After that much, the run goes on by what it
   has read, so that rule 8 holds, and the failure counts once it's reached.
4. A reading stands, whether it's in tolerance, out of it or below detection. Its vial isn't injected again, and nor
   is a check that has had a damaged result. No other reading makes up for a failure, and the first to be heard is
   replaced only by a result that fails a check. The report never rounds or rewrites a reading or drops its `<`, and
   a sample whose attempts read differently always has a note that says so.
5. Vials are injected one at a time, no more often than the retries allow, and never outside the bracket that the
   batch puts them in. An outage never uses an attempt of a vial that wasn't sent.
6. However the run ends, the report has one row for every vial. No row of an accepted batch is hidden inside another.
7. A check's reading passes exactly when the number that the instrument sent is within the limits. A below-detection
   reading passes exactly when every concentration that it allows is, so it never passes a standard.
8. Every run ends, whatever the instrument or the connection does.
9. A sample that the old report calls valid is never injected again, and every other sample is in the resumed run.
10. However a resumed run ends, its report has every earlier row unchanged, so no failure is ever erased. The old
    report itself is never changed.
11. A dry run, or a resume that's refused, creates nothing and connects to nothing.

## Other rules
### The batch
- A standard's tolerance has to be under 100%, and a sample can't have one.
- A line break is reported before any fault in the batch's values, and a heading can't have one either.

### Replies
- A result that isn't a number, such as `OVER`, or that's too large, fails a check. For a sample it uses up an
  attempt. The history calls both "not a number".
- An attempt's first `FAULT` or `RESULT` decides its status, reading and retry, unless a later `RESULT` fails the
  check. A `FAULT` that comes after either doesn't pause the run.
- A late reading counts for as long as the run goes on, though the run doesn't stay open for a sample's.
- An `INJECTED` that comes after its timeout starts the wait for a reading. If its check has already passed, that
  changes no status and holds up no injection, though a failing result still counts. Otherwise the check doesn't pass
  until that wait is over, a damaged result has that long to be sent again, and its grace period counts from the
  reading's timeout.
- A line that's cut short, by a lost connection or the end of the run, is never a reply, even if it was already too
  long. The log calls it ignored, as it does any line that isn't a reply to this run.
- A damaged result may have no space before its id. If digits run on from the id, as in `RESULT id12`, it counts for
  the longest id that has been sent.
- A damaged result and a fault fail a check in either order, even if a good result came after the fault. The history
  is `fault (lamp), then not a number (its line was damaged)`, and they count as conflicting replies.

### The connection and the end of a run
- If an injection times out and its connection has been silent since the command, that connection is dropped. It
  counts as lost, so the retry waits for the pause after a reconnection.
- A command that was written as its connection broke may have got through, so it uses its attempt. With
  `--retry-delay 0s` there's no pause, so that can happen on each connection that's accepted and closed.
- An outage that's there from the start counts from then. The first try for a connection gets a second even if
  `--outage-timeout` is less, and one that gets no answer can last 10 seconds.
- A vial isn't due during the pause after a fault, so an outage doesn't end the run for its sake until that's over.
- When the run gives up on an outage, it ends at once, even if readings are awaited or a passed check is in its
  grace period. That check's samples are still `valid`.
- A loss that's noticed only after the end of a grace period, as during a slow save, draws that period out too.
- A log that isn't being read holds the run up. Any lines or signal that came meanwhile are then heard before anything
  is injected or times out.
- A halted run waits for the readings that are on their way, and an interrupted one doesn't.

### The report
- Of two results that fail a check, the report gives the earlier injection's, or no reading if that isn't a number. So
  a failed check's reading can still change, as from 12 to 13. Its status can't, and the history has both.
- If two checks have failed, the summary and the notes name the earlier in the batch.
- Two readings of one attempt conflict exactly when they're shown differently. So `<0.01` conflicts with `0.01`,
  `0.005` and `<0.02`, but not with `< 1.0e-2`.
- `readings differ` compares each attempt's own reading. A result that came after its attempt's first `FAULT` or
  `RESULT` isn't that, and gives only `conflicting replies`.
- If the report can't be saved during the run, that's logged and the run goes on. It's tried again every 30 seconds,
  and until then the file may call samples `valid` that no longer are.
- Even on a working disk, a report that a kill leaves behind can be one step out of date, so a `pending` vial with no
  attempts may have been injected.
- The report is UTF-8 with no byte-order mark, so Excel has to be told its encoding to show a `µ`.
- A cell that a spreadsheet would run as a formula gets a `'` in front. A reading never does. An old report's cells
  are copied as they are, so one that was typed in by hand gets none.

### Resuming and dry runs
- A reason that's all white space, of any alphabet, is blank. Any other UTF-8 is recorded as it was given.
- If no sample is outstanding, the refusal is `nothing to resume`, even if a reason is missing too.
- An old check's note has to give its limits in the program's own words, up to any `;`. So an empty note is refused,
  and so is `10.0` for `10`. A row with too few or too many cells is refused too.
- An old report whose names have line breaks can't be resumed, since no batch that's accepted matches it.
- A dry run doesn't notice that the new report's path is taken. It exits with 2 if it can't print.
