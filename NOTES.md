# Notes

## Open questions
- **Should a check's timeout cut short a line that hasn't ended?** It doesn't, since the rest may be on its
  way. So after `RESULT id 12` with no LF, on a connection that stays open, the check is retried. It still
  fails, once that line is ended by the next reply or cut short.
- **Which gives way when an instrument never stops talking, rule 3 or rule 11?** Rule 3 does. If 64 MB have
  been read without catching up, the run goes on by what it has read so far, so that it still ends. A failure
  behind such a flood counts only once it's reached.

## Rules that must always hold
Rules 1 to 11 hold within each run, and the rest hold across the runs of a batch that's resumed.

1. A sample is called valid only if it has a reading, and the standards before and after it passed.
2. When a check fails, every sample injected since the last passing standard is called invalid.
3. Once a check's failure has arrived, no other injection starts, however long the log or the disk was held up.
4. A reading that's out of tolerance stands. The vial isn't injected again, and no other reading
   makes up for it. Nor is a check ever injected again after a damaged result.
5. Vials are injected one at a time, no more often than the retries allow, and never outside the
   bracket that the batch puts them in.
6. However the run ends, the report has one row for every vial. No row of an accepted batch is hidden inside
   another.
7. A check's reading passes exactly when the number that the instrument sent is within the limits. A
   below-detection reading passes exactly when every concentration that it allows is, so it never passes
   a standard.
8. A vial that gave a reading isn't injected again, and the report never rounds or rewrites that reading.
   Nor does it replace the first reading to be heard, unless a result fails a check. A below-detection
   reading never costs a sample a retry, and is never shown without its `<`. A sample whose attempts read
   differently always has a note that says so.
9. A check's failing result that arrives while the run waits for it always invalidates its samples. That
   wait never runs out during an outage.
10. An outage never uses an attempt of a vial that wasn't sent.
11. Every run ends, whatever the instrument or the connection does.
12. A sample is valid only by a reading and passing standards from one and the same run.
13. A sample that the old report calls valid is never injected again, and every other sample is in the
    resumed run.
14. However a resumed run ends, its report has every earlier row unchanged, so no failure is ever erased.
    The old report itself is never changed.
15. A dry run, or a resume that's refused, creates nothing and connects to nothing.

## Other rules
The owner has settled these six:
- **A blank fails when its detection limit is above its tolerance,** as on `<0.1` with 0.05, with no retry.
- **A check runs alone.** The sampler waits for a group's readings before it injects the next standard
  or blank, and for that check to pass before it goes on.
- **A late failure counts, and takes back the samples on both sides.** If an injection that timed out
  reports a failure after its retry has passed, every sample injected since the last passing standard
  *before* that one is invalid, even if later standards have passed in the meantime.
- **A standard that never reads leaves its samples `unverified`,** not `invalid`, and halts the run.
- **An outage's timeout doesn't wait for a passed check's overdue reading.** It ends the run at once, as
  an interrupt does. The exit is 4, and that check's samples are still `valid`.
- **Of two failing results, a check shows the earlier injection's.** So a failed check's reading can
  still change, as from 12 to 13. Its status can't, and the history has both.

The rest:
- A result that isn't a number, such as `OVER`, or that's too large, fails a check. For a sample it
  uses up an attempt. The history calls both "not a number".
- A late reading counts for as long as the run goes on. The run stays open for one whose time is up only
  if its check has passed, as README.md says. If a late `INJECTED` came before the check passed, that
  wait counts from the reading's timeout.
- If a vial has two readings, the first to be heard stands, and its history has both. If any result fails
  a check, the report gives the earliest injection's that does, or no reading if that isn't a number.
- An attempt's first `FAULT` or `RESULT` decides its status, reading and retry, unless a later `RESULT`
  fails the check. A `FAULT` that comes after either doesn't pause the run.
- Two readings of one attempt conflict exactly when they're shown differently. So `<0.01` conflicts with
  `0.01`, `0.005` and `<0.02`, but not with `< 1.0e-2`.
- `readings differ` compares each attempt's own reading. A result that came after its attempt's first `FAULT`
  or `RESULT` isn't that, and gives only `conflicting replies`.
- An `INJECTED` that comes after its timeout starts the wait for a reading. If its check has already
  passed, that changes no status and holds up no injection, though a failing result still counts.
  Otherwise a check doesn't pass until that wait is over.
- If two checks have failed, the summary and the notes name the earlier in the batch.
- A line that isn't a reply to this run is logged as ignored. One that's cut short, by a lost connection or
  the end of the run, is never a reply, even if it was already too long. Either may be a damaged result.
- A damaged result may have no space before its id. If digits run on from the id, as in `RESULT id12`, it
  counts for the longest id that has been sent.
- A damaged result and a fault fail a check in either order, even if a good result came after the fault. The
  history is `fault (lamp), then not a number (its line was damaged)`, and they count as conflicting replies.
- A late `INJECTED` gives a damaged result time to be sent again, unless its check had already passed.
- If an injection times out and its connection has been silent since the command, that connection is
  dropped. It counts as lost, so the retry waits for the pause after a reconnection.
- A command that was written as its connection broke may have got through, so it uses its attempt. With
  `--retry-delay 0s` there's no pause, so that can happen on each connection that's accepted and closed.
- An outage that's there from the start counts from then. The first try for a connection gets a second
  even if `--outage-timeout` is less, and one that gets no answer can last 10 seconds.
- A vial isn't due during the pause after a fault, so an outage doesn't end the run for its sake until
  that's over.
- Once an outage is drawing out a passed check's wait, its timeout ends the run even if other readings are
  still awaited. A loss that's noticed only after the wait's end, as during a slow save, draws it out too.
- A log that isn't being read holds the run up. Any lines or signal that came meanwhile are then heard before
  anything is injected or times out.
- A halted run waits for the readings that are on their way, and an interrupted one doesn't.
- If the report can't be saved during the run, that's logged and the run goes on. It's tried again
  every 30 seconds, and until then the file may call samples `valid` that no longer are.
- Even on a working disk, a report that a kill leaves behind can be one step out of date, so a `pending`
  vial with no attempts may have been injected.
- The report is UTF-8 with no byte-order mark, so Excel has to be told its encoding to show a `µ`.
- A batch's line break is reported before any fault in its values, and a heading can't have one either. An
  old report whose names have line breaks can't be resumed, since no batch that's accepted matches it.
- A standard's tolerance has to be under 100%, and a sample can't have one.
- A cell of the report that a spreadsheet would run as a formula gets a `'` in front. A reading never
  does. An old report's cells are copied as they are, so one that was typed in by hand gets none.
- A reason that's all white space, of any alphabet, is blank. Any other is recorded as it was given.
- If no sample is outstanding, the refusal is `nothing to resume`, even if a reason is missing too.
- An old check's note has to give its limits in the program's own words, up to any `;`. So an empty note
  is refused, and so is `10.0` for `10`. A row with too few or too many cells is refused too.
- A dry run doesn't notice that the new report's path is taken. It exits with 2 if it can't print.
