# Reviews

## 2027-01-06, at 41722e4
**No bug found.**

### What was tried
All of it ran through the built program, over real sockets.
- The ticket's cases a to d, README.md's two examples, and about 45 odd results, each as a sample and as a
  blank, with a resume: every sort of `<`, the range's top, huge exponents and thousands of digits.
- 1,000 random batches, each resumed up to three times, with faults, failing checks, and quotes, formulas and
  line breaks in their text. The injections, statuses, readings, exit codes and carried rows all matched a
  model that was written for this review.
- Late, repeated and conflicting replies, reset connections, a failure owed across a reconnection, the four
  signals, a kill, `nohup`, a suspended process, and output that's full, closed or never read.
- Odd batches, options and paths. A report whose folder was moved during the run. An old report cut at every
  byte, doubled, edited, or reached through a link.
- 2,000 samples that all read `<5.e-7`, which took 20 s.

### For the owner to decide
Each of these was seen, and could hurt a user, but follows a rule or a gap in README.md or NOTES.md. The batch
is `B0 S1 W1 W2 S2`, with `W3 S3` added in 5, 6 and 7. A standard is 10 within 5%, and the blank is within 0.05.

1. **A standard's failing result is retried if its line is damaged.** S2 sends `RESULT id 12`, and the connection
   drops before the LF. If the instrument doesn't send it again, S2 is retried and passes. The exit is 0, W1 and W2
   are `valid`, and the history says `reading timed out; read 10`. A stray NUL before `RESULT` ends the same way,
   and so does `RESULT id<0.01` with no space. Should a damaged line that has a check's id fail it?
2. **The wait for a passed check's overdue reading runs out even with no connection.** S2's first reading times
   out, its retry passes, and the instrument then can't be reached. Nothing could have been heard during that
   wait, yet the run is `complete`, with exit 0. Should the wait count only while it's connected?
3. **A sample can be `valid` at `<0.01` though it also read 50.** W1's first reading times out, its retry reads
   `<0.01`, and then the first reads 50. The exit is 0 and the note is empty, so only the history shows the 50.
   Should two attempts that disagree get a note, as two replies to one attempt do?
4. **Of two closing standards in a row, the first alone settles the samples.** Put a standard right after S2, and
   have it read 12. The exit is 1, but W1 and W2 are `valid`, and a resume says `nothing to resume`. That's what
   SPEC.md says, but a lab that closes with a low and a high standard may want both to pass.
5. **A resume trusts a report that's out of date.** The report's folder is moved during W3, and a late result
   then fails S2. The exit is 3, and the printed report has W1 and W2 as `invalid`. Resuming the moved file needs
   no reason, loses that failure, and ends with `3 of 3 samples valid in all`.
6. **The limits of a check that wasn't reached can change before a resume.** After S2 fails, change S3's 5% to
   50%. The resume is accepted, and S3 passes on 14. Only its note shows the change.
7. **An instrument that queues a command isn't noticed.** With `--retries 0`, W2's injection times out. Its
   `INJECTED` and `RESULT` come after S2 has passed, and then S3 fails. W2 is `valid`, with no note and no trace
   of the timeout. README.md forbids queueing, but should a sample that's confirmed so late be marked?
8. **Some damage to an old report is accepted.** Changing `failed` to `no_reading` lifts the need for `--reason`,
   though the row still reads 12. A file that's cut inside its last cell is taken too, with `read 1` for `read 12`.
9. **A blank within 0.05 halts the run on `<0.1`.** That's still the open question in NOTES.md.

## 2027-01-06, at e0cfbcf
**One small bug found.** This review looked where the one above didn't. The checks have the same limits.

### The bug: an injection starts after a standard's failure has arrived, if the log is held up
**Input.** The batch is `S1 W1 S2 W2 W3 S3`, with `--result-timeout 1s`. Standard error goes to a pipe that
isn't being read yet, as with a pager. The instrument answers at once, with 10 or 3, except as follows.
1. S2's first attempt gets only `INJECTED`. It times out, and the retry reads 10.
2. W2 gets `INJECTED` and `RESULT`. Right behind them come 3,000 lines such as `TRACE 1 0.0123456`, which fill
   the pipe. If the log has filled it already, one such line is enough, sent 0.3 ms after the `RESULT`.
3. Half a second later, S2's first attempt gets `RESULT id 12`. W3 hasn't been requested, and the instrument's
   socket shows that line as delivered.
4. Two seconds after that, the pipe is read.

**The right answer** is that W3 is never injected, and is `not_run`. SPEC.md says that when a standard fails, no
queued injection starts, as does rule 3 of NOTES.md. README.md says that what has arrived is heard before each
injection.

**What it did.** It sent W3's `INJECT` over two seconds after the failure had arrived, in 10 tries of 10, and in
6 of 6 with the one line. The log has `sample W3, attempt 1: injection requested` and then
`standard S2, attempt 1: read 12, which fails and halts the run`. The exit is 1, and W1, W2 and W3 are
`invalid`. So it wastes one injection of a sample, but calls nothing valid that isn't.

### What was tried
All of it ran through the built program, over real sockets.
- 500 random batches, in 1,127 runs with their resumes, whose replies came around their deadlines or never,
  with closed and half-closed connections, signals and kills at random moments, and NULs, CRs and invalid UTF-8
  in faults. The order, attempts, readings, `valid` rows, exit codes and carried rows kept to the rules.
- A real terminal: Ctrl-C once and twice, a hang-up, and Ctrl-S with a late failure. A failure and a signal at
  the same moment, a file size limit, IPv6, and an instrument that echoes its commands.
- Batches with a byte-order mark, CRLF, UTF-16, empty rows, and extra or doubled columns. Near misses of
  `--dry-run`, such as `--reason --dry-run`, and the longest timeouts.
- 1,001 vials resumed 30 times. The last run, whose report has 31,031 rows, took 10 s.

### For the owner to decide
Each of these was seen, and could hurt a user, but the documents leave room for it. The batch is
`B0 S1 W1 W2 S2`, with `W3 S3` added in 10.

10. **A restart loses a late failure.** S2's first reading times out, its retry passes, and the run is interrupted
    during W3. The instrument sends that first reading, 12, to the resumed run, which logs it as `ignored`. The
    exit is 0, with `3 of 3 samples valid in all`. Should samples get a note while their check still owes a result?
11. **Ditto marks can drop vials from a batch.** In `S1 W1 W2 S2 W3 S3`, type a lone `"` as the names of W2 and W3.
    That's valid CSV, with S2's and W3's rows inside W2's name. Neither is injected or gets a row, and the run is
    `complete`, with exit 0. Should a line break in a name be refused, or warned of?
12. **A standard that's slow to inject can get a second chance with no reason.** S2's injection times out, and both
    retries get `FAULT busy`. The run exits with 4 at once, despite a result timeout of 30m, and misses the 12 that
    comes 0.4 s later. The resume needs no reason. Should the run wait for that reading, as it does after a pass?
13. **A run that's still going overwrites another's report.** Rename r.csv to old.csv during a run, and resume that
    with `--report r.csv`. S2 fails there. Then stop the first run. Its last save replaces r.csv, and no report
    has the failure. Should a save refuse a file that isn't its own?
14. **Two runs can share one instrument,** if it accepts two connections. Start the batch twice, with different
    reports. Each vial is injected twice. S2 reads 12 for one run and then 10 for the other, which exits with 0.
15. **Repeating a resume's command skips the reason.** Resume r1.csv into r2.csv, where S2 fails. Run that command
    again with only `--report` changed. It needs no reason, exits with 0, and its report has no trace of the failure.
16. **A reason that isn't UTF-8 is accepted and garbled.** A Latin-1 `µ` in `--reason` is saved as U+10FEB5.
