# Reviews

## 2027-01-06, at 41722e4
**No bug found.**

### What was tried
All of it ran through the built program, over real sockets.
- The ticket's cases a to d, README.md's two examples, and about 45 odd results, each as a sample and as a
  blank, with a resume: every sort of `<`, the range's top, huge exponents and thousands of digits.
- 1,000 random batches, each resumed up to three times, with faults, failing checks, and quotes, formulas and
  line breaks in their text. The injections, statuses, readings, exit codes and carried rows all matched a
  model that was written for this review.
- Late, repeated and conflicting replies, reset connections, a failure owed across a reconnection, the four
  signals, a kill, `nohup`, a suspended process, and output that's full, closed or never read.
- Odd batches, options and paths. A report whose folder was moved during the run. An old report cut at every
  byte, doubled, edited, or reached through a link.
- 2,000 samples that all read `<5.e-7`, which took 20 s.

### For the owner to decide
Each of these was seen, and could hurt a user, but follows a rule or a gap in README.md or NOTES.md. The batch
is `B0 S1 W1 W2 S2`, with `W3 S3` added in 5, 6 and 7. A standard is 10 within 5%, and the blank is within 0.05.

1. **A standard's failing result is retried if its line is damaged.** S2 sends `RESULT id 12`, and the connection
   drops before the LF. If the instrument doesn't send it again, S2 is retried and passes. The exit is 0, W1 and W2
   are `valid`, and the history says `reading timed out; read 10`. A stray NUL before `RESULT` ends the same way,
   and so does `RESULT id<0.01` with no space. Should a damaged line that has a check's id fail it?
2. **The wait for a passed check's overdue reading runs out even with no connection.** S2's first reading times
   out, its retry passes, and the instrument then can't be reached. Nothing could have been heard during that
   wait, yet the run is `complete`, with exit 0. Should the wait count only while it's connected?
3. **A sample can be `valid` at `<0.01` though it also read 50.** W1's first reading times out, its retry reads
   `<0.01`, and then the first reads 50. The exit is 0 and the note is empty, so only the history shows the 50.
   Should two attempts that disagree get a note, as two replies to one attempt do?
4. **Of two closing standards in a row, the first alone settles the samples.** Put a standard right after S2, and
   have it read 12. The exit is 1, but W1 and W2 are `valid`, and a resume says `nothing to resume`. That's what
   SPEC.md says, but a lab that closes with a low and a high standard may want both to pass.
5. **A resume trusts a report that's out of date.** The report's folder is moved during W3, and a late result
   then fails S2. The exit is 3, and the printed report has W1 and W2 as `invalid`. Resuming the moved file needs
   no reason, loses that failure, and ends with `3 of 3 samples valid in all`.
6. **The limits of a check that wasn't reached can change before a resume.** After S2 fails, change S3's 5% to
   50%. The resume is accepted, and S3 passes on 14. Only its note shows the change.
7. **An instrument that queues a command isn't noticed.** With `--retries 0`, W2's injection times out. Its
   `INJECTED` and `RESULT` come after S2 has passed, and then S3 fails. W2 is `valid`, with no note and no trace
   of the timeout. README.md forbids queueing, but should a sample that's confirmed so late be marked?
8. **Some damage to an old report is accepted.** Changing `failed` to `no_reading` lifts the need for `--reason`,
   though the row still reads 12. A file that's cut inside its last cell is taken too, with `read 1` for `read 12`.
9. **A blank within 0.05 halts the run on `<0.1`.** That's still the open question in NOTES.md.
