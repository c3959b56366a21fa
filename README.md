# autosampler
Supervises a lab autosampler's batch. It injects vials while it collects earlier results, retries
faults and timeouts, halts when a standard or a blank fails, and reports which samples are valid.

## Try it
`stet build` writes the program to tmp/main. Here a pretend instrument jams once on vial 3, and reads
12% high on the standard in vial 8:

    python3 example/instrument.py 7000 example/batch.csv 3=fault 8=11.2 > /dev/null &
    sleep 1
    tmp/main example/batch.csv --instrument 127.0.0.1:7000 --report report.csv --retry-delay 1s

It logs each step on standard error, writes report.csv, and prints:

    standard 8 failed: 2 valid, 2 invalid, 3 passed, 1 failed, 2 not_run

| Option | Default | Meaning |
|-|-|-|
| `--instrument HOST:PORT` | required | Where the instrument listens |
| `--report FILE` | required | The report, which mustn't exist yet |
| `--retries N` | 2 | How many more attempts each vial gets after a fault or a timeout |
| `--inject-timeout TIME` | 5m | How long an injection may take |
| `--result-timeout TIME` | 30m | How long a reading may take after its injection |
| `--retry-delay TIME` | 30s | How long all injections pause after a fault or a reconnection |
| `--outage-timeout TIME` | 30m | How long to wait for an instrument that can't be reached |
| `--resume OLD` | | The batch's last report, whose outstanding samples are run again |
| `--reason TEXT` | | What was put right. It needs `--resume`, and can't be blank |
| `--dry-run` | | Checks the options, the batch and OLD, and lists the vials that would run |

It exits with 0 if every check passed and every sample is valid, 1 if a check failed, 2 if it
couldn't start, 3 if the final report couldn't be saved (it's then printed), and 4 if a vial gave no
reading or the instrument couldn't be reached. SIGINT, SIGTERM, SIGHUP or SIGQUIT ends it by that signal,
once the report is saved. A summary that can't be printed changes no exit code.

## The batch
A CSV file with a row for each vial, in the order of injection. `vial` is the position that the
instrument is sent, and each is listed once. Every sample needs a standard somewhere before it and
after it. Numbers have up to six decimal places, and no `<`. **No cell can hold a line break,** whether CR
or LF, in any column. That's what two lone `"`s make of the rows between them, so such a batch is refused.
Commas and quotes are fine in a quoted cell, as in `"North, 6"" pipe"`.

    vial,kind,name,expected,tolerance
    1,blank,Reagent water,,0.05
    2,standard,Nitrate 10 mg/L,10,5%
    3,sample,North well,,
    4,standard,Nitrate 10 mg/L,10,5%

Blanks and standards are *checks*. A standard has to read within its percentage of `expected`, and a
blank within its tolerance of zero. **A dirty blank is treated as a failed standard is.** Samples
overlap in the analyzer, but a check waits for the vials before it, and has to pass before the run
goes on. A sample that runs out of retries is left behind, and a check that does so halts the run.

A check can pass on a retry while an attempt that timed out still has no `RESULT` or `FAULT`. That one
could yet fail it, so the run doesn't end until one more `--result-timeout` has gone by, counted from
that attempt's timeout or from its late `INJECTED`. If that wait would end during an outage, it lasts
until the outage is over. The wait changes no status, and an interrupt ends it.

## The report
A CSV file with each vial's status, reading and history of attempts. It's saved before the first
injection and after each change, so even a kill or a power failure leaves one that lists every vial.
A reading that needs more than six decimal places is given as the instrument wrote it, here and in the
log. Any other is in plain form, so `10.500000000` and `1.05e1` are both `10.5`. A detection limit is
written the same way, right after its `<`, so `< 1.0e-2` is `<0.01` and `<5e-7` stays `<5e-7`.

If the instrument contradicts itself about an attempt, the history gives its first `RESULT` or `FAULT`,
the first later one that's worded differently, and the result that failed the check if that's neither,
as in `read 10, then fault (lamp), then read 12`. The row's note then ends with `conflicting replies`.

A sample can have two readings, if one that timed out comes after all. The first to be heard is the one that's
reported. If they're shown differently, its note says `readings differ`, whatever its status. That comes after
any other text, but before `conflicting replies`, joined by `; `.

| Status | Meaning |
|-|-|
| `valid` | A sample with a reading. The standards on both sides passed, as did every check before them |
| `invalid` | A sample that was tried since the last passing standard, in a run where a check failed |
| `unverified` | It has a reading, but the run ended before the check that settles it |
| `passed`, `failed` | A check's result |
| `no_reading` | It was tried, and no usable reading came |
| `not_run` | It was never tried |
| `pending` | Undecided when the report was saved. The run is still going, or was killed |

## Resuming a batch
Give the same batch, its last report as `--resume OLD`, and a new `--report`. OLD is never changed. If
its last run has a `failed` check, `--reason` is required. This goes on from the run above:

    python3 example/instrument.py 7000 example/batch.csv > /dev/null &
    sleep 1
    tmp/main example/batch.csv --instrument 127.0.0.1:7000 --report report2.csv \
      --resume report.csv --reason "new lamp"

The exit code and the summary are this run's alone, apart from the total at the end:

    the run is complete: 3 valid, 5 passed; 5 of 5 samples valid in all

To see which vials to top up, add `--dry-run`, with or without `--resume`. It prints a line for each,
such as `standard 2`, and exits with 0. It touches neither the instrument nor the new report's path.

A sample is *outstanding* unless OLD has a `valid` row for it, and a *set* is a whole unbroken stretch of
checks in the batch. These vials run, once each and in the batch's order:
- the set that opens the batch;
- each outstanding sample;
- on each side of that sample, the nearest set with a standard, and every blank between those two sets.

They run as an ordinary batch, with fresh retries. No run's checks validate or invalidate another's samples.

The new report has two more columns, `run` and `reason`. Every save has all of OLD's rows, cell for cell,
and then a row for each of this run's vials. An eight-column report's rows become run 1, with no reason.
The new report can be resumed in turn, and so can one that a kill left, whose `pending` rows stay so.

A resume is refused, with exit code 2 and before anything is created or connected, if:
- OLD can't be read, or has unknown headings or statuses, or its runs aren't numbered in order from 1;
- run 1's vials, kinds and names aren't the batch's, in order, or a later run's aren't those chosen above;
- a `passed` or `failed` check's note gives other limits than the batch's;
- a `passed` row isn't a check with a reading within its limits;
- a `valid` row isn't a sample with a reading, whose own run shows the standards on both sides, and every
  check before them, as `passed`;
- no sample is outstanding, so there's `nothing to resume`.

**What a report can't show** is up to you:
- Whether its run is still going. That looks just like a kill, so make sure that it has ended. A run that
  goes on could still take back a `valid`.
- Every hand edit. One that leaves the report consistent is accepted, such as a sample's changed reading, a
  failure rewritten as a pass with a good reading, or the removal of the whole last run.
- Whether it's the latest. An older report is accepted, and the new one then lacks the runs since. After
  exit code 3 the file may be out of date, so save the report that was printed, and resume that.

## The instrument
The instrument, or an adapter for it, listens on TCP and exchanges lines that end in LF.

| Line | Sent by | Meaning |
|-|-|-|
| `INJECT id vial` | supervisor | Inject this vial now. Each attempt has a new id |
| `INJECTED id` | instrument | It's in, and the sampler is ready for another |
| `RESULT id number` | instrument | Its reading, at any later time and in any order |
| `FAULT id reason` | instrument | The injection or its analysis failed |

A reading can have any number of decimal places, with or without an exponent, as in `2.3456789` or
`-5.5e-17`. A check is judged on all of its digits, and passes if it's exactly on a limit. The largest
reading that's taken is 9223372036854.775807, and the lowest is -9223372036854.775808.

A *below-detection* result, such as `<0.01`, is a reading too, so it needs no retry. It's `<`, any spaces
or tabs, and a detection limit, which is any such number above zero. The concentration could be anything
from zero to just under that limit, and a check passes only if all of that is within its limits. So **a
blank passes only if the limit is no more than its tolerance, and a standard always fails.** `<0`, `<=0.01`,
`<LOD`, `ND` and `>100` aren't numbers. An old report that says `not a number (<0.01)` keeps its statuses.

A line can have up to 4,096 bytes with its ending, and its words are separated by spaces or tabs. A
longer one that begins with `RESULT` and one of this run's ids is a result that isn't a number, so it
fails a check. Any other line is only logged, unless it's a damaged result.

A *damaged result* is a line, ended or cut short, whose first 4,096 bytes hold `RESULT`, any spaces or tabs,
and an attempt's whole id, but that isn't taken as that attempt's result. Its number is never trusted. Once a
check's attempt has had one, and has timed out or faulted with no proper `RESULT`, **the check fails** as
`not a number (its line was damaged)`. So a result that's sent again in time is judged as usual. For a
sample, it's as if the result was lost.

**Some damage can't be noticed,** since lines have no checksum:
- A result that's lost whole, has a wrong or missing byte in its `RESULT` or its id, has anything but spaces
  and tabs between them, or has them past its line's first 4,096 bytes. Its attempt just times out, so even a
  check is retried.
- Damage that leaves a proper line, as when `12` becomes `10`, or one attempt's id becomes another's. That's
  believed.
- A missing LF, for as long as the connection stays open and nothing follows. The rest could still come, so
  a check can be retried before that line is judged. The end of the run cuts it short.

The instrument has to take commands in order, and answer `FAULT` if it's busy, never queue one. A lost
connection is opened again, and the instrument should then use only the new one, for results that are
still owed too. The link has no authentication, so keep it on a network that you trust.

An *outage* begins when a connection is lost or can't be made. It uses no attempts: the run logs it and
tries again about once a second, while injections that were sent time out as usual. Once a lost
connection is back, nothing is injected for `--retry-delay`, so that owed results are heard first, and
the outage is over if it lasts through that pause. The run's first connection needs no pause. If an
outage has lasted for `--outage-timeout`, there's no connection, and a vial is due or the outage is drawing
out the wait for a passed check's overdue reading, the run ends with the statuses that an interrupt would
give, and says `the instrument couldn't be reached`.

## What's proved
These hold for every batch, and for any replies in any order. They're about calls that return, so they
don't rule out a panic. All but the last group are about a single run, and its own rows of the report.
The order of injections is the order in which they're requested, and the instrument is trusted to keep it.

**Readings**
- Every number in the range above is a reading, and it passes a check exactly when it's within the
  limits, counting all of its digits. Splitting its text into sign, digits and exponent is only tested.
- A result such as `<0.01` is a reading exactly when its number is in that range and above zero. It passes
  a check exactly when both zero and that number are within the check's limits. The spacing after the `<`
  is only tested. All that's said of a reading below holds for these too.
- Each line that's received is read, in order. A `RESULT` with single spaces, or single tabs, reaches the
  injection that it names, and one whose line is too long counts as not a number. Splitting the bytes into
  lines, keeping a long line's start, other spacing, and `INJECTED` and `FAULT` lines are only tested.
- A line that was cut short is never read as a reply. Once a check has had a damaged result, it's never
  injected again. That attempt fails it on a timeout or a fault, unless a proper result came first. Finding
  the damaged results in a line, and noticing that one was cut short, are only tested.
- A reply to another run is ignored, as long as that run's ids have another prefix. That each run picks a
  new prefix is only tested.
- News of one injection decides nothing of another. Its first result or fault is kept, even after a
  timeout, and gives way only to a result that fails the check.
- A result that's out of tolerance or isn't a number fails its check however late in the run it's heard,
  and the failure is never undone. No injection starts after that, and the connection is always read
  between a write to the log or the report and the next injection. That it's read to the end of what has
  arrived, up to 64 MB, is only tested, and nothing is heard once the run has ended.

**The schedule**
- No injection starts until the last one has been answered or has timed out, or during the pause after
  a fault. An attempt times out at its deadline, and no sooner. No vial is injected again once it has
  a reading, or more often than the retries allow, or out of order with a check. A good result doesn't
  count as a reading if its own attempt has already given a fault, or a result that isn't a number.
- Whenever a vial may be injected, the first such vial is. Each attempt gets one command, with its own id
  and position, and there are no other commands. After its first try for a connection, the run never asks
  to wait past the time when something is due.
- Nothing is injected without a connection, or during the pause after a reconnection. The run gives up on
  the instrument only when there's no connection, the outage has timed out, and a vial is due or the
  outage is drawing out a passed check's wait. A connection that closes during its pause doesn't start the
  outage afresh. Noticing that a connection is lost or back, and timing the outage and the pause from those
  moments, are only tested.
- Unless it's interrupted or gives up, the run goes on until a check halts it, or every vial has a reading
  or has had all of its retries. Even then it finishes its waits, including the extra one for a check that
  passed on a retry, which never runs out during an outage. Replies can change its records only a limited
  number of times, so they can't keep it going. That the waits and outages themselves end on time is only
  tested.

**The verdicts**
- A check has passed exactly when it has a reading, none of its results fails it, and none is awaited.
  Only a failing or a damaged result takes a pass back, so a late `INJECTED` doesn't.
- A sample is valid exactly when it has a reading, the standards on both sides have passed, and so
  has every check before them. When a check fails, exactly the samples that were tried since the last
  passing standard before it are invalid. Each of the other statuses is given exactly when it applies.
- A batch that's accepted has a standard on both sides of each sample, each position once, and limits
  that make sense. No cell of its file has a line break, so no row is hidden inside another. That its vials
  are the file's, and that a good file is accepted, are only tested.

**The report**
- It has a row for each vial, in order, with that vial's own status and reading. The reading has the
  value that was sent, with its `<` if it had one, and a failed check is never shown with one that would
  pass it. Once a vial has a reading, it stays the same unless a result fails the check.
- If two of a sample's attempts have readings that are 1e-14 or more apart, or only one of them has a `<`,
  its note says `readings differ`. Smaller differences, and that no other row says so, are only tested.
- The CSV text reads back as those rows, apart from the `'` that stops a spreadsheet from running a cell
  as a formula. If a reading is spelled like `-5.e-17`, with a point right before the `e`, that's checked on
  every save instead. Which cells get a `'` is only tested.
- A report is on disk before anything is injected, and no other text is ever saved. When the run ends
  or is interrupted, a last save is tried. The code chosen for the exit is then 3 exactly if that
  failed, and otherwise 1 exactly if a check failed, and 0 exactly if the run wasn't cut short and every
  vial is `valid` or `passed`. That each save has the latest news, and the exit itself, are only tested.

**Resuming**
- A resumed run has no sample that OLD calls valid, and has every other.
- The checks that are chosen for it are exactly those listed under "Resuming a batch", which give each
  sample a standard on both sides. That the run is given all of them, in that order, is only tested.
- OLD is accepted only if each `valid` row has a reading and lies between passed standards of its own run,
  with every check between them passed, and each `passed` row is a check within the batch's limits. A
  failed check in its last run needs a reason. Reading a row's kind and reading from its cells, the other
  refusals, and that all of the program's own reports are accepted, are only tested.
- Every save has OLD's rows, cell for cell, and then this run's rows, with the next run number and the
  reason. The headings, and that the two parts read as one table, are only tested.
- A dry run or a refused resume saves nothing and connects to nothing.

The rest is only tested: the options, the connection and its lines, signals, the log, the summary, a dry
run's list, the report's kinds, other notes, histories and conflicts, and what a kill or a failing disk leaves.
Tests play the instrument, with generated readings, spacing, damage, contradictions, faults, outages, kills,
disk failures and chains of resumes, and the scripts in test/ use real sockets, signals and a log that's
held up.
