# autosampler
This program supervises a lab's autosampler as it works through a batch of vials, often overnight. It has the
instrument inject each vial, collects the readings as they come, and retries faults and timeouts. If a standard or a
blank fails, it halts the run. However the run ends, it leaves a report that says which samples' results are valid.

An analyst needs the first five sections, from [Try it](#try-it) to [Limits to know about](#limits-to-know-about).
After those come [what's proved](#whats-proved), [what's only tested](#whats-only-tested) and the
[fine points](#fine-points), which include the instrument's protocol.

## Try it
Run these commands in the project's folder. They build the program, start a pretend instrument in Python, and run a
batch of ten vials. The instrument jams once on vial 3, and reads 12% high on the standard in vial 8.

    stet build
    python3 example/instrument.py 7000 example/batch.csv 3=fault 8=11.2 > /dev/null &
    sleep 1
    tmp/main example/batch.csv --instrument 127.0.0.1:7000 --report report.csv --retry-delay 1s

The program logs each step on standard error, and then prints this summary:

    standard 8 failed: 2 valid, 2 invalid, 3 passed, 1 failed, 2 not_run

It also writes report.csv, which you have to remove before you try this again. Samples 3 and 4 are valid, since the
standards on both sides of them passed. Samples 6 and 7 aren't, and nothing was injected after vial 8.

    vial,kind,name,status,reading,note,attempts,history
    1,blank,Reagent water,passed,0,expected 0 within 0.05,1,read 0
    2,standard,Nitrate 10 mg/L,passed,10,expected 10 within 5%,1,read 10
    "3","sample","North well","valid","2.5","","2","fault (needle blocked); read 2.5"
    4,sample,South well,valid,2.5,,1,read 2.5
    5,standard,Nitrate 10 mg/L,passed,10,expected 10 within 5%,1,read 10
    6,sample,Creek inlet,invalid,2.5,standard 8 failed,1,read 2.5
    7,sample,Creek outlet,invalid,2.5,standard 8 failed,1,read 2.5
    8,standard,Nitrate 10 mg/L,failed,11.2,expected 10 within 5%,1,read 11.2
    9,sample,Reservoir,not_run,,standard 8 failed,0,
    10,standard,Nitrate 10 mg/L,not_run,,standard 8 failed,0,

## Running a batch
A batch is a CSV file with a row for each vial, in the order of injection.

    vial,kind,name,expected,tolerance
    1,blank,Reagent water,,0.05
    2,standard,Nitrate 10 mg/L,10,5%
    3,sample,North well,,
    4,standard,Nitrate 10 mg/L,10,5%

The `vial` column has the position that the instrument is sent, and each position is listed once. Every sample needs a
standard somewhere before it and after it. Numbers have up to six decimal places, and no `<`. Commas and quotes are
fine in a quoted cell, as in `"North, 6"" pipe"`. **No cell can hold a line break,** whether CR or LF, in any column.
Two lone `"`s, typed as ditto marks, would make one cell of the rows between them, so such a batch is refused.

Blanks and standards are called *checks*. A standard has to read within its percentage of `expected`, and a blank has
to read within its tolerance of zero. A check that fails halts the run, and is never retried. **A dirty blank is
treated as a failed standard is.** A result such as `<0.01` passes a blank only if that limit is no more than the
blank's tolerance, and it always fails a standard.

Samples overlap in the analyzer, but a check waits for the vials before it, and has to pass before the run goes on. A
sample that runs out of retries is left behind. A check that runs out of them halts the run, and leaves the samples
that were waiting for it `unverified`.

Give the program the batch's file and these options:

| Option | Default | Meaning |
|-|-|-|
| `--instrument HOST:PORT` | required | Where the instrument listens |
| `--report FILE` | required | The report, which mustn't exist yet |
| `--retries N` | 2 | How many more attempts each vial gets after a fault or a timeout |
| `--inject-timeout TIME` | 5m | How long an injection may take |
| `--result-timeout TIME` | 30m | How long a reading may take after its injection |
| `--retry-delay TIME` | 30s | How long all injections pause after a fault or a reconnection |
| `--outage-timeout TIME` | 30m | How long to wait for an instrument that can't be reached |
| `--resume OLD` | | The batch's last report, whose outstanding samples are run again |
| `--reason TEXT` | | What was put right. It needs `--resume`, and can't be blank |
| `--dry-run` | | Checks the options, the batch and OLD, and lists the vials that would run |

To stop a run, press Ctrl-C. On SIGINT, SIGTERM, SIGHUP or SIGQUIT, the program saves its report and then ends by that
signal. Otherwise it exits with one of these codes, even if its summary can't be printed.

| Code | Meaning |
|-|-|
| 0 | Every check passed, and every sample is valid. |
| 1 | A check failed. |
| 2 | The run couldn't start. |
| 3 | The final report couldn't be saved, so it was printed. |
| 4 | A vial gave no reading, or the instrument couldn't be reached. |

## Reading the report
The report gives each vial's status, reading and history of attempts. It's saved before the first injection and after
each change, so even a kill or a power failure leaves one that lists every vial.

| Status | Meaning |
|-|-|
| `valid` | The sample has a reading. The standards on both sides passed, as did every check before them. |
| `invalid` | A check failed, and the sample was tried since the last passing standard before that. |
| `unverified` | The vial has a reading, but the run ended before the check that settles it. |
| `passed`, `failed` | This is a check's result. |
| `no_reading` | The vial was tried, and no usable reading came. |
| `not_run` | The vial was never tried. |
| `pending` | The vial was undecided when the report was saved. The run is still going, or was killed. |

Look at a row's history if its note has one of these warnings, since neither changes its status:
- `readings differ` means that two of a sample's attempts gave different readings, because one that had timed out came
  after all. The first to be heard is the one that's reported.
- `conflicting replies` means that the instrument contradicted itself about one attempt.

## Resuming a batch
To run the samples that aren't valid yet, give the same batch, its last report as `--resume OLD`, and a new `--report`.
If OLD's last run has a `failed` check, you also have to give a `--reason`. This example goes on from the one above:

    python3 example/instrument.py 7000 example/batch.csv > /dev/null &
    sleep 1
    tmp/main example/batch.csv --instrument 127.0.0.1:7000 --report report2.csv \
      --resume report.csv --reason "new lamp"

The exit code and the summary are this run's alone, apart from the total at the end:

    the run is complete: 3 valid, 5 passed; 5 of 5 samples valid in all

A sample is *outstanding* unless OLD has a `valid` row for it, and a *set* is a whole unbroken stretch of checks in the
batch. These vials run, once each and in the batch's order:
- the set that opens the batch;
- each outstanding sample;
- on each side of that sample, the nearest set with a standard, and every blank between those two sets.

They run as an ordinary batch, with fresh retries. No run's checks validate or invalidate another's samples.

To see which vials to top up, add `--dry-run`, with or without `--resume`. It prints a line for each, such as
`standard 2`, and exits with 0. It touches neither the instrument nor the new report's path.

OLD is never changed. The new report has all of OLD's rows, cell for cell, and then a row for each of this run's vials.
It has two more columns, `run` and `reason`, and an eight-column report's rows become run 1, with no reason. The new
report can be resumed in turn, and so can one that a kill left, whose `pending` rows stay so.

## Limits to know about
**In a run**
- Of two closing standards in a row, the first alone settles the samples. They stay `valid` if the second fails.
- A result that comes after its run has ended is lost, even a check's failure. A resumed run ignores it.
- Nothing stops two live runs from sharing an instrument, or a report's path once the first's file has been moved.
- The instrument must never queue a command, and one that does isn't noticed.
- The link to the instrument has no authentication, so keep it on a network that you trust.
- The instrument's lines have no checksum, so [some damage to them can't be noticed](#damaged-results).
- After 64 MB of backlog from the instrument, the run goes on by what it has read. So a vial can be injected while a
  failure is still unread behind such a flood.

**In a resume**
- A report can't show whether its run is still going, since that looks just like a kill. Make sure that it has ended,
  because a run that goes on could still take back a `valid`.
- A report can't show whether it's the latest. An older one is accepted, and the new one then lacks the runs since.
  After exit code 3 the file may be out of date, so save the report that was printed, and resume that.
- A hand edit that leaves the report consistent is accepted, such as a sample's changed reading, a failure rewritten as
  a pass with a good reading, or the removal of the whole last run.
- The limits of a check that hasn't passed or failed can be changed before a resume.
- A reason that isn't UTF-8 is garbled.

## What's proved
The compiler proves the rules below for every batch, and for any replies in any order. They're about calls that return,
so they don't rule out a panic. The order of injections is the order in which they're requested, and the instrument is
trusted to keep it. All but the last group are about a single run, and its own rows of the report.

A proof takes on trust the jobs around it that are [only tested](#whats-only-tested). That list has the same groups.

**The verdicts**
- A sample is valid exactly when it has a reading, the standards on both sides have passed, and so has every check
  before them.
- When a check fails, exactly the samples that were tried since the last passing standard before it are invalid. Each
  of the other statuses is given exactly when it applies.
- A check has passed exactly when it has a reading, none of its results fails it, and none is awaited. Only a failing
  or a damaged result takes a pass back, so a late `INJECTED` doesn't.
- A batch that's accepted has a standard on both sides of each sample, each position once, and limits that make sense.
  No cell of its file has a line break, so no row is hidden inside another.

**Readings**
- Every number in [the range](#readings) is a reading, and it passes a check exactly when it's within the limits,
  counting all of its digits.
- A result such as `<0.01` is a reading exactly when its number is in that range and above zero. It passes a check
  exactly when both zero and that number are within the check's limits. All that's said of a reading holds for it too.
- A result that's out of tolerance or isn't a number fails its check however late in the run it's heard, and the
  failure is never undone. No injection starts after that, and the connection is always read between a write to the
  log or the report and the next injection.
- Each line that's received is read, in order. A `RESULT` with single spaces, or single tabs, reaches the injection
  that it names, and one whose line is too long counts as not a number.
- A line that's known to be cut short is never read as a reply. Once a check's damaged result has been found, that
  check is never injected again. The attempt fails it on a timeout or a fault, unless a proper result came first.
- A reply to another run is ignored, as long as that run's ids have another prefix.
- News of one injection decides nothing of another. Its first result or fault is kept, even after a timeout, and gives
  way only to a result that fails the check.

**The schedule**
- No injection starts until the last one has been answered or has timed out, or during the pause after a fault. An
  attempt times out at its deadline, and no sooner.
- No vial is injected again once it has a reading, or more often than the retries allow, or out of order with a check.
  A good result doesn't count as a reading if its own attempt has already given a fault, or a result that isn't a
  number.
- Whenever a vial may be injected, the first such vial is. Each attempt gets one command, with its own id and position,
  and there are no other commands.
- After its first try for a connection, the run never asks to wait past the time when something is due.
- Nothing is injected without a connection, or during the pause after a reconnection. A connection that closes during
  its pause doesn't start the outage afresh.
- The run gives up on the instrument only when there's no connection, the outage has timed out, and a vial is due or
  the outage is drawing out a passed check's [grace period](#late-replies).
- Unless it's interrupted or gives up, the run goes on until a check halts it, or every vial has a reading or has had
  all of its retries. Even then it finishes its waits, including a passed check's grace period, which never runs out
  during an outage.
- Replies can change the run's records only a limited number of times, so they can't keep it going.

**The report**
- It has a row for each vial, in order, with that vial's own status and reading. The reading has the value that was
  sent, with its `<` if it had one, and a failed check is never shown with one that would pass it.
- Once a vial has a reading, it stays the same unless a result fails the check.
- If two of a sample's attempts have readings that are 1e-14 or more apart, or only one of them has a `<`, its note
  says `readings differ`.
- The CSV text reads back as those rows, apart from the `'` that stops a spreadsheet from running a cell as a formula.
  If a reading is spelled like `-5.e-17`, with a point right before the `e`, that's checked on every save instead.
- A report is on disk before anything is injected, and no other text is ever saved. When the run ends or is
  interrupted, a last save is tried.
- The code chosen for the exit is 3 exactly if that last save failed. Otherwise it's 1 exactly if a check failed, and 0
  exactly if the run wasn't cut short and every vial is `valid` or `passed`.

**Resuming**
- A resumed run has no sample that OLD calls valid, and has every other.
- The checks that are chosen for it are exactly those listed under [Resuming a batch](#resuming-a-batch), which give
  each sample a standard on both sides.
- OLD is accepted only if each `valid` row has a reading and lies between passed standards of its own run, with every
  check between them passed, and each `passed` row is a check within the batch's limits. A failed check in its last run
  needs a reason.
- Every save has OLD's rows, cell for cell, and then this run's rows, with the next run number and the reason.
- A dry run or a refused resume saves nothing and connects to nothing.

## What's only tested
Whatever isn't listed above is only tested. The tests play the instrument, with generated readings, spacing, damage,
contradictions, faults, outages, kills, disk failures and chains of resumes. The scripts in test/ use real sockets,
real signals and a log that's held up. They check the following.

**The verdicts**
- A good batch file is accepted, and the batch's vials are the file's.

**Readings**
- The connection is read to the end of what has arrived, up to 64 MB, before each injection.
- The bytes are split into lines, a long line's start is kept, and a line that was cut short is noticed.
- `INJECTED` and `FAULT` lines are understood, and so is any other spacing, including that after a `<`.
- A number's text is split into its sign, digits and exponent.
- The damaged results in a line are found.
- Each run picks a new prefix for its ids.

**The schedule**
- The connection is made, its loss and return are noticed, and the outage and the pause are timed from those moments.
- The waits and the outages themselves end on time.

**The report**
- Each save has the latest news, and a kill or a failing disk leaves a report with every vial.
- A note says `readings differ` for smaller differences too, and no other row says so.
- The kinds, the other notes, the histories and the conflicts are right, and the right cells get a `'`.

**Resuming**
- The resumed run is given all of the checks that were chosen, in their order.
- An old row's kind and reading are read from its cells.
- The [other refusals](#refused-resumes) are made, and all of the program's own reports are accepted.
- The new report has its headings, and its old and new rows read as one table.

**The command**
- The options and signals work as described, and the program exits with the code that was chosen.
- The log, the summary and a dry run's list are right.

To check all of this yourself, run `stet prove --thorough` and then `stet test --thorough --scripts`.

## Fine points
NOTES.md has the rules for rarer cases than these.

### The instrument's protocol
The instrument, or an adapter for it, listens on TCP and exchanges lines that end in LF.

| Line | Sent by | Meaning |
|-|-|-|
| `INJECT id vial` | supervisor | Inject this vial now. Each attempt has a new id. |
| `INJECTED id` | instrument | The vial is in, and the sampler is ready for another. |
| `RESULT id number` | instrument | This is its reading, which may come at any later time and in any order. |
| `FAULT id reason` | instrument | The injection or its analysis failed. |

The instrument has to take commands in order, and answer `FAULT` if it's busy. A lost connection is opened again, and
the instrument should then use only the new one, even for the results of earlier injections.

A line can have up to 4,096 bytes with its ending, and its words are separated by spaces or tabs. A longer one that
begins with `RESULT` and one of this run's ids is a result that isn't a number, so it fails a check. Any other line is
only logged, unless it's a damaged result.

### Readings
A reading can have any number of decimal places, with or without an exponent, as in `2.3456789` or `-5.5e-17`. A check
is judged on all of its digits, and passes if it's exactly on a limit. The largest reading that's taken is
9223372036854.775807, and the lowest is -9223372036854.775808.

A *below-detection* result, such as `<0.01`, is a reading too, so it needs no retry. It's `<`, any spaces or tabs, and
a detection limit, which is any such number above zero. The concentration could be anything from zero to just under
that limit, and a check passes only if all of that is within its limits. `<0`, `<=0.01`, `<LOD`, `ND` and `>100` aren't
numbers. An old report that says `not a number (<0.01)` keeps its statuses.

The report and the log give a reading as the instrument wrote it if it needs more than six decimal places. Any other is
in plain form, so `10.500000000` and `1.05e1` are both `10.5`. A detection limit is written the same way, right after
its `<`, so `< 1.0e-2` is `<0.01` and `<5e-7` stays `<5e-7`.

### Late replies
A check can pass on a retry while an attempt that timed out still has no `RESULT` or `FAULT`. That attempt could yet
fail the check, so the run doesn't end until the attempt's *grace period* has. That's one more `--result-timeout`,
counted from the attempt's timeout or from its late `INJECTED`. If it would end during an outage, it lasts until the
outage is over. A grace period changes no status, and an interrupt ends it.

If the instrument contradicts itself about an attempt, the history gives its first `RESULT` or `FAULT`, the first later
one that's worded differently, and the result that failed the check if that's neither. An example is
`read 10, then fault (lamp), then read 12`. The row's note then ends with `conflicting replies`.

A sample's note says `readings differ`, whatever its status, if two of its attempts' readings are shown differently.
That comes after any other text, but before `conflicting replies`, and they're joined by `; `.

### Damaged results
A *damaged result* is a line, ended or cut short, whose first 4,096 bytes hold `RESULT`, any spaces or tabs, and an
attempt's whole id, but that isn't taken as that attempt's result. Its number is never trusted. Once a check's attempt
has had one, and has timed out or faulted with no proper `RESULT`, **the check fails** as
`not a number (its line was damaged)`. So a result that's sent again in time is judged as usual. For a sample, it's as
if the result was lost.

Some damage can't be noticed:
- A result may be lost whole, have a wrong or missing byte in its `RESULT` or its id, have anything but spaces and tabs
  between them, or have them past its line's first 4,096 bytes. Its attempt just times out, so even a check is retried.
- Damage that leaves a proper line is believed, as when `12` becomes `10`, or one attempt's id becomes another's.
- A missing LF goes unnoticed for as long as the connection stays open and nothing follows. The rest could still come,
  so a check's timeout doesn't cut that line short, and the check can be retried before the line is judged. The end of
  the run does cut it short.

### Outages
An *outage* begins when a connection is lost or can't be made, and it uses no attempts. The run logs it and tries again
about once a second, while injections that were sent time out as usual. Once a lost connection is back, nothing is
injected for `--retry-delay`, so that the results which were held back are heard first. The outage is over if the
connection lasts through that pause. The run's first connection needs no pause.

The run gives up if an outage has lasted for `--outage-timeout`, there's no connection, and a vial is due or the outage
is drawing out a passed check's grace period. It then ends with the statuses that an interrupt would give, and says
`the instrument couldn't be reached`.

### Refused resumes
A resume is refused, with exit code 2 and before anything is created or connected, if:
- OLD can't be read, or has unknown headings or statuses, or its runs aren't numbered in order from 1;
- run 1's vials, kinds and names aren't the batch's, in order, or a later run's aren't those that a resume chooses;
- a `passed` or `failed` check's note gives other limits than the batch's;
- a `passed` row isn't a check with a reading within its limits;
- a `valid` row isn't a sample with a reading, whose own run shows the standards on both sides, and every check before
  them, as `passed`;
- no sample is outstanding, so there's `nothing to resume`.
