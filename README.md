# machine-time

machine-time is for an agency that does many clients' work on one Linux workstation. It measures the
processor time and memory that each client's campaigns use, and splits the machine's monthly cost among
them, to the cent. Its statements give the evidence behind each share. Use that has no evidence goes to
overhead, which the agency pays.

## Try it
You need Linux 5.15 or later. Build the program in this folder, and put it on your PATH.

    stet release -o out/machine-time
    export PATH="$PWD/out:$PATH"

These commands add two campaigns to a new ledger called books. They start one busy job for soda and
one that both campaigns share, record them for five seconds, and split a cost of 100.00. The jobs stop
by themselves.

    cd "$(mktemp -d)"
    machine-time books campaign soda --client Fizz
    machine-time books campaign boots --client Stride
    MACHINE_TIME_CAMPAIGN=soda timeout 7 yes > /dev/null &
    MACHINE_TIME_CAMPAIGN=soda,boots timeout 7 yes > /dev/null &
    machine-time books record yes --every 1s --count 5
    machine-time books statement "$(date -u +%Y-%m)" --cost 100

Paste them in together, so that the jobs are still running when the recorder starts. The last one
prints a statement like this.

    Machine time for 2027-01 (UTC)

    Cost          100.00
      Processor   70.00 (70%) for 10.31 CPU seconds
      Memory      30.00 for 0.76 MiB-hours
    Measured      0.00 of 744 hours, in 5 intervals
    Measurements  SHA-256 6b97a2df9d78291c812e767637b3c5f5c8eee41987782a83187e26bd3c1cac9a

    Campaign  Client  CPU seconds  MiB-hours  Processor  Memory   Total
    soda      Fizz           7.50       0.00      50.88    0.06   50.94
    boots     Stride         2.50       0.00      16.93    0.02   16.95
    overhead                 0.32       0.76       2.19   29.92   32.11
    Total                   10.31       0.76      70.00   30.00  100.00

    Evidence for soda
      CPU seconds  MiB-hours  Share  Application  Evidence
             5.00       0.00    all  yes          tag: soda
             2.50       0.00    1/2  yes          tag: soda
             0.00       0.00    all  timeout      tag: soda
             0.00       0.00    1/2  timeout      tag: soda

    Evidence for boots
      CPU seconds  MiB-hours  Share  Application  Evidence
             2.50       0.00    1/2  yes          tag: boots
             0.00       0.00    1/2  timeout      tag: boots

    Evidence for overhead
      CPU seconds  MiB-hours  Share  Application  Evidence
             0.32       0.76    all               the rest of the machine

The month, its hours and the SHA-256 will vary. So will the seconds, the MiB-hours and each share,
which depend on what else your machine is doing. The total is always 100.00, and soda should pay about
three times what boots does. Overhead has nearly all the memory, since `yes` uses almost none.

## Billing a month
Each command's first argument is the ledger, a folder that the program makes and keeps private. The
examples from here on are for an imagined agency, so use your own names, folders and month.

First add the campaigns, with their clients and project folders. `campaigns` lists them.

    machine-time books campaign soda --client Fizz --folder /jobs/soda
    machine-time books campaign boots --client Stride --folder /jobs/boots
    machine-time books campaigns

Then give the recorder the applications that do the work, and leave it running. Run it as root to see
other users' evidence.

    machine-time books record blender ffmpeg

Every 10 seconds (`--every`), it samples those applications, any process but itself that has a tag, and
all that they start, until it gets Ctrl-C, SIGTERM or SIGHUP. Each process's interval is assigned by
the first of these that it has:

1. A **tag**, as in `MACHINE_TIME_CAMPAIGN=soda blender`. Put commas between several campaigns.
2. **Open files** in project folders. A helper is divided equally among the campaigns it has open.
3. A **working folder** in a project folder.
4. A **parent**, or a more distant ancestor, that has any of these.

Use without evidence goes to overhead, and so does whatever else the machine ran.

Ask for a statement at any time, with what the machine cost that month.

    machine-time books statement 2027-01 --cost 1200.01
    machine-time books statement 2027-01 --cost 1200.01 --client Fizz
    machine-time books evidence 2027-01 > evidence.csv

By default, 70% of the cost is for the processor (`--cpu-percent`), and the rest is for memory. With
`--client`, a statement lists no other client or campaign, within the
[limits on hiding names](NOTES.md#hiding-names). `evidence` prints CSV that goes down to each process,
period and file.

## Correcting an assignment
The shares are worked out afresh for each statement, so a correction never touches what was measured.

To correct an assignment, pick the use by `--process` (as the CSV names it), `--application` or
`--tag`, and if you like by `--from` and `--until`. Then ask for the statement again. It lists the
corrections, and its SHA-256 of the measurements stays the same unless more have been recorded.

    machine-time books correct 2027-01 --tag soda --from 2027-01-07T09:00:00Z --to boots --reason "Wrong tag"
    machine-time books withdraw 2027-01 1 --reason "It was right after all"

A `--client` statement ends with the corrections whose `--to` has one of that client's campaigns, even
those that were overruled or withdrawn. **So the client reads your reasons.** Where a tag, a `--to` or
a reason names another client or its campaign, it has `[another client]` or `[another campaign]`
instead.

    Corrections
      #1  tag [another campaign], from 2027-01-07T09:00:00.000Z to boots
          reason: Wrong tag
          withdrawn: It was right after all

## Issuing and revising a statement
Once a month has ended, issue its statement. That saves it in the ledger's folder issued/ as revision
1, which never changes, and prints even if the measurements are gone. Its evidence needs them to be as
they were.

    machine-time books issue 2027-01 --cost 1200.01
    machine-time books statement 2027-01 --revision 1 --client Fizz
    machine-time books evidence 2027-01 --revision 1 > evidence.csv

From then on, `statement` and `evidence` without `--revision` show a draft of the next revision. It
has today's corrections, and the latest revision's cost, percentage, clients and folders. A campaign
that was added since joins without its folders. `--cost` and `--cpu-percent` change the first two, and
`--present-campaigns` uses today's clients and folders. Give `issue` the same options and a reason. If
the measurements are damaged, or have changed since the latest revision, it also needs `--as-found`.

    machine-time books statement 2027-01
    machine-time books issue 2027-01 --reason "A render had the wrong tag"
    machine-time books changes 2027-01 2 > changes.csv

A draft, and each revision after the first, shows each client's debit or credit. `changes` prints them
as CSV, for each campaign. With `--client`, a statement has only that client's row, and not
the revision's reason.

    Changes since revision 1
      Client      Before     After   Debit  Credit
      Fizz        300.00    180.00    0.00  120.00
      Stride       60.00    180.00  120.00    0.00
      overhead    840.01    840.01    0.00    0.00
      Total     1,200.01  1,200.01  120.00  120.00

## Finer points
[NOTES.md](NOTES.md) has the remaining rules and the [accepted limits](NOTES.md#accepted-limits), which
include the cases in which a client can pay for another's use.

### Running the recorder
A ledger has one recorder at a time, and a second is refused. If you move or replace the ledger, the
recorder stops, so start it again.

### Orphans
The recorder can miss an orphan that has no tag. That happens if it's started in the background, as
with `&` or `setsid -f`, or if it's already an orphan when the recorder starts. So give such jobs a tag.

### Finished children
A process is charged only the processor time that samples saw it use. So a job loses what it uses
after its last sample, and one that's shorter than an interval may never be seen, whatever its tag.
Linux only adds that time to a total for the parent, and it's listed there as **finished children**.
It follows the parent if every job that was seen to end, and went into that total, has just the
parent's campaigns. That includes an interval in which none was seen. Otherwise the time goes to
overhead. Corrections count in that comparison. A shorter `--every` helps, as samples then see more
of each job.

### Memory
A process's memory is its part of each page that it maps. Mapped pages that are in memory count once in
the machine's use, whoever maps them, and files that are only cached count for nobody. Linux has no
total for that, so it's worked out from several, with these limits:
- Shared memory, such as a file in /dev/shm, counts twice for the machine as far as it's mapped by
  processes that the recorder can't inspect. Overhead pays for that, and running as root avoids it.
- Files on a tmpfs or a ramfs are in use even if nobody maps them, as Linux can't drop them. Those on a
  ramfs can count twice if they're mapped, or be missed by as much as is locked or lazily freed.
- The machine's use includes the kernel's own memory and reserves, which Linux only estimates. It's
  read a moment before the processes are.

### Exit codes
The exit code is 1 if a command fails, 2 for a wrong command line, and 3 for a report that had to
leave out damaged measurements. Repeating an option that takes one value is a wrong command line, though
`--to`, `--folder` and `--drop-folder` add up. If `correct` or `issue` has saved but can't print, it
says what it saved on standard error, and exits with 0.

### Size and speed
With 20 busy processes, a month takes about 300 MB, and its statement 2 seconds. With 200 it's 1.6 GB
and 8 seconds. A job that ends in every interval adds about 150 MB. Issuing takes as long as a
statement. `evidence --revision` holds its rows in memory until it has checked all the measurements,
which is about 170 MB more for the larger month.

## What's proved
These hold for any input, whenever the calculation finishes. That it doesn't refuse or crash on good
input is only tested.

The proofs are about what was recorded, and they stop before it's printed. So a bill can meet them all
and still miss a job, or count one that was recorded twice. Finding the processes and their evidence,
reading the ledger, passing on a command's options, and all printing are only tested.

**From the samples to the charges** (src/billing.stet)
- The campaigns' charges and overhead add up to the cost, to the cent.
- A campaign pays for the processor, and for memory, in proportion to its share of the machine's use,
  rounded down to a cent. If the sampled use comes to more than the machine's, it's used instead.
- A campaign's use is all the recorded use that's assigned to it, with each record counted once.
  Shared use is divided equally, to within a microsecond or a KiB-second for each record. The
  campaigns together never get more than was recorded.
- The order in which campaigns and folders were added can't change any use or charge.

**Revisions** (src/issuing.stet, src/revision.stet and src/changes.stet)
- A new revision has the next number, and is compared with what the latest one charged, or with
  nothing if it's the first. Its charges add up to its cost. That they're the ones on its statement,
  from the right campaigns and corrections, is only tested.
- If no revision has been removed, a client's debits less its credits, over all of them, equal its
  latest charge. In each revision, all the debits less all the credits, with overhead's, equal the
  change in cost. Both hold for the list by client and for the list by campaign. Which rows those
  have, and in what order, is only tested.
- A revision has the cost and percentage that were given, or else the latest one's. None after the
  first is saved unless a reason was given. Without `--as-found`, none is saved if damage was found in
  the measurements, or if their SHA-256 has changed since the latest one.
- Issuing writes only by making folders and a new file, under a name that's free. Finding the latest
  revision, and that no other command's file has a revision's name, are only tested.

**A client's corrections** (src/client_corrections.stet)
- A client's list has just the corrections whose `--to` has one of its campaigns, once each, in order
  and under their own numbers. No `--to` in the list shows another client's campaign. That each has
  its own tag, `--to` and reasons is only tested, and so is hiding names in tags and reasons.
- When a process is corrected to a client's campaign, the number that's cited for it is in that
  client's list. That it's the number of the correction that won, and that the process's children cite
  it too, are only tested.

**Who is assigned a process's use**
- The latest correction that applies overrules the evidence. One applies just when it isn't
  withdrawn, and its process, application, tag and period all match. Withdrawing one changes no other.
- A tag comes before open files, and they come before the working folder.
- A tag gives one equal part to each different name between its commas, ignoring blanks and the space
  around a name. That part is overhead unless the name is a campaign's.
- A helper gets one equal part for each campaign that it has open, and none for any other.
- A file or a working folder belongs to the innermost project folder around it, by its path as it
  was recorded. So adding a folder inside another campaign's takes over the files in it. The same
  folder can't be added to two campaigns.
- Each process is judged by the latest evidence that was recorded for it.
- A process with neither evidence nor a correction follows its parent, or that one's parent, and so on
  up to the first that has either. If there's none, it goes to overhead.
- That search stops at a parent that isn't in the sample, so a job that outlives its parent no longer
  follows it. This assumes that no sample lists a pid twice, which is only tested.
- Finished children's time goes to their parent's campaigns. But it all goes to overhead if a job
  that was recorded with it has different campaigns, by its own evidence or a correction. Recording
  the right jobs with it is only tested.

**Measuring and saving**
- A sampled process's processor time in an interval is just what Linux's count for it grew by. A new
  process counts from its start, and an older one that has only just come into view has none.
- Within one run of the recorder, each interval begins where the last one ended. That two recorders
  never save the same time, and that a restart counts no job again, are only tested.
- When a parent collects its own child in the interval in which that ended, what the child was already
  seen to use isn't counted again as finished children's time. The same for grandchildren, orphans and
  jobs that are collected late is only tested, and so is losing none of the remaining time. NOTES.md
  has the cases in which an orphan's time can't be traced.
- Nothing in a process's counters or the machine's totals can crash the code that parses them.
- Making or withdrawing a correction writes the month's file of corrections, and no other. That this
  isn't the name of a file of measurements is only tested.
- The recorder only adds to a file of measurements, and syncs each sample. Of what's there, it cuts
  off at most an unfinished last line, and a line with zeros in it just before that.

## What's only tested
These have tests, and no proof.
- Reading /proc, measuring memory and the machine's use, and counting each tick exactly once are tested
  against a model of the kernel and with real processes. Those include adopted orphans, and processes
  whose main thread has ended, whose open files are replaced, or that set their titles.
- Each page counts once in the machine's memory, in a model of Linux's totals. slow/memory.py tries
  real pages. It needs a quiet machine, so run it by hand, with the program's path in PROGRAM.
- On a fake /proc, every tagged process and every descendant is sampled, and a process that's hidden or
  stuck doesn't stop the recorder.
- Samples read back as they were saved, and damaged, repeated or misfiled lines aren't billed.
- Older measurements, which have no rows for finished children, give the answers that they did.
- The printed charges and the CSV's uses match a plain model of the rules. A client's statement lists
  no other client or campaign, and lists each correction that its evidence cites.
- Drafts and revisions match a plain model, through corrections and changes of clients, folders and
  cost. Each revision goes on printing as it did.
- Saved measurements, campaigns, corrections and revisions survive kills, power cuts, a failing disk
  and commands that run at once.

It hasn't been tried for real on other users' processes, in containers or with a hung file server.

## What's checked at run time
Each line of measurements, and each revision, is checked against its checksum whenever it's read. That
catches accidents, and not someone who rewrites the ledger on purpose, or removes a month's latest
revision or lines that no other depends on. Totals that are too large to add up are refused.
