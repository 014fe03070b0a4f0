# Notes

## Open questions about the spec
In the first four, a client can pay for another's use, because Linux doesn't show enough.
- **Who collected a job that's orphaned and ends within one interval?** Its recorded time is looked for in its nearest living ancestor's total, and what's missing there in the first total above that's large enough. If the nearest had enough unseen time of its own to hide the gap, that much moves to the ancestor that really adopted the job, whose campaign pays. If no sampled process adopted it, up to the job's amount of its ancestors' finished children's time is "the rest of the machine". The alternative is to compare such a job with every ancestor that could have collected it, which would also send ordinary queues' time to overhead.
- **Whose is a job that has already ended when a sample first sees it?** If its parent hasn't yet collected it, its time can be read but its tag can't. It follows its parent, as does a process that can't be inspected. The alternative is overhead, which would also take time from a tagged queue's own jobs.
- **Whose is a process that sets its title before a sample has seen its tag?** That erases the tag from /proc, so weaker evidence decides. The alternative is overhead for every process with a title, tagged or not.
- **Does a helper have a campaign open if the file has no name?** A deleted or replaced file counts only if a sample saw it by name, and it hasn't been written since. One that's only mapped into memory doesn't count. The helper's other campaigns then pay for all of it. The alternative is an equal part for overhead whenever a helper has a nameless file, which most scratch files would set off.
- **Should a statement notice that measurements were removed?** Losing a day's file, or its last lines, looks like a time when the recorder was off. Only the hours measured and the SHA-256 change. The alternative is to keep a count of each day's lines in a second file.
- **Which interval is a job in, if it ends while a sample is being taken?** The sample is taken again, up to three times. If one ends during the last too, Linux may add it to its parent's total in that interval or the next, so it's compared with the parent in both, and isn't looked for further up. The same goes for a job whose recorded time hasn't yet shown up in that total. Unless it's an adopted orphan, this can only move time to overhead.
- **What are the campaigns of a job that has ended?** Those of the evidence that it last showed, under the corrections for the interval in which it ended. If it had none of its own, it has its parent's in that interval, even if the parent's have just changed.

## Rules that must always hold
1. Campaign shares and overhead add up to the machine's cost, to the cent.
2. No client pays for use that the evidence doesn't give to it. That goes to overhead.
3. A tag comes before open project files, those come before the working folder, and that comes before the parent.
4. Correcting an assignment never alters the recorded measurements.
5. The order of clients never affects the split.
6. No processor time is lost, and no use is counted twice, whether it's a shared helper's or a finished child's.
7. A crash never spoils the measurements that were already saved, and damaged ones are never billed.
8. A process is charged only the processor time that samples saw it use.
9. Finished children's time that no sample saw is listed under the parent that collected it. It's assigned as the parent is if every descendant that was seen to end in that interval, and collected into that total, has just the parent's campaigns, corrections included. Otherwise it goes to overhead.
10. Measurements that were saved before rules 8 and 9 give the answers that they gave then.

## Other rules
### Dividing the cost
- The cost is divided by measured use and not by capacity, so a quiet month costs the same as a busy one.
- Each campaign's amounts are rounded down, and overhead gets the odd cents.
- A shared helper is divided equally in each interval, however many of each campaign's files it has open.

### Measuring
- An application is named by its process's name or its executable's, without a folder. A script that's started through `env` has its interpreter's name. Scripts are told apart by only 15 bytes of their names, and the first that was given wins.
- The evidence at the end of an interval stands for all of it. A file that's opened and closed between samples isn't seen, and nor is a working folder that's deleted.
- A process that has set its title keeps the tag that it last showed. One that can't be read in time keeps all its evidence and has no memory, or if even its counters can't be, is taken to have ended.
- An executable that was replaced before the first sample has no name, so only the process's name can match.
- Only an ancestor that's one of the given applications, or descends from one, counts as a parent. An orphan is still sampled, but needs evidence of its own.
- Finished children's time is part of "the rest of the machine" if the process that collected it isn't sampled.
- Memory is the proportional set size, so shared pages count once. A process that can't be inspected is measured by its resident size, and has no evidence of its own.
- If the applications' measured use comes to more than the machine's, the cost is divided by theirs.
- Time when the recorder wasn't running, or the machine was asleep, isn't measured. The whole cost is still divided, and the statement says how many hours were measured.
- Only the tag is kept from a process's environment. The paths of all its open files are kept.

### Assigning
- A tag that isn't a campaign goes to overhead, and not to weaker evidence. `overhead` can be a tag or a correction's target.
- Two processes have the same campaigns if they have the same set of them, in any order and by any evidence. Overhead counts as one.
- Finished children's rows have the parent's process, name and application, and no memory. If they're overhead because a job's campaigns differed, the CSV's detail names the first such job. For an adopted orphan, the processes between it and the parent are compared too.
- A project folder belongs to one campaign, and the innermost one counts. Links are resolved when it's added. One that doesn't exist has to be given by its full real path.
- Statements always use the campaigns as they are now. Adding or dropping a folder therefore changes earlier months too. A campaign can't be removed.
- Months and days are in UTC. An interval belongs to the month, and to a correction's period, in which it ends.

### Correcting
- A correction is for one month, has to match something that's already recorded, and also covers what's recorded later in its period. The latest one that stands wins.
- Children follow a corrected parent unless they have evidence of their own, such as an inherited tag.
- A correction can't pick finished children's time by itself. It moves when the parent and the jobs that were seen are given the same campaigns.
- A process is named by its pid and its start time since boot. After a reboot another could have the same name, and `--from` and `--until` tell them apart.
- A withdrawn correction stays on the statement, with both reasons.

### Failures
- A ledger has one recorder at a time. If it can't save a sample, it stops with exit code 1.
- A last line of measurements that a crash left unfinished is ignored, and the recorder cuts it off. Any other damaged line is kept but left out, along with up to 59 after it that depend on it, and the statement is marked INCOMPLETE. An exact copy of an earlier line of the month counts as damaged, and so do measurements from another month.
- There's no statement while the campaigns or the month's corrections can't be read.
