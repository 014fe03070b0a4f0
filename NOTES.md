# Notes

## Open questions about the spec
- **Who pays for idle time?** The spec divides "measured use", so the cost is divided by use and not by capacity. A quiet month costs the same as a busy one, and each second of it is dearer. What the rest of the machine used, outside the given applications, is overhead.
- **How much of the cost is for the processor, and how much for memory?** The spec doesn't say. It's 70% and 30% unless the statement is asked for with another figure, and every statement prints it.
- **Who gets the odd cents?** Overhead. Each campaign's amounts are rounded down, since any rule that handed a spare cent to one of two equal clients would have to put them in some order.
- **How is a shared helper divided?** Equally, in each interval, among the campaigns that it had open. The number of files doesn't matter.

## Rules that must always hold
1. Campaign shares and overhead add up to the machine's cost, to the cent.
2. No client pays for use without evidence. That goes to overhead.
3. A tag comes before open project files, those come before the working folder, and that comes before the parent.
4. Correcting an assignment never alters the recorded measurements.
5. The order of clients never affects the split.
6. No use is charged twice, whether it's a shared helper's or a finished child's.
7. A crash never spoils the measurements that were already saved, and damaged ones are never billed.

## Other rules
### Measuring
- An application is named by its process's name or its executable's, without a folder. A script that's started through `env` has its interpreter's name.
- The evidence at the end of an interval stands for all of it. A file that's opened and closed between samples isn't seen, and nor is one that's deleted, or only mapped into memory.
- Only an ancestor that's one of the given applications, or descends from one, counts as a parent. An orphan is still sampled, but needs evidence of its own.
- Linux only reports a total for a process's finished children. The part that wasn't yet recorded goes to the children that ended in that interval, by how busy each had been, or else to the parent. If the parent isn't sampled, it's overhead.
- Memory is the proportional set size, so shared pages count once. A process that can't be inspected is measured by its resident size, and has no evidence of its own.
- If the applications' measured use comes to more than the machine's, the cost is divided by theirs.
- Time when the recorder wasn't running, or the machine was asleep, isn't measured. The whole cost is still divided, and the statement says how many hours were measured.
- Only the tag is kept from a process's environment. The paths of all its open files are kept.

### Assigning
- A tag that isn't a campaign goes to overhead, and not to weaker evidence. `overhead` can be a tag or a correction's target.
- A project folder belongs to one campaign, and the innermost one counts. Links are resolved when it's added. One that doesn't exist has to be given by its full real path.
- Statements always use the campaigns as they are now. Adding or dropping a folder therefore changes earlier months too. A campaign can't be removed.
- Months and days are in UTC. An interval belongs to the month, and to a correction's period, in which it ends.

### Correcting
- A correction is for one month, has to match something that's already recorded, and also covers what's recorded later in its period. The latest one that stands wins.
- Children follow a corrected parent unless they have evidence of their own, such as an inherited tag.
- A process is named by its pid and its start time since boot. After a reboot another could have the same name, and `--from` and `--until` tell them apart.
- A withdrawn correction stays on the statement, with both reasons.

### Failures
- A ledger has one recorder at a time. If it can't save a sample, it stops with exit code 1.
- A last line of measurements that a crash left unfinished is ignored, and the recorder cuts it off. Any other damaged line is kept but left out, along with up to 59 after it that depend on it, and the statement is marked INCOMPLETE.
- There's no statement while the campaigns or the month's corrections can't be read.
