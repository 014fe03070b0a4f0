# Notes

## Open questions about the spec
None.

## Rules that must always hold
1. Campaign shares and overhead add up to the machine's cost, to the cent.
2. No client pays for use that the evidence doesn't give to it. That goes to overhead.
3. A tag comes before open project files, those come before the working folder, and that comes before the parent.
4. Correcting an assignment never alters the recorded measurements.
5. The order of clients never affects the split.
6. No processor time is lost, and no use is counted twice, whether it's a shared helper's or a finished child's. None is counted twice however recorders are started and stopped.
7. A crash never spoils the measurements that were already saved, and damaged ones are never billed.
8. A process is charged only the processor time that samples saw it use.
9. Finished children's time that no sample saw is listed under the parent that collected it. It's assigned as the parent is if every descendant that was seen to end in that interval, and collected into that total, has just the parent's campaigns, corrections included. Otherwise it goes to overhead.
10. Measurements that were saved before rules 8 and 9 give the answers that they gave then.
11. An issued revision never changes, whatever is later corrected, recorded, issued or done to the campaigns. A crash, or two commands at once, never leaves half of one, replaces one or alters the measurements.
12. A client's debits less its credits, over all of a month's revisions, equal its charge in the latest. In each revision, all the debits less all the credits equal the change in cost, to the cent.
13. A client's statement lists no other client or campaign. There's no exception for a correction, which has stand-ins for their names.
14. Every correction that a client's evidence cites by number is listed on that statement, under the same number. Revisions that were issued before clients' statements had that list stay as they were, by rule 11.
15. No client pays for memory that other programs hold.

## Other rules
### Dividing the cost
- The cost is divided by measured use and not by capacity, so a quiet month costs the same as a busy one.
- Each campaign's amounts are rounded down, and overhead gets the odd cents.
- A shared helper is divided equally in each interval, however many of each campaign's files it has open.

### Measuring
- An application is named by its process's name or its executable's, without a folder. A script that's started through `env` has its interpreter's name. Scripts are told apart by only 15 bytes of their names, and the first that was given wins.
- The evidence at the end of an interval stands for all of it. A file that's opened and closed between samples isn't seen, and nor is a working folder that's deleted.
- A process that has set its title keeps the tag that it last showed. One that can't be read in time keeps all its evidence and has no memory, or if even its counters can't be, is taken to have ended.
- An executable that was replaced before the first sample has no name, so only the process's name can match.
- A tagged process that isn't a given application's has its sampled parent's application, or else the name that it had when it was first sampled, with control characters replaced. Its tag needn't be a campaign, but the recorder has to be allowed to read it.
- The recorder isn't sampled for its own tag or an ancestor's. It is if it's one of the given applications, or descends from one.
- Only an ancestor that's sampled counts as a parent. A process that has been sampled stays so until the recorder stops, even as an orphan, which needs evidence of its own.
- Finished children's time is part of "the rest of the machine" if the process that collected it isn't sampled.
- Memory is the proportional set size, so shared pages count once. A process that can't be inspected is measured by its resident size, and has no evidence of its own.
- If the applications' measured use comes to more than the machine's, the cost is divided by theirs.
- Time when the recorder wasn't running, or the machine was asleep, isn't measured. The whole cost is still divided, and the statement says how many hours were measured.
- If a job ends while a sample is being taken, the sample is taken again, up to three times. If one ends during the last too, Linux may add it to its parent's total in that interval or the next, so it's compared with the parent in both, and isn't looked for further up. The same goes for a job whose recorded time hasn't yet shown up in that total. Unless it's an adopted orphan, this can only move time to overhead.
- A job that ends while the recorder takes its first sample is left out of that run, or counts as a job that was seen. The recorder waits up to 5 seconds for any that's already ending, as it has no tag to show.
- Every process's environment is read in each sample, so any that's stuck can delay it. Only the tag is kept. The paths of all a sampled process's open files are kept.

### Assigning
- A tag that isn't a campaign goes to overhead, and not to weaker evidence. `overhead` can be a tag or a correction's target.
- Two processes have the same campaigns if they have the same set of them, in any order and by any evidence. Overhead counts as one.
- Finished children's rows have the parent's process, name and application, and no memory. If they're overhead because a job's campaigns differed, the CSV's detail names the first such job. For an adopted orphan, the processes between it and the parent are compared too.
- A project folder belongs to one campaign, and the innermost one counts. Links are resolved when it's added. One that doesn't exist has to be given by its full real path.
- A month that was never issued uses the campaigns as they are now, so adding or dropping a folder changes it. A campaign can't be removed.
- A job that has ended has the campaigns of the evidence that it last showed, under the corrections for the interval in which it ended. If it had none of its own, it has its parent's in that interval, even if the parent's have just changed.
- Months and days are in UTC. An interval belongs to the month, and to a correction's period, in which it ends.

### Correcting
- A correction is for one month, has to match something that's already recorded, and also covers what's recorded later in its period. The latest one that stands wins.
- Children follow a corrected parent unless they have evidence of their own, such as an inherited tag.
- A correction can't pick finished children's time by itself. It moves when the parent and the jobs that were seen are given the same campaigns.
- A process is named by its pid and its start time since boot. After a reboot another could have the same name, and `--from` and `--until` tell them apart.
- A withdrawn correction stays on the statement, with both reasons.

### A client's corrections
- A client's statement ends with each correction whose `--to` has a campaign that's the client's in that statement, even if it's overruled or withdrawn. They keep their order and numbers, and have their reasons but not the dates on which they were made or withdrawn. With none, there's no section.
- In a tag or a reason, another's name is hidden where it stands as whole words, in any case or spacing, even if it's meant as an ordinary word. In a script without capitals, it's hidden inside a word too. It's left where it's `overhead` or one of the client's own names, or part of one.
- The names that are hidden are those of all the campaigns, and of the clients that they have today, in that statement or in any earlier revision of the month that can be read. A revision's clients include one that only gets its last credit there.
- A correction's process, application and period are printed as they are.

### Issuing
- A month can be issued once it has ended in UTC. Each revision after the first needs a reason, even if nothing has changed. A blank reason is a wrong command line.
- Damaged measurements, or ones whose SHA-256 isn't the latest revision's, are only issued with `--as-found`. A draft shows them without it.
- `issue --as-found` exits with 0 despite damage. That revision's `statement`, `evidence` and `changes` exit with 3.
- A draft and the next revision have the latest revision's cost, percentage, clients and folders, unless options say otherwise. A campaign that was added since joins with its present client and no folders, and keeps those once it has been in a revision.
- Two commands that issue a month at once act as if one came after the other.
- A revision's evidence is worked out again from its own campaigns and corrections. It's refused if the measurements' SHA-256, or the damage in them, isn't what it was.
- A damaged or missing revision doesn't affect the others, except that there's no draft or next revision while the latest is damaged, and that a former client whom only it names is no longer hidden.
- A comparison lists a client or a campaign that has a share on either side, even one of 0.00. Names are sorted by their bytes, so capitals come first. A client that's called `overhead` has its own row.
- A statement nets each client's campaigns against each other, and `changes` doesn't. So their totals of debits and of credits can differ, both by the same amount.

### Failures
- A ledger has one recorder at a time, even if recorder.lock is deleted. It stops with exit code 1 if it can't save a sample, or if the ledger's folder has been moved, removed or replaced. That interval isn't saved.
- A last line of measurements that a crash left unfinished is ignored, and the recorder cuts it off. Any other damaged line is kept but left out, along with up to 59 after it that depend on it, and the statement is marked INCOMPLETE. An exact copy of an earlier line of the month counts as damaged, and so do measurements from another month.
- There's no statement while the campaigns or the month's corrections can't be read, except for an issued revision, which needs neither.

### Limits
In the first eight, a client can pay for another's use. The owner has accepted them all.
- A job that's orphaned and ends within one interval has its recorded time looked for in its nearest living ancestor's total, and what's missing there in the first total above that's large enough. If the nearest had enough unseen time of its own to hide the gap, that much moves to the ancestor that really adopted the job, whose campaign pays. If no sampled process adopted it, up to the job's amount of its ancestors' finished children's time is "the rest of the machine".
- A job that has ended when a sample first sees it, and that its parent hasn't yet collected, has no tag that can be read. It follows its parent, as does a process that can't be inspected.
- A process that sets its title before a sample has seen its tag erases the tag from /proc, so weaker evidence decides.
- A helper's deleted or replaced file counts only if a sample saw it by name, and it hasn't been written since. One that's only mapped into memory doesn't count. The helper's other campaigns then pay for all of it.
- A queue with evidence of its own pays for jobs that no sample saw, whatever their tags.
- A pause of the recorder, as by Ctrl-Z, is one long interval, and the evidence at its end stands for all of it.
- A file that's reached by a link out of a project folder isn't that project's.
- A tag that a program sets for itself after it has started isn't seen.
- A queue that ignores SIGCHLD has no finished children. Its unseen jobs are "the rest of the machine".
- On a busy queue, a job that has ended can send finished children's time to overhead for more than two intervals, and make the lines of measurements longer.
- Use goes to overhead once its project folder is renamed, or if its path is over 4,096 bytes.
- A folder that's added through a link before it exists is accepted, and never matches.
- If campaigns.json is missing, or behind a broken link, a month that was never issued is billed and issued as all overhead.
- Losing corrections.json undoes the month's corrections in the next revision, and their numbers start again.
- If issued/ is behind a broken link, an issued month prints as if it had never been issued, though `issue` fails.
- Losing a day's file, or its last lines, looks like a time when the recorder was off. Only the hours measured and the SHA-256 change, so it's noticed only in a month that has been issued, and not by its draft.
- Removing a month's latest revision by hand isn't noticed. The one before it becomes the latest, and `issue` uses its number again.
- A reason can still give another client away, by a nickname, a misspelling, a description or a name that the ledger no longer uses.
- A name in a tag or a reason isn't hidden if it's shortened, run together or hyphenated, as in `RedBull` or `boots2027`. A process's own name is never hidden.
- A name isn't hidden if it has an invisible character in it or just after it, such as a soft hyphen.
- `evidence --campaign` prints reasons in full, with other clients' names.
