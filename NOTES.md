# Notes

## Rules that must always hold
1. Campaign shares and overhead add up to the machine's cost, to the cent.
2. No client pays for use that the evidence doesn't give to it, such as memory that other programs hold. That goes to overhead.
3. A tag comes before open project files, those come before the working folder, and that comes before the parent.
4. Correcting an assignment or issuing a statement never alters the recorded measurements.
5. The order of clients never affects the split.
6. No processor time is lost. No use is counted twice, whether it's a shared helper's or a finished child's, and however recorders are started and stopped.
7. A crash never spoils the measurements that were already saved, and damaged ones are never billed.
8. A process is charged only the processor time that samples saw it use. The rest is listed as finished children's, under the parent that collected it. That's assigned as the parent is if every descendant that was seen to end in that interval, and collected into that total, has just the parent's campaigns, corrections included. Otherwise it goes to overhead.
9. Measurements in an older format always give the same answers.
10. An issued revision never changes, whatever is later corrected, recorded, issued or done to the campaigns or the program. A crash, or two commands at once, never leaves half of one or replaces one.
11. A client's debits less its credits, over all of a month's revisions, equal its charge in the latest. In each revision, all the debits less all the credits equal the change in cost, to the cent.
12. When a client's statement is drawn up, it lists every correction that its evidence cites, under the same number.
13. A client's statement lists no other client or campaign. There's no exception for a correction, which has stand-ins for their names. The accepted limits, on near spellings and invisible characters, are under [Hiding names](#hiding-names).

## Other rules
### Dividing the cost
- The cost is divided by measured use and not by capacity, so a quiet month costs the same as a busy one.
- Time when the recorder wasn't running, or the machine was asleep, isn't measured. The whole cost is still divided, and the statement says how many hours were measured.

### Measuring
- An application is named by its process's name or its executable's, without a folder. A script that's started through `env` has its interpreter's name. Scripts are told apart by only 15 bytes of their names, and the first that was given wins.
- The evidence at the end of an interval stands for all of it. A file that's opened and closed between samples isn't seen, and nor is a working folder that's deleted.
- A process that has set its title keeps the tag that it last showed. One that can't be read in time keeps all its evidence and has no memory, or if even its counters can't be, is taken to have ended.
- An executable that was replaced before the first sample has no name, so only the process's name can match.
- A tagged process that isn't a given application's has its sampled parent's application, or else the name that it had when it was first sampled, with control characters replaced. Its tag needn't be a campaign, but the recorder has to be allowed to read it.
- The recorder isn't sampled for its own tag or an ancestor's. It is if it's one of the given applications, or descends from one.
- A process that has been sampled stays so until the recorder stops, even as an orphan.
- Finished children's time is part of "the rest of the machine" if the process that collected it isn't sampled.
- A process that can't be inspected is measured by its resident size, and not by its proportional set size.
- If a job ends while a sample is being taken, the sample is taken again, up to three times. If one ends during the last too, Linux may add it to its parent's total in that interval or the next, so it's compared with the parent in both, and isn't looked for further up. The same goes for a job whose recorded time hasn't yet shown up in that total. Unless it's an adopted orphan, this can only move time to overhead.
- A job that ends while the recorder takes its first sample is left out of that run, or counts as a job that was seen. The recorder waits up to 5 seconds for any that's already ending, as it has no tag to show.
- Every process's environment is read in each sample, so any that's stuck can delay it. Only the tag is kept. The paths of all a sampled process's open files are kept.

### Assigning
- `overhead` can be a tag or a correction's target.
- Two processes have the same campaigns if they have the same set of them, in any order and by any evidence. Overhead counts as one.
- Finished children's rows have the parent's process, name and application, and no memory. If they're overhead because a job's campaigns differed, the CSV's detail names the first such job. For an adopted orphan, the processes between it and the parent are compared too.
- A project folder's links are resolved when it's added. One that doesn't exist has to be given by its full real path.
- A month that was never issued uses the campaigns as they are now, so adding or dropping a folder changes it. A campaign can't be removed.
- A job that has ended has the campaigns of the evidence that it last showed, under the corrections for the interval in which it ended. If it had none of its own, it has its parent's in that interval, even if the parent's have just changed.
- Months and days are in UTC. An interval belongs to the month, and to a correction's period, in which it ends.

### Correcting
- A correction is for one month, has to match something that's already recorded, and also covers what's recorded later in its period.
- Children follow a corrected parent unless they have evidence of their own, such as an inherited tag.
- A correction can't pick finished children's time by itself. It moves when the parent and the jobs that were seen are given the same campaigns.
- A process is named by its pid and its start time since boot. After a reboot another could have the same name, and `--from` and `--until` tell them apart.
- A withdrawn correction stays on the statement, with both reasons.

### A client's corrections
- A correction is listed for the client that has its campaign in that statement. With none to list, there's no section.
- A correction's process, application and period are printed as they are. The dates on which it was made or withdrawn are left out.
- In a tag or a reason, another's name is hidden where it stands as whole words, in any case or spacing, even if it's meant as an ordinary word. In a script without capitals, it's hidden inside a word too. It's left where it's `overhead` or one of the client's own names, or part of one.
- The names that are hidden are those of all the campaigns, and of the clients that they have today, in that statement or in any earlier revision of the month that can be read. A revision's clients include one that only gets its last credit there.

### Issuing
- A month has to have ended in UTC to be issued. A revision may change nothing, but a blank reason is a wrong command line.
- A draft shows damaged or changed measurements without `--as-found`.
- `issue --as-found` exits with 0 despite damage. That revision's `statement`, `evidence` and `changes` exit with 3.
- A campaign that was added since the latest revision joins with its present client. Once it has been in a revision, it's carried over like the others.
- Two commands that issue a month at once act as if one came after the other.
- A revision's evidence is worked out again from its own campaigns and corrections. The measurements count as changed if their SHA-256, or the damage in them, isn't what it was.
- A damaged or missing revision doesn't affect the others, except that there's no draft or next revision while the latest is damaged, and that a former client whom only it names is no longer hidden.
- A comparison lists a client or a campaign that has a share on either side, even one of 0.00. Names are sorted by their bytes, so capitals come first. A client that's called `overhead` has its own row.
- A statement nets each client's campaigns against each other, and `changes` doesn't. So their totals of debits and of credits can differ, both by the same amount.

### Failures
- Deleting recorder.lock lets no second recorder in.
- The recorder exits with 1 if it can't save a sample, as when the ledger's folder has been moved, removed or replaced. That interval isn't saved.
- A last line of measurements that a crash left unfinished is ignored, and the recorder cuts it off. Any other damaged line is kept but left out, along with up to 59 after it that depend on it, and the statement is marked INCOMPLETE. An exact copy of an earlier line of the month counts as damaged, and so do measurements from another month.
- A month's folder, a day's file or a revision that's a link out of the ledger is refused.
- There's no statement while the campaigns or the month's corrections can't be read, except for an issued revision, which needs neither.

## Accepted limits
The owner has accepted all of these. README.md has the limits on finding orphans and on measuring memory.

### A client can pay for another's use
- A job that's orphaned and ends within one interval has its recorded time looked for in its nearest living ancestor's total, and what's missing there in the first total above that's large enough. If the nearest had enough unseen time of its own to hide the gap, that much moves to the ancestor that really adopted the job, whose campaign pays. If no sampled process adopted it, up to the job's amount of its ancestors' finished children's time is "the rest of the machine".
- A job that has ended when a sample first sees it, and that its parent hasn't yet collected, has no tag that can be read. It follows its parent.
- A process that can't be inspected has no evidence of its own, so it follows its parent too.
- A process that sets its title before a sample has seen its tag erases the tag from /proc, so weaker evidence decides.
- A helper's deleted or replaced file counts only if a sample saw it by name, and it hasn't been written since. One that's only mapped into memory doesn't count. The helper's other campaigns then pay for all of it.
- A queue with evidence of its own pays for jobs that no sample saw, whatever their tags.
- A pause of the recorder, as by Ctrl-Z, is one long interval, and the evidence at its end stands for all of it.
- A file that's reached by a link out of a project folder isn't that project's.
- A tag that a program sets for itself after it has started isn't seen.

### A client's use can go to overhead
- A queue that ignores SIGCHLD has no finished children. Its unseen jobs are "the rest of the machine".
- On a busy queue, a job that has ended can send finished children's time to overhead for more than two intervals, and make the lines of measurements longer.
- Use goes to overhead once its project folder is renamed, or if its path is over 4,096 bytes.
- A folder that's added through a link before it exists is accepted, and never matches.

### A lost file can go unnoticed
- If campaigns.json is missing, or behind a broken link, a month that was never issued is billed and issued as all overhead.
- Losing corrections.json undoes the month's corrections in the next revision, and their numbers start again.
- If issued/ is behind a broken link, an issued month prints as if it had never been issued, though `issue` fails.
- Losing a day's file, or its last lines, looks like a time when the recorder was off. Only the hours measured and the SHA-256 change, so it's noticed only in a month that has been issued, and not by its draft.
- Removing a month's latest revision by hand isn't noticed. The one before it becomes the latest, and `issue` uses its number again.

### Hiding names
- A tag or a reason can still give another client away, since only the names that the ledger knows are hidden. That misses a description, a nickname or a name that the ledger no longer uses. It misses a near spelling, which is one that's mistyped, shortened, run together or hyphenated, as in `RedBull` or `boots2027`. It also misses a name with an invisible character in it or just after it, such as a soft hyphen.
- The names of processes, programs and folders are never hidden.
- `evidence --campaign` prints reasons in full, with other clients' names.
