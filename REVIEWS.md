# Reviews

## 2027-01-07, of a781faa
I ran the built program as root, on real processes and on hand-made ledgers. I tried background jobs,
orphans, odd tags and file names, far-off times, the largest cost, names in reasons, 60 commands at
once, a full output disk, and ledgers that were cut short, replaced or linked. A month of 200 processes
takes 6 s, or about 20 s with 100 corrections of them all or 1,000 of single processes. I didn't try
other users' processes, containers or a hung file server.

Below, soda is Fizz's campaign and boots is Stride's. `rend` is a link to Python, and the application
that's given to `record`. `burn.py N` uses N seconds of processor time.

### Bugs, worst first
1. **A job that's started in the background is never sampled, however long it runs.**
   - Input: with `record rend` running, at the usual 10 s, run
     `MACHINE_TIME_CAMPAIGN=soda rend -c 'import os, time; os.system("python3 burn.py 22 &"); time.sleep(23)'`.
   - Right: soda has about 20 CPU seconds. The job has soda's tag and lives through two samples.
     README.md says that the applications "and all that they start" are sampled, and NOTES.md that "an
     orphan is still sampled".
   - Seen: soda has 0.03 s and pays 0.80 of 100.00. The job's 22 s are "the rest of the machine", with
     no warning. It has no row in the CSV, so no correction can recover it. `setsid -f` does the same.
     If the shell lingers for one sample, the job is billed in full. An orphan that was being sampled
     is also lost when the recorder restarts: soda had 1.67 s of a 5 s job.
2. **Once the ledger is replaced by a copy, two recorders can write to it, and use is billed twice.**
   - Input: with `record rend --every 250ms` running, run a 2 s job tagged soda. Swap in a copy, as a
     restore would: `cp -a books new; mv books old; mv -T new books`. Start `record` again, which
     would have been refused before the swap, and run a 2 s job tagged boots.
   - Right: each has 2 s and they pay about the same, or the statement reports damage. NOTES.md says
     that a ledger has one recorder at a time, and that no use is counted twice (rule 6).
   - Seen: both recorders go on adding to the same file. soda has 2.02 s and pays 22.25, and boots has
     4.04 s and pays 44.51. The statement exits with 0 and isn't marked INCOMPLETE.
3. **A month is billed and issued without its campaigns if they're behind a broken link.**
   - Input: move campaigns.json to another folder and leave a link to it. The statement is still right,
     with 30.00 for soda and 20.00 for boots. Rename that folder, as if its disk were gone, and run
     `statement` or `issue` with `--cost 100`.
   - Right: a refusal. NOTES.md says that there's no statement while the campaigns can't be read, and a
     broken link at corrections.json is refused.
   - Seen: both exit with 0, and revision 1 is saved for good with all 100.00 as overhead.
4. **A client's statement shows another client's name if it has an invisible character in it.**
   - Input: with another client called Bitburger, run
     `correct 2026-12 --tag boots --to soda --reason $'Not Bit\u00adburger'`. That's a soft hyphen, as
     in text that's pasted from a web page. Then print Fizz's statement.
   - Right: `reason: Not [another client]`, by rule 13. To a reader it's the name, spelled correctly.
   - Seen: the name is printed. So it is with U+200B inside it, or U+200D after it. With U+200E inside
     `boots`, the statement drops the mark and prints exactly `boots`.

### For the owner to decide
I saw each of these. None gave a warning.

Not yet in NOTES.md or README.md:
- **A lost corrections.json undoes an issued revision's corrections.** After revision 1 had correction
  #1, I removed the file and raised the cost from 100 to 110. Revision 2 took Fizz from 10.00 to 33.00,
  and the next correction was #1 again. The file is in the month's folder, so it can go astray when
  measurements are archived. A missing campaigns.json likewise makes an unissued month all overhead.
  Should these be refused?
- **`evidence --campaign soda` prints reasons in full,** with other clients' names. It's the natural CSV
  to send to a client, and only the statement hides them.

Named already, and able to hurt a client or the agency:
- **Near spellings aren't hidden.** With clients `Red Bull` and `Stride Ltd.`, Fizz was shown
  `tag redbull`, `tag boots2027`, and `RedBull`, `red-bull`, `Stride Ltd` and `Stride` in a reason. A
  mistyped tag is a likely cause for a correction, and a client's legal name is seldom typed in full.
  A process's own title is printed too, as in `parent: Stride boots, by tag soda`.
- **A folder that's added through a link before it exists is accepted, and never matches.** A job that
  later worked there went wholly to overhead.
- **A day's file that's cut short changes the bill,** with exit code 0. A draft also prints changed
  measurements without saying so, though `issue` then needs `--as-found`.
- **Removing the latest revision** gave two different revisions 2, for 200.00 and 300.00. The owner has
  accepted this.
- **A client can pay for another's use,** in the ways that README.md and NOTES.md give:
  - soda's queue paid for 1.56 s of short jobs that were tagged boots.
  - soda's supervisor paid for 1.00 s of boots's, after it adopted an orphan.
  - soda paid for 0.49 s of a boots job that had ended and wasn't yet collected.
  - soda paid for all of a boots job that set its title at once, in soda's folder.
  - boots paid for all of a shared helper whose soda file was only mapped, or deleted and then written.

## 2027-01-07, of 7011f8d (second review)
The code is as it was above, and so are the names soda, boots and `rend`. I looked at restarts while
jobs end, memory, queues of 200 jobs, links inside the ledger and inside projects, and repeated options.
Nothing went wrong with names that aren't UTF-8, FIFOs, looping links, Perl's titles, odd spellings of a
cost, or corrections in the years 0000 and 9999. A linked month, day or revision is refused. I ran as
root, and didn't try other users' processes, containers, a hung file server or a change of the clock.

### Bugs, worst first
Each statement below exited with 0, and had no warning.

1. **A job that ends as the recorder restarts is billed twice, the second time to another client.**
   - Input: with `record rend --every 1s` running, a `rend` queue that's tagged soda and holds 4 GiB
     starts a job that's tagged boots, and waits for it. The job uses 10 CPU seconds, and then sleeps.
     Stop the recorder, start it again, and kill the job while the first sample is being taken. Run
     `statement 2027-01 --cost 100 --cpu-percent 100`.
   - Right: boots has 10 s and pays about 80, and soda has its own 2 s and pays about 16. That's the
     answer if the job is killed 300 ms later. No use is counted twice (rule 6), and no client pays for
     use that the evidence doesn't give to it (rule 2).
   - Seen: boots has 9.99 s and pays 45.34. soda has the same 9.99 s again, as `finished children: rend,
     by tag soda`, and pays 54.65. That's the job's whole life, in one interval of 1 s. Correcting the
     job doesn't move it.
   - The moment is brief, so try a range of delays. In one sweep it happened at 4, 7, 10 and 13 ms after
     the start, and not from 16 ms on. In another it happened at 10, 20 and 30 ms. With 200 jobs, a
     sample takes up to 0.4 s.
2. **A client whose job maps a file into memory pays for memory that other programs used.**
   - Input: a program that isn't sampled holds 4 GiB. A `rend` job that's tagged soda maps a file of
     4 GiB with `mmap`, and reads a byte of each page. Run `record rend --every 1s --count 5`, and then
     `statement 2027-01 --cost 100 --cpu-percent 0`.
   - Right: soda pays a little under half, as the two hold the same amount. README.md says that whatever
     else the machine ran goes to overhead. If the job uses `read` instead, soda has 5.70 MiB-hours, the
     rest of the machine has 6.39, and soda pays 47.14.
   - Seen: soda has 5.71 MiB-hours, the rest of the machine has only 0.64, and soda pays 89.88.
3. **An issued month is billed afresh if issued/ is behind a broken link.** This is like bug 3 of the
   first review, at another place.
   - Input: issue revision 1, and then change soda's client from Fizz to Pop. Move issued/ to another
     folder and leave a link to it. `statement` is still a draft that bills Fizz. Rename that folder, as
     if its disk were gone, and run `statement` with `--cost 200`.
   - Right: a refusal, as there's no draft while the latest revision can't be read.
   - Seen: it prints the statement of a month that was never issued, which bills Pop and has no debits
     or credits. `--revision 1` says that there's no revision 1. `issue` does fail, so nothing is saved.
4. **On a busy queue, a job that has ended goes on sending finished children's time to overhead.**
   - Input: with `record rend` running, at the usual 10 s, a soda render holds 16 GiB, and a soda queue
     keeps 200 jobs going, each for 2 to 20 s and with 20 files open. The queue also runs one `sleep 45`
     that's tagged boots.
   - Right: the boots job sends the queue's finished children's time to overhead in two intervals at
     most. NOTES.md says that a job which ends during a sample is compared "in that interval or the next".
   - Seen: it did so in three, for 30.55 s in place of about 20. With `--every 1s` and jobs of 1 to 4 s,
     ended jobs were carried on for up to seven intervals, and a line of measurements grew from 150 KB to
     640 KB. Here only the agency loses by it.

### For the owner to decide
I saw each of these. None gave a warning.

- **A repeated option keeps only its last value.** `correct --process 103@103 --process 104@104 --to boots`
  says that it saved the correction, and moves only the second. So it is with `--tag`, and with
  `evidence --campaign`. A repeated `--to` does add up, so a user could expect the same of these.
- **A pause of the recorder is billed as one interval.** I stopped it for 22 s, as Ctrl-Z does. A helper
  worked for 20 s on soda's file and then opened boots's, and boots paid for all 19.99 s. NOTES.md says
  that the evidence at an interval's end stands for all of it, but also that time when the recorder
  wasn't running isn't measured. Should a very long interval go to overhead?
- **A link inside a project folder doesn't count as the project's.** With soda/footage linked to a folder
  outside, a helper had soda/footage/a and boots/a open. boots paid for all of its 1.03 s.
- **A tag that a program sets for itself after it has started isn't seen.** A job in boots's folder set
  its tag to soda through `os.environ`, and boots paid for its 1.04 s.
- **A queue that ignores SIGCHLD has no finished children.** Its 20 short jobs' 1.0 s went to the rest of
  the machine, with no row in the CSV to correct. README.md says that Linux adds it to the parent's total.
- **Use goes to overhead once a project folder is renamed during a job,** and so does use whose path is
  over 4,096 bytes long.
