# Reviews

## 2027-01-07, of a781faa
I ran the built program as root, on real processes and on hand-made ledgers. I tried background jobs,
orphans, odd tags and file names, far-off times, the largest cost, names in reasons, 60 commands at
once, a full output disk, and ledgers that were cut short, replaced or linked. A month of 200 processes
takes 6 s, or about 20 s with 100 corrections of them all or 1,000 of single processes. I didn't try
other users' processes, containers or a hung file server.

Below, soda is Fizz's campaign and boots is Stride's. `rend` is a link to Python, and the application
that's given to `record`. `burn.py N` uses N seconds of processor time.

### Bugs, worst first
1. **A job that's started in the background is never sampled, however long it runs.**
   - Input: with `record rend` running, at the usual 10 s, run
     `MACHINE_TIME_CAMPAIGN=soda rend -c 'import os, time; os.system("python3 burn.py 22 &"); time.sleep(23)'`.
   - Right: soda has about 20 CPU seconds. The job has soda's tag and lives through two samples.
     README.md says that the applications "and all that they start" are sampled, and NOTES.md that "an
     orphan is still sampled".
   - Seen: soda has 0.03 s and pays 0.80 of 100.00. The job's 22 s are "the rest of the machine", with
     no warning. It has no row in the CSV, so no correction can recover it. `setsid -f` does the same.
     If the shell lingers for one sample, the job is billed in full. An orphan that was being sampled
     is also lost when the recorder restarts: soda had 1.67 s of a 5 s job.
2. **Once the ledger is replaced by a copy, two recorders can write to it, and use is billed twice.**
   - Input: with `record rend --every 250ms` running, run a 2 s job tagged soda. Swap in a copy, as a
     restore would: `cp -a books new; mv books old; mv -T new books`. Start `record` again, which
     would have been refused before the swap, and run a 2 s job tagged boots.
   - Right: each has 2 s and they pay about the same, or the statement reports damage. NOTES.md says
     that a ledger has one recorder at a time, and that no use is counted twice (rule 6).
   - Seen: both recorders go on adding to the same file. soda has 2.02 s and pays 22.25, and boots has
     4.04 s and pays 44.51. The statement exits with 0 and isn't marked INCOMPLETE.
3. **A month is billed and issued without its campaigns if they're behind a broken link.**
   - Input: move campaigns.json to another folder and leave a link to it. The statement is still right,
     with 30.00 for soda and 20.00 for boots. Rename that folder, as if its disk were gone, and run
     `statement` or `issue` with `--cost 100`.
   - Right: a refusal. NOTES.md says that there's no statement while the campaigns can't be read, and a
     broken link at corrections.json is refused.
   - Seen: both exit with 0, and revision 1 is saved for good with all 100.00 as overhead.
4. **A client's statement shows another client's name if it has an invisible character in it.**
   - Input: with another client called Bitburger, run
     `correct 2026-12 --tag boots --to soda --reason $'Not Bit\u00adburger'`. That's a soft hyphen, as
     in text that's pasted from a web page. Then print Fizz's statement.
   - Right: `reason: Not [another client]`, by rule 13. To a reader it's the name, spelled correctly.
   - Seen: the name is printed. So it is with U+200B inside it, or U+200D after it. With U+200E inside
     `boots`, the statement drops the mark and prints exactly `boots`.

### For the owner to decide
I saw each of these. None gave a warning.

Not yet in NOTES.md or README.md:
- **A lost corrections.json undoes an issued revision's corrections.** After revision 1 had correction
  #1, I removed the file and raised the cost from 100 to 110. Revision 2 took Fizz from 10.00 to 33.00,
  and the next correction was #1 again. The file is in the month's folder, so it can go astray when
  measurements are archived. A missing campaigns.json likewise makes an unissued month all overhead.
  Should these be refused?
- **`evidence --campaign soda` prints reasons in full,** with other clients' names. It's the natural CSV
  to send to a client, and only the statement hides them.

Named already, and able to hurt a client or the agency:
- **Near spellings aren't hidden.** With clients `Red Bull` and `Stride Ltd.`, Fizz was shown
  `tag redbull`, `tag boots2027`, and `RedBull`, `red-bull`, `Stride Ltd` and `Stride` in a reason. A
  mistyped tag is a likely cause for a correction, and a client's legal name is seldom typed in full.
  A process's own title is printed too, as in `parent: Stride boots, by tag soda`.
- **A folder that's added through a link before it exists is accepted, and never matches.** A job that
  later worked there went wholly to overhead.
- **A day's file that's cut short changes the bill,** with exit code 0. A draft also prints changed
  measurements without saying so, though `issue` then needs `--as-found`.
- **Removing the latest revision** gave two different revisions 2, for 200.00 and 300.00. The owner has
  accepted this.
- **A client can pay for another's use,** in the ways that README.md and NOTES.md give:
  - soda's queue paid for 1.56 s of short jobs that were tagged boots.
  - soda's supervisor paid for 1.00 s of boots's, after it adopted an orphan.
  - soda paid for 0.49 s of a boots job that had ended and wasn't yet collected.
  - soda paid for all of a boots job that set its title at once, in soda's folder.
  - boots paid for all of a shared helper whose soda file was only mapped, or deleted and then written.
