#!/usr/bin/env python3
"""Meters a real queue of jobs, and checks who is charged for the time that no sample saw."""
import os

from harness import Application, Ledger, Recorder, check_seconds

# For each line of input, the queue starts a job with that tag, or with none. The job works for each
# number of processor seconds that it's sent, and ends when it's sent 0.
QUEUE = """
import os, sys
JOB = '''
import sys, time
end = 0
print(flush=True)
while seconds := float(sys.stdin.readline()):
    end += seconds
    while time.process_time() < end: pass
    print(flush=True)
'''
print(flush=True)
for tag in sys.stdin:
    arguments = [sys.executable, "-IS", "-c", JOB]
    job = os.posix_spawn(sys.executable, arguments, {"MACHINE_TIME_CAMPAIGN": tag.strip()})
    usage = os.wait4(job, 0)[2]
    print(usage.ru_utime + usage.ru_stime, flush=True)
"""
APPLICATION = Application(f"q{os.getpid()}", QUEUE)


class Run(Recorder):
    """A queue that's being recorded in a new ledger."""

    def __init__(self, name, tag="", folder="/"):
        ledger = Ledger(name, ["soda", "boots", "cars"])
        self.queue, self.used = APPLICATION.start(tag=tag, folder=folder), 0
        super().__init__(ledger, APPLICATION, [self.queue])

    def __enter__(self):
        super().__enter__()
        self.sample_and_hold()
        return self

    def send(self, line):
        self.queue.stdin.write(f"{line}\n".encode())
        return self.queue.stdout.readline()

    def job(self, tag, seen=0, unseen=0):
        """Runs a job, with a sample between the two parts of its work if it has the first."""
        self.send(tag)
        if seen:
            self.send(seen)
            self.sample_and_hold()
        self.send(unseen)
        self.used += float(self.send(0))

    def check(self, own, finished):
        """Checks each campaign's seconds, in processes' own rows and in finished children's."""
        rows = self.ledger.rows_of(APPLICATION.name)
        children = [row for row in rows if row["basis"] == "finished children"]
        check_seconds([row for row in rows if row not in children], **own)
        check_seconds(children, **finished)
        charged = {row["campaign"] for row in children if float(row["cpu_seconds"]) > 0}
        assert charged == set(finished), children


# A job that was seen isn't charged for another client's that weren't.
with Run("mixed") as run:
    run.job("soda", seen=0.25, unseen=0.25)
    for _ in range(3):
        run.job("boots", unseen=0.3)
    run.sample_and_hold()
run.check(own={"soda": 0.25}, finished={"overhead": run.used - 0.25})

# A tagged queue's campaign has all the time of its untagged jobs, seen or not.
with Run("tagged", tag="soda") as run:
    for number in range(10):
        seen = 0.2 if number % 5 == 2 else 0
        run.job("", seen=seen, unseen=0.4 - seen)
    run.sample_and_hold()
run.check(own={"soda": 0.4}, finished={"soda": run.used - 0.4})

# A job's last moments don't follow a queue with another campaign, unless a correction joins them.
with Run("corrected", folder="cars") as run:
    run.job("soda", seen=1, unseen=0.5)
    run.sample_and_hold()
books, month = run.ledger, run.ledger.month
measured = books.measurements()
run.check(own={"soda": 1}, finished={"overhead": run.used - 1})
before = books.run("statement", month, "--cost", "100")

books.run("correct", month, "--tag", "soda", "--to", "cars", "--reason", "the wrong tag")
run.check(own={"cars": 1}, finished={"cars": run.used - 1})
assert books.measurements() == measured

books.run("withdraw", month, "1", "--reason", "it was right")
assert books.run("statement", month, "--cost", "100").startswith(before)
