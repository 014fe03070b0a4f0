#!/usr/bin/env python3
"""Meters a real queue of jobs, and checks who is charged for the time that no sample saw."""
import csv
import os
import signal
import subprocess
import sys
import time
from collections import Counter
from glob import glob

PROGRAM = os.environ["PROGRAM"]
APPLICATION = os.path.abspath(f"q{os.getpid()}")

# For each line of input, the queue starts a job with that tag, or with none. The job works for each
# number of processor seconds that it's sent, and ends when it's sent 0.
QUEUE = """
import os, sys
JOB = '''
import sys, time
end = 0
print(flush=True)
while seconds := float(sys.stdin.readline()):
    end += seconds
    while time.process_time() < end: pass
    print(flush=True)
'''
print(flush=True)
for tag in sys.stdin:
    arguments = [sys.executable, "-IS", "-c", JOB]
    job = os.posix_spawn(sys.executable, arguments, {"MACHINE_TIME_CAMPAIGN": tag.strip()})
    usage = os.wait4(job, 0)[2]
    print(usage.ru_utime + usage.ru_stime, flush=True)
"""


class Run:
    """A queue and its recorder, which is held between samples so that a busy machine can't change
    what each of them sees."""

    def __init__(self, ledger, tag="", folder="/"):
        self.ledger, self.used = ledger, 0
        for campaign in ["soda", "boots", "cars"]:
            self.meter("campaign", campaign, "--client", campaign.title(), "--folder", campaign)
        self.queue = subprocess.Popen(
            [APPLICATION],
            cwd=folder,
            env={"MACHINE_TIME_CAMPAIGN": tag},
            stdin=subprocess.PIPE,
            stdout=subprocess.PIPE,
            bufsize=0,
        )
        self.queue.stdout.readline()
        name = os.path.basename(APPLICATION)
        self.recorder = subprocess.Popen(
            [PROGRAM, ledger, "record", name, "--every", "100ms", "--count", "600"],
            stderr=subprocess.PIPE,
        )

    def __enter__(self):
        assert b"recording" in self.recorder.stderr.readline()
        self.sample()
        return self

    def __exit__(self, *_):
        for process in [self.recorder, self.queue]:
            process.kill()
            process.wait()

    def meter(self, *arguments):
        return subprocess.check_output([PROGRAM, self.ledger, *arguments], text=True)

    def measurements(self):
        names = sorted(glob(f"{self.ledger}/*/*.samples"))
        return b"".join(open(name, "rb").read() for name in names)

    def sample(self):
        """Waits for two samples, since the first may have begun before the recorder was held."""
        wanted = self.measurements().count(b"\n") + 2
        self.recorder.send_signal(signal.SIGCONT)
        while self.measurements().count(b"\n") < wanted:
            assert self.recorder.poll() is None
            time.sleep(0.005)
        self.recorder.send_signal(signal.SIGSTOP)

    def send(self, line):
        self.queue.stdin.write(f"{line}\n".encode())
        return self.queue.stdout.readline()

    def job(self, tag, seen=0, unseen=0):
        """Runs a job, with a sample between the two parts of its work if it has the first."""
        self.send(tag)
        if seen:
            self.send(seen)
            self.sample()
        self.send(unseen)
        self.used += float(self.send(0))

    def check(self, own, finished):
        """Checks each campaign's seconds, in processes' own rows and in finished children's."""
        found = {False: Counter(), True: Counter()}
        for row in csv.DictReader(self.meter("evidence", month).splitlines()):
            if row["application"] != os.path.basename(APPLICATION):
                continue  # Other scripts' tagged jobs are sampled too.
            found[row["basis"] == "finished children"][row["campaign"]] += float(row["cpu_seconds"])
        for actual, expected in [(found[False], own), (found[True], finished)]:
            for campaign in set(actual) | set(expected):
                # This allows for the queue's own use, and for counters in hundredths of a second.
                assert abs(actual[campaign] - expected.get(campaign, 0)) < 0.1, (found, expected)
        assert set(+found[True]) == set(finished), found


with open(APPLICATION, "w") as script:
    script.write(f"#!{sys.executable}{QUEUE}")
os.chmod(APPLICATION, 0o755)
for campaign in ["soda", "boots", "cars"]:
    os.mkdir(campaign)

# The test has to fit in one month.
while (month := time.strftime("%Y-%m", time.gmtime())) != time.strftime(
    "%Y-%m", time.gmtime(time.time() + 60)
):
    time.sleep(1)

# A job that was seen isn't charged for another client's that weren't.
with Run("mixed") as run:
    run.job("soda", seen=0.25, unseen=0.25)
    for _ in range(3):
        run.job("boots", unseen=0.3)
    run.sample()
run.check(own={"soda": 0.25}, finished={"overhead": run.used - 0.25})

# A tagged queue's campaign has all the time of its untagged jobs, seen or not.
with Run("tagged", tag="soda") as run:
    for number in range(10):
        seen = 0.2 if number % 5 == 2 else 0
        run.job("", seen=seen, unseen=0.4 - seen)
    run.sample()
run.check(own={"soda": 0.4}, finished={"soda": run.used - 0.4})

# A job's last moments don't follow a queue with another campaign, unless a correction joins them.
with Run("corrected", folder="cars") as run:
    run.job("soda", seen=1, unseen=0.5)
    run.sample()
measured = run.measurements()
run.check(own={"soda": 1}, finished={"overhead": run.used - 1})
before = run.meter("statement", month, "--cost", "100")

run.meter("correct", month, "--tag", "soda", "--to", "cars", "--reason", "the wrong tag")
run.check(own={"cars": 1}, finished={"cars": run.used - 1})
assert run.measurements() == measured

run.meter("withdraw", month, "1", "--reason", "it was right")
assert run.meter("statement", month, "--cost", "100").startswith(before)
