#!/usr/bin/env python3
"""Meters real processes, and compares the evidence with what each of them says that it used."""
import csv
import os
import signal
import subprocess
import sys
import time
from collections import Counter
from datetime import datetime
from glob import glob

PROGRAM = os.environ["PROGRAM"]
APPLICATION = f"./r{os.getpid()}-with-a-long-name"

# Each job works for a fixed amount of processor time, so a busy machine doesn't change the result.
JOB = """
import os, sys, time
def work(seconds):
    end = time.process_time() + seconds
    while time.process_time() < end: pass
def in_child(seconds):
    if os.fork() == 0:
        work(seconds)
        os._exit(0)
    os.wait()
files = [open(name) for name in sys.argv[2:]]
kept = bytes([1]) * (100 << 20) if sys.argv[1] == "large" else b""
print(flush=True)
sys.stdin.readline()
before = os.times()
if sys.argv[1] == "children":
    in_child(0.6)
    for _ in range(20): in_child(0.02)
else:
    work(0.5)
print(sum(os.times()[:4]) - sum(before[:4]), flush=True)
sys.stdin.readline()
"""


def meter(*arguments):
    return subprocess.check_output([PROGRAM, "books", *arguments], text=True)


def start(*arguments, folder="/", tag=""):
    job = subprocess.Popen(
        [os.path.abspath(APPLICATION), *arguments],
        cwd=folder,
        env={"MACHINE_TIME_CAMPAIGN": tag, "SECRET": "hunter2"},
        stdin=subprocess.PIPE,
        stdout=subprocess.PIPE,
        stderr=subprocess.DEVNULL,
        bufsize=0,
    )
    job.stdout.readline()
    return job


def evidence():
    """Returns this script's rows. Other scripts' tagged jobs are sampled too."""
    rows = csv.DictReader(meter("evidence", month).splitlines())
    return [row for row in rows if row["application"] == APPLICATION[2:]]


def check_seconds(expected):
    found = Counter()
    for row in evidence():
        found[row["campaign"]] += float(row["cpu_seconds"])
    for campaign in set(found) | set(expected):
        # Linux counts in hundredths of a second, and both sides round several of its counters.
        assert abs(found[campaign] - expected[campaign]) < 0.1, (found, expected)


with open(APPLICATION, "w") as script:
    script.write(f"#!{sys.executable}{JOB}")
os.chmod(APPLICATION, 0o755)
for campaign in ["soda", "boots", "tea"]:
    os.mkdir(campaign)
    meter("campaign", campaign, "--client", campaign.title(), "--folder", campaign)
open_files = [os.path.abspath(name).encode() for name in ["soda/can", "boots/heel"]]
open_files.append(open_files[0] + b"\xff\n")
for name in open_files:
    open(name, "w").close()

# The test has to fit in one month.
while (month := time.strftime("%Y-%m", time.gmtime())) != time.strftime(
    "%Y-%m", time.gmtime(time.time() + 60)
):
    time.sleep(1)

jobs = {
    "tagged": start("plain", open_files[1], tag="soda"),
    "helper": start("large", *open_files, folder="tea"),
    "farm": start("children", folder="tea"),
    "stray": start("plain"),
}
recorder = subprocess.Popen(
    [PROGRAM, "books", "record", APPLICATION[2:], "--every", "100ms", "--count", "1200"],
    stderr=subprocess.PIPE,
)
try:
    assert b"recording" in recorder.stderr.readline()
    for job in jobs.values():
        job.stdin.write(b"\n")
    used = {name: float(job.stdout.readline()) for name, job in jobs.items()}
    time.sleep(0.5)
    evidence()  # A report can be made while the recorder runs.
finally:
    recorder.send_signal(signal.SIGTERM)
    exit_code = recorder.wait()
    for job in jobs.values():
        job.kill()
assert exit_code == 0

expected = Counter(
    soda=used["tagged"] + used["helper"] / 2,
    boots=used["helper"] / 2,
    tea=used["farm"],
    overhead=used["stray"],
)
check_seconds(expected)

# The helper held 100 MiB and an interpreter, and half of that is each campaign's.
[half] = [row for row in evidence() if row["campaign"] == "boots"]
start_time, end_time = (datetime.fromisoformat(half[key][:-1]) for key in ["from", "until"])
mib = int(half["memory_kib_seconds"]) / 1024 / (end_time - start_time).total_seconds()
assert 49 < mib < 65, mib


def measurements():
    names = sorted(glob(f"books/{month}/*.samples"))
    return [open(name, "rb").read() for name in names]


before = measurements()
assert b"hunter2" not in b"".join(before)
[stray] = {row["process"] for row in evidence() if row["basis"] == "no evidence"}
meter("correct", month, "--process", stray, "--to", "boots", "--reason", "a pitch")
expected["boots"] += expected.pop("overhead")
check_seconds(expected)
assert measurements() == before

table = meter("statement", month, "--cost", "999.99").split("\n\n")[2].splitlines()
*cents, total = (int(row.split()[-1].replace(".", "")) for row in table[1:])
assert len(cents) == 4 and sum(cents) == total == 99999, table
