#!/usr/bin/env python3
"""Meters real processes, and compares the evidence with what each of them says that it used."""
import os
import time
from datetime import datetime

from harness import SECRET, Application, Ledger, Recorder, check_seconds

# Each job works for a fixed amount of processor time, so a busy machine doesn't change the result.
JOB = """
import os, sys, time
def work(seconds):
    end = time.process_time() + seconds
    while time.process_time() < end: pass
def in_child(seconds):
    if os.fork() == 0:
        work(seconds)
        os._exit(0)
    os.wait()
files = [open(name) for name in sys.argv[2:]]
kept = bytes([1]) * (100 << 20) if sys.argv[1] == "large" else b""
print(flush=True)
sys.stdin.readline()
before = os.times()
if sys.argv[1] == "children":
    in_child(0.6)
    for _ in range(20): in_child(0.02)
else:
    work(0.5)
print(sum(os.times()[:4]) - sum(before[:4]), flush=True)
sys.stdin.readline()
"""

application = Application(f"r{os.getpid()}-with-a-long-name", JOB)
books = Ledger("books", ["soda", "boots", "tea"])
open_files = [os.path.abspath(name).encode() for name in ["soda/can", "boots/heel"]]
open_files.append(open_files[0] + b"\xff\n")
for name in open_files:
    open(name, "w").close()

jobs = {
    "tagged": application.start("plain", open_files[1], tag="soda"),
    "helper": application.start("large", *open_files, folder="tea"),
    "farm": application.start("children", folder="tea"),
    "stray": application.start("plain"),
}
with Recorder(books, application, jobs.values()) as recorder:
    for job in jobs.values():
        job.stdin.write(b"\n")
    used = {name: float(job.stdout.readline()) for name, job in jobs.items()}
    time.sleep(0.5)
    books.rows_of(application.name)  # A report can be made while the recorder runs.
    recorder.process.terminate()
    assert recorder.process.wait() == 0

expected = dict(
    soda=used["tagged"] + used["helper"] / 2,
    boots=used["helper"] / 2,
    tea=used["farm"],
    overhead=used["stray"],
)
check_seconds(books.rows_of(application.name), **expected)

# The helper held 100 MiB and an interpreter, and half of that is each campaign's.
[half] = [row for row in books.rows_of(application.name) if row["campaign"] == "boots"]
start_time, end_time = (datetime.fromisoformat(half[key][:-1]) for key in ["from", "until"])
mib = int(half["memory_kib_seconds"]) / 1024 / (end_time - start_time).total_seconds()
assert 49 < mib < 65, mib

before = books.measurements()
assert SECRET.encode() not in before
[stray] = {row["process"] for row in books.rows_of(application.name) if row["basis"] == "no evidence"}
books.run("correct", books.month, "--process", stray, "--to", "boots", "--reason", "a pitch")
expected["boots"] += expected.pop("overhead")
check_seconds(books.rows_of(application.name), **expected)
assert books.measurements() == before

table = books.run("statement", books.month, "--cost", "999.99").split("\n\n")[2].splitlines()
*cents, total = (int(row.split()[-1].replace(".", "")) for row in table[1:])
assert len(cents) == 4 and sum(cents) == total == 99999, table
