#!/usr/bin/env python3
"""Runs each report on a whole month of samples, taken every 10 seconds."""
import concurrent.futures
import json
import os
import subprocess
import sys
import time
import zlib

PROCESSES = int(sys.argv[1]) if len(sys.argv) > 1 else 20
CAMPAIGNS = 10
SAMPLES_PER_DAY = 8640


def meter(*arguments):
    started = time.time()
    output = subprocess.check_output([os.environ["PROGRAM"], "books", *arguments], text=True)
    if arguments[0] != "campaign":
        print(f"{arguments[0]}: {time.time() - started:.1f} s")
    return output


def describe(pid, frame):
    """Even pids have a campaign's files open, and each odd pid is the child of the one before."""
    files = [f"/usr/share/fonts/{number}.ttf" for number in range(10)]
    if pid % 2 == 0:
        files.append(f"/jobs/c{pid // 2 % CAMPAIGNS}/shots/{frame}.exr")
    return {
        "pid": pid,
        "started": 5,
        "parent": pid - 1 if pid % 2 else 1,
        "name": "blender",
        "application": "blender",
        "context": {"open_files": files, "folder": "/home/ann"},
    }


def finished(index):
    """The first parent collects 5% of the machine's time, and a job in it has another campaign."""
    job = {**describe(10_002, index), "started": index, "parent": 100}
    return [{"parent": 100, "cpu_micros": PROCESSES * 100_000, "seen": [job]}]


def stamp(seconds):
    return time.strftime("%Y-%m-%dT%H:%M:%SZ", time.gmtime(seconds))


for number in range(CAMPAIGNS):
    meter("campaign", f"c{number}", "--client", f"Client {number}", "--folder", f"/jobs/c{number}")

# The applications use half of what the machine does. One of them opens a new file every interval,
# and the other parents every 60.
pids = range(100, 100 + PROCESSES)
readings = json.dumps([[pid, 1_000_000, 5_000_000] for pid in pids], separators=(",", ":"))
machine = {"cpu_micros": PROCESSES * 2_000_000, "memory_kib_seconds": PROCESSES * 10_000_000}
os.mkdir("books/1971-01")
for day in range(31):
    with open(f"books/1971-01/1971-01-{day + 1:02}.samples", "w") as file:
        for index in range(SAMPLES_PER_DAY):
            end = (365 + day) * 86400 + index * 10
            stands_alone = index % 60 == 0
            described = [describe(pid, index) for pid in (pids if stands_alone else pids[:1])]
            head = {"from": stamp(end - 10), "until": stamp(end), "elapsed_ms": 10_000}
            rest = {"machine": machine, "processes": described, "finished": finished(index)}
            body = json.dumps({**head, **rest})
            body = f'{body[:-1]},"readings":{readings}}}'
            checksum = zlib.crc32(body.encode(), 0 if stands_alone else checksum)
            file.write(f"{'=' if stands_alone else '+'}{checksum:08x} {body}\n")


def totals(*options):
    printed = meter("statement", "1971-01", *options)
    assert "744.00 of 744 hours" in printed
    return [row.split()[-1] for row in printed.split("\n\n")[2].splitlines()[1:]]


assert totals("--cost", "900") == ["45.00"] * CAMPAIGNS + ["450.00", "900.00"]

# There's a row for each file that a parent had open, and one for each child and finished job.
intervals, parents = 31 * SAMPLES_PER_DAY, PROCESSES // 2
rows = 2 * intervals + (parents - 1) * intervals // 60 + parents
evidence = meter("evidence", "1971-01")
assert evidence.count("\n") == 1 + rows

meter("issue", "1971-01", "--cost", "900")

meter("correct", "1971-01", "--application", "blender", "--to", "c3", "--reason", "all theirs")
assert totals() == ["481.50", "418.50", "900.00"]

# Three commands revise it at once. Each gets a number of its own, and only one has any changes.
with concurrent.futures.ThreadPoolExecutor() as pool:
    issued = pool.map(lambda reason: meter("issue", "1971-01", "--reason", reason), "abc")
assert sorted(issued) == [f"Issued revision {number} of 1971-01.\n" for number in (2, 3, 4)]
assert "Client 3,c3,45.00,481.50,436.50,0.00\n" in meter("changes", "1971-01", "2")
assert "Client 3,c3,481.50,481.50,0.00,0.00\n" in meter("changes", "1971-01", "4")
told = meter("statement", "1971-01", "--revision", "4", "--client", "Client 3")
assert told.endswith("\n\nCorrections\n  #1  application blender to c3\n      reason: all theirs\n")
assert totals("--revision", "1") == ["45.00"] * CAMPAIGNS + ["450.00", "900.00"]
assert meter("evidence", "1971-01", "--revision", "1") == evidence
