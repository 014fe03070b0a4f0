#!/usr/bin/env python3
"""Holds real pages of each kind, and checks what they add to a job's memory and to the machine's.

Anything else that takes or frees memory meanwhile would spoil it, so it isn't run with the tests.
It needs root, 6 GiB of free memory, and a TMPDIR that's on a disk.
"""
import json
import os
import subprocess
import sys
import tempfile
from contextlib import contextmanager
from glob import glob

PROGRAM = os.path.abspath(os.environ["PROGRAM"])
APPLICATION = f"m{os.getpid()}"
GIB = 2

HOLDER = f"""
import ctypes, mmap, sys, tempfile
kind, size = sys.argv[1], {GIB} << 30
if "private" in kind:
    pages = mmap.mmap(-1, size, mmap.MAP_PRIVATE)
    for at in range(0, size, 4096): pages[at] = 1
else:
    file = tempfile.TemporaryFile(dir="/dev/shm" if "tmpfs" in kind else ".")
    file.truncate(size)
    pages = mmap.mmap(file.fileno(), size)
    for at in range(0, size, 4096): pages[at]
if "locked" in kind: assert ctypes.CDLL(None).mlockall(1) == 0
if "freed" in kind: pages.madvise(mmap.MADV_FREE)
if "unmapped" in kind: pages.close()
print(flush=True)
sys.stdin.read()
"""


@contextmanager
def holding(program, kind):
    pipes = {"stdin": subprocess.PIPE, "stdout": subprocess.PIPE}
    with subprocess.Popen([program, "-c", HOLDER, kind], env={}, **pipes) as holder:
        assert holder.stdout.readline()
        yield


def measure():
    """Returns the GiB that the job and the machine have in use."""
    with tempfile.TemporaryDirectory(dir=".") as ledger:
        command = [PROGRAM, ledger, "record", APPLICATION, "--every", "500ms", "--count", "1"]
        subprocess.run(command, check=True, capture_output=True)
        [name] = glob(f"{ledger}/*/*.samples")
        sample = json.loads(open(name).read().partition(" ")[2])
    used = sum(reading[2] for reading in sample["readings"]), sample["machine"]["memory_kib_seconds"]
    return [amount * 1000 / sample["elapsed_ms"] / (1 << 20) for amount in used]


with tempfile.TemporaryDirectory() as folder:
    os.chdir(folder)
    os.symlink(sys.executable, APPLICATION)

    # With this there, Linux's totals alone can't say which of the mapped pages are a file's.
    with holding(sys.executable, "unmapped tmpfs"):
        for kind in [
            *["private", "locked private", "freed private"],
            *["file", "locked file", "unmapped file"],
            *["tmpfs", "locked tmpfs", "unmapped tmpfs"],
        ]:
            for is_job in [True, False]:
                _, before = measure()
                with holding(f"./{APPLICATION}" if is_job else sys.executable, kind):
                    job, machine = measure()
                print(f"{kind}: the job has {job:.2f} GiB, and the machine {machine - before:.2f} more")
                assert abs(job - (GIB if is_job and "unmapped" not in kind else 0)) < 0.05

                # Linux doesn't count the free pages that each processor keeps at hand.
                assert abs(machine - before - (0 if kind == "unmapped file" else GIB)) < GIB / 3
