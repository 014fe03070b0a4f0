#!/usr/bin/env python3
"""Meters real processes that do the things which make /proc hard to read."""
import os

from harness import Application, Ledger, Recorder, check_seconds

# A job calls `pause` wherever it wants to be sampled.
PRELUDE = """
import ctypes, os, sys, threading, time
libc = ctypes.CDLL(None)
def work(seconds):
    end = time.process_time() + seconds
    while time.process_time() < end: pass
def pause():
    os.write(1, b"\\n")
    os.read(0, 1)
pause()
"""


def run(name, source, tag="", folder="/", sampled_as=None):
    """Runs a job, and returns its rows of evidence from a new ledger of that name."""
    ledger = Ledger(name, ["soda", "boots"])
    application = Application(f"o{os.getpid()}", PRELUDE + source)
    job = application.start(os.getcwd(), tag=tag, folder=folder)
    with Recorder(ledger, application, [job], tag) as recorder:
        is_paused = True
        while is_paused:
            recorder.sample_and_hold()
            job.stdin.write(b"\n")
            is_paused = job.stdout.readline()
        assert job.wait() == 0

    # The recorder had the job's tag too.
    assert not any(row["process"].startswith(f"{recorder.process.pid}@") for row in ledger.all_rows())
    return ledger.rows_of(sampled_as or application.name)


# A supervisor for soda adopts orphans, as `tini -s` does. Its worker starts a wrapper, which starts
# a render for boots. The wrapper and then the render end in one interval.
ORPHAN = """
libc.prctl(36, 1, 0, 0, 0)  # PR_SET_CHILD_SUBREAPER
collected, has_collected = os.pipe()
if os.fork():
    os.wait()
    os.write(has_collected, b".")
    os.wait()
elif os.fork():
    os.wait()
    os.read(collected, 1)
    pause()
else:
    ready, is_ready = os.pipe()
    wrapper = os.getpid()
    if os.fork():
        os.read(ready, 1)
        os._exit(0)
    render = open(sys.argv[1] + "/boots/heel", "w")
    work(1)
    pause()
    os.write(is_ready, b".")
    while os.getppid() == wrapper: time.sleep(0.01)
    work(0.3)
"""
check_seconds(run("orphan", ORPHAN, folder="soda"), boots=1, overhead=0.3)

# The main thread ends, and leaves the work to another. Linux then shows the process as a zombie.
THREADS = """
def render():
    while ") Z " not in open("/proc/self/stat").read(): time.sleep(0.01)
    scene = open(sys.argv[1] + "/boots/heel", "w")
    work(0.5)
    pause()
    os._exit(0)
threading.Thread(target=render).start()
libc.pthread_exit(None)
"""
rows = run("threads", THREADS, folder="soda")
check_seconds(rows, boots=0.5)
assert any(row["campaign"] == "boots" and int(row["memory_kib_seconds"]) > 0 for row in rows)

# Someone saves a new version of soda's scene, while a helper is still working from the old one.
REPLACED = """
os.chdir(sys.argv[1])
for name in ["soda/can", "soda/can.new", "boots/heel"]: open(name, "w").close()
scenes = [open("soda/can"), open("boots/heel")]
pause()
os.rename("soda/can.new", "soda/can")
work(1)
pause()
scenes[0].close()
work(0.4)
pause()
"""
check_seconds(run("replaced", REPLACED), soda=0.5, boots=0.9)

# Whatever is done to its name, a file counts for as long as it's open, and no longer. A file that's
# opened next may get the same descriptor and the same inode.
FATES = """
os.chdir(sys.argv[1])
os.makedirs("boots/old", exist_ok=True)
for name in ["boots/old/heel", "boots/new"]: open(name, "w").write(name)
scene = open("boots/old/heel")
pause()
{fate}
work(0.2)
pause()
pause()
scene.close()
for name in ["boots/old/heel", "boots/moved"]:
    if os.path.exists(name): os.remove(name)
scratch = open("scratch", "w")
os.remove("scratch")
work(0.2)
pause()
"""
for number, fate in enumerate([
    'os.rename("boots/old/heel", "boots/moved")',
    'os.rename("boots/new", "boots/old/heel")',
    'os.remove("boots/old/heel")',
    'os.remove("boots/old/heel"); os.rmdir("boots/old")',
    'os.link("boots/old/heel", "boots/moved"); os.remove("boots/old/heel")',
]):
    check_seconds(run(f"fate{number}", FATES.format(fate=fate)), boots=0.2, overhead=0.2)

# A process sets the title that `ps` shows, which writes over the environment that /proc has.
TITLE = """
start, end = map(int, open("/proc/self/stat").read().split()[49:51])
ctypes.memset(start, 0, end - start)
work(0.5)
pause()
"""
check_seconds(run("title", TITLE, tag="soda", folder="boots"), soda=0.5)

# A job is started in the background under another name, and is an orphan before any sample sees it.
BACKGROUND = """
ended, is_running = os.pipe()
if os.fork():
    os.close(is_running)
    os.wait()
    os.read(ended, 1)
else:
    shell = os.getpid()
    if os.fork(): os._exit(0)
    os.setsid()
    libc.prctl(15, b"denoise", 0, 0, 0)  # PR_SET_NAME
    while os.getppid() == shell: time.sleep(0.01)
    work(0.5)
    pause()
"""
check_seconds(run("background", BACKGROUND, tag="soda", sampled_as="denoise"), soda=0.5)
