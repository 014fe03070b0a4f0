"""What the scripts that meter real processes share. Each runs in an empty folder of its own."""
import csv
import os
import signal
import subprocess
import sys
import time
from collections import Counter
from glob import glob

PROGRAM = os.environ["PROGRAM"]

# Every job has this in its environment, and it must never be recorded.
SECRET = "hunter2"


def wait_out_months_end():
    """Returns this month, once it has at least a minute left, so that a recording fits in it."""
    while (month := time.strftime("%Y-%m", time.gmtime())) != time.strftime(
        "%Y-%m", time.gmtime(time.time() + 60)
    ):
        time.sleep(1)
    return month


class Application:
    """A Python script that runs under its own name."""

    def __init__(self, name, source):
        self.name, self.path = name, os.path.abspath(name)
        with open(self.path, "w") as script:
            script.write(f"#!{sys.executable}{source}")
        os.chmod(self.path, 0o755)

    def start(self, *arguments, tag="", folder="/"):
        """Returns the process once it has printed a line to say that it's ready."""
        process = subprocess.Popen(
            [self.path, *arguments],
            cwd=folder,
            env={"MACHINE_TIME_CAMPAIGN": tag, "SECRET": SECRET},
            stdin=subprocess.PIPE,
            stdout=subprocess.PIPE,
            bufsize=0,
        )
        assert process.stdout.readline()
        return process


class Ledger:
    """A new ledger, in which each campaign has a project folder of its own name."""

    def __init__(self, folder, campaigns):
        self.folder, self.month = folder, wait_out_months_end()
        for campaign in campaigns:
            os.makedirs(campaign, exist_ok=True)
            self.run("campaign", campaign, "--client", campaign.title(), "--folder", campaign)

    def run(self, *arguments):
        return subprocess.check_output([PROGRAM, self.folder, *arguments], text=True)

    def measurements(self):
        names = sorted(glob(f"{self.folder}/*/*.samples"))
        return b"".join(open(name, "rb").read() for name in names)

    def all_rows(self):
        return list(csv.DictReader(self.run("evidence", self.month).splitlines()))

    def rows_of(self, name):
        """Returns one application's evidence, since other scripts' tagged jobs are sampled too."""
        return [row for row in self.all_rows() if row["application"] == name]


class Recorder:
    """Records from the start of a `with` block. At its end, the recorder and `jobs` are killed."""

    def __init__(self, ledger, application, jobs, tag=""):
        self.ledger, self.jobs = ledger, jobs
        options = ["--every", "100ms", "--count", "1200"]
        self.process = subprocess.Popen(
            [PROGRAM, ledger.folder, "record", application.name, *options],
            env={"MACHINE_TIME_CAMPAIGN": tag},
            stderr=subprocess.PIPE,
        )

    def __enter__(self):
        assert b"recording" in self.process.stderr.readline()
        return self

    def __exit__(self, *_):
        for process in [self.process, *self.jobs]:
            process.kill()
            process.wait()

    def sample_and_hold(self):
        """Takes a sample, and then holds the recorder until the next call, so that a busy machine
        can't change what each sample sees."""
        # The first of these may have begun before the recorder was held.
        wanted = self.ledger.measurements().count(b"\n") + 2
        self.process.send_signal(signal.SIGCONT)
        while self.ledger.measurements().count(b"\n") < wanted:
            assert self.process.poll() is None
            time.sleep(0.005)
        self.process.send_signal(signal.SIGSTOP)


def check_seconds(rows, **expected):
    """Checks each campaign's CPU seconds in these rows of evidence."""
    found = Counter()
    for row in rows:
        found[row["campaign"]] += float(row["cpu_seconds"])
    for campaign in set(found) | set(expected):
        # This allows for starting processes, and for counters in hundredths of a second.
        assert abs(found[campaign] - expected.get(campaign, 0)) < 0.1, (found, expected)
