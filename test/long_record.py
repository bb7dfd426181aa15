#!/usr/bin/env python3
"""Checks that with 200,000 cases on record, $PROGRAM prints what it would without their rows of
stock, and takes not much longer.

It compares processor times, so a slow or busy machine doesn't matter. It writes its files in the
current folder.
"""
import hashlib
import os
import resource
import subprocess
import sys

MOST_TIMES_SLOWER = 3
MONTH_END = os.path.join(os.path.dirname(__file__), "..", "bench", "month_end.py")


def run(arguments):
    """Returns the processor's seconds, and the exit code with a hash of the output."""
    before = resource.getrusage(resource.RUSAGE_CHILDREN)
    command = [os.environ["PROGRAM"], *arguments, "--on", "2027-01-31"]
    with subprocess.Popen(command, stdout=subprocess.PIPE) as process:
        digest = hashlib.file_digest(process.stdout, "sha1").digest()
    after = resource.getrusage(resource.RUSAGE_CHILDREN)
    seconds = after.ru_utime + after.ru_stime - before.ru_utime - before.ru_stime
    return seconds, (process.returncode, digest)


def take_out_released():
    with open("releases.csv", "rb") as file:
        gone = {line.split(b",")[2] for line in file.readlines()[1:]}
    with open("stock.csv", "rb") as file:
        left = [line for line in file if line.split(b",")[0] not in gone]
    with open("stock.csv", "wb") as file:
        file.writelines(left)
    os.remove("releases.csv")


def main():
    subprocess.run([sys.executable, MONTH_END, ".", "2000000", "200000"], check=True)
    jobs = [(["statement", "."], 0), (["pick", ".", "requests.csv"], 1)]
    with_record = [min(run(arguments) for _ in range(3)) for arguments, _ in jobs]
    take_out_released()
    for (arguments, exit_code), (seconds, outcome) in zip(jobs, with_record):
        usual_seconds, expected = run(arguments)
        assert outcome == expected and outcome[0] == exit_code, f"{arguments} printed otherwise"
        times = seconds / usual_seconds
        assert times <= MOST_TIMES_SLOWER, f"{arguments} took {times:.1f} times as long"
        print(f"{' '.join(arguments)}: {times:.1f} times as long with the record")


main()
