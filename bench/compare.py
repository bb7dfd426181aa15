"""Times builds in turn on a cellar, and checks that they print the same.

    python3 bench/compare.py FOLDER RUNS PROGRAM...
"""
import hashlib
import os
import statistics
import subprocess
import sys
import time


def run(command, folder):
    """Returns the milliseconds, the peak megabytes, and the exit code with a hash of the output."""
    output, peak = f"{folder}/output.txt", f"{folder}/peak.txt"
    with open(output, "wb") as file:
        start = time.perf_counter()
        code = subprocess.call(["time", "-qf", "%M", "-o", peak, *command], stdout=file)
        elapsed = time.perf_counter() - start
    with open(output, "rb") as file, open(peak) as kilobytes:
        digest = hashlib.file_digest(file, "sha1").digest()
        megabytes = int(kilobytes.read()) / 1024
    os.remove(output)
    os.remove(peak)
    return elapsed * 1000, megabytes, (code, digest)


def main():
    folder, runs, *programs = sys.argv[1:]
    with open(f"{folder}/requests.csv", encoding="utf-8") as file:
        owner = file.readlines()[1].split(",")[0].strip('"')
    jobs = {
        "statements": ["statement", folder],
        "one owner": ["statement", folder, "--owner", owner],
        "pick": ["pick", folder, f"{folder}/requests.csv"],
    }
    for job, arguments in jobs.items():
        commands = [[program, *arguments, "--on", "2027-01-31"] for program in programs]
        rounds = [[run(command, folder) for command in commands] for _ in range(int(runs))]
        for program, results in zip(programs, zip(*rounds)):
            times, peaks, _ = zip(*results)
            middle, best, peak = statistics.median(times), min(times), statistics.median(peaks)
            print(f"{job:10} {middle:7.1f} ms (best {best:7.1f}) {peak:7.1f} MB  {program}")
        assert len({result[2] for results in rounds for result in results}) == 1, "outputs differ"


main()
