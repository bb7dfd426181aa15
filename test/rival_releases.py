#!/usr/bin/env python3
"""Runs many releases of $PROGRAM at once, on a real disk, and kills some of them.

It writes its files in the current folder.
"""
import collections
import csv
import os
import random
import shutil
import subprocess
import time

CASES = 20_000
CASES_EACH = 100
EXAMPLE = os.path.join(os.path.dirname(__file__), "..", "example")


def start(ref):
    command = [os.environ["PROGRAM"], "release", ".", "order.csv", "--ref", ref]
    return subprocess.Popen([*command, "--on", "2027-01-08"], stdout=subprocess.PIPE, text=True)


def main():
    random.seed(1)
    for name in ["charges.csv", "currencies.csv"]:
        shutil.copy(os.path.join(EXAMPLE, name), name)
    with open("stock.csv", "w") as file:
        file.write("case,owner,wine,vintage,bottles,abv,value,currency,arrived\n")
        file.writelines(f"C{at},Bo,Krug,,6x750,12,{at + 1},SGD,2026-01-01\n" for at in range(CASES))
    with open("order.csv", "w") as file:
        file.write(f"owner,wine,vintage,bottles,cases,route\nBo,Krug,,,{CASES_EACH},local\n")

    runs = {f"D{number}": start(f"D{number}") for number in range(40)}
    killed = random.sample(list(runs), 15)
    for ref in killed:
        time.sleep(random.random() / 50)
        runs[ref].kill()
    printed = {ref: run.communicate(timeout=60)[0] for ref, run in runs.items()}

    recorded = collections.defaultdict(list)
    with open("releases.csv", newline="") as file:
        for row in csv.DictReader(file):
            recorded[row["ref"]].append(row["case"])
    assert all(len(cases) == CASES_EACH for cases in recorded.values()), "one is partly recorded"
    assert len(set().union(*recorded.values())) == len(recorded) * CASES_EACH, "a case left twice"
    for ref, run in runs.items():
        assert ref in recorded or not printed[ref], f"{ref} printed, but isn't on record"
        if ref not in killed:
            assert run.returncode == 0, f"{ref} exited with {run.returncode}"
            listed = [line.split()[0] for line in printed[ref].splitlines() if "Krug  " in line]
            assert listed == recorded[ref], f"{ref} printed other cases than it recorded"


main()
