#!/usr/bin/env python3
"""Checks that $PROGRAM picks from a lopsided cellar about as quickly as from an even one.

It compares processor times for cellars of one size, so a slow or busy machine doesn't matter. It
writes its files in the current folder.
"""
import os
import random
import resource
import shutil
import subprocess

CASES = 100_000
MOST_TIMES_SLOWER = 10
EXAMPLE = os.path.join(os.path.dirname(__file__), "..", "example")


def write_stock(spread):
    """`spread` says how many owners, wines, vintages and kinds of bottles there are."""
    owners, wines, vintages, bottles = (random.choices(range(count), k=CASES) for count in spread)
    cases = [
        (f"Owner {owner}", f"Wine {wine}", 2026 - vintage, f"6x{750 + size}")
        for owner, wine, vintage, size in zip(owners, wines, vintages, bottles)
    ]
    with open("stock.csv", "w") as file:
        file.write("case,value,owner,wine,vintage,bottles,abv,currency,arrived\n")
        for number, case in enumerate(cases):
            file.write("{},{},{},{},{},{},13,GBP,2026-01-01\n".format(number, number % 997, *case))
    return cases


def write_requests(cases):
    with open("requests.csv", "w") as file:
        file.write("owner,wine,vintage,bottles,route,cases\n")
        for case in cases[::10]:
            file.write("{},{},{},{},{},1\n".format(*case, random.choice(["local", "export"])))


def seconds_to_pick():
    before = resource.getrusage(resource.RUSAGE_CHILDREN)
    command = [os.environ["PROGRAM"], "pick", ".", "requests.csv", "--on", "2027-01-08"]
    subprocess.run(command, stdout=subprocess.DEVNULL, check=True)
    after = resource.getrusage(resource.RUSAGE_CHILDREN)
    return after.ru_utime + after.ru_stime - before.ru_utime - before.ru_stime


def main():
    random.seed(1)
    for name in ["charges.csv", "currencies.csv"]:
        shutil.copy(os.path.join(EXAMPLE, name), name)
    write_requests(write_stock((1000, 10, 1, 1)))
    even = seconds_to_pick()

    # One merchant holds one wine, in 60 vintages and 20 kinds of bottles.
    write_requests(write_stock((1, 1, 60, 20)))
    times = seconds_to_pick() / even
    assert times <= MOST_TIMES_SLOWER, f"it took {times:.0f} times as long as for an even cellar"


main()
