#!/usr/bin/env python3
"""Checks that $PROGRAM picks from a lopsided cellar about as quickly as from an even one.

It compares processor times for cellars of one size, so a slow or busy machine doesn't matter. It
writes its files in the current folder.
"""
import itertools
import os
import random
import resource
import shutil
import subprocess

CASES = 100_000
MOST_TIMES_SLOWER = 10
EXAMPLE = os.path.join(os.path.dirname(__file__), "..", "example")


def write_stock(spread):
    """`spread` says how many owners, wines, vintages and kinds of bottles there are."""
    owners, wines, vintages, bottles = (random.choices(range(count), k=CASES) for count in spread)
    cases = [
        (f"Owner {owner}", f"Wine {wine}", 2026 - vintage, f"6x{750 + size}")
        for owner, wine, vintage, size in zip(owners, wines, vintages, bottles)
    ]
    with open("stock.csv", "w") as file:
        file.write("case,value,owner,wine,vintage,bottles,abv,currency,arrived\n")
        for number, case in enumerate(cases):
            file.write("{},{},{},{},{},{},13,GBP,2026-01-01\n".format(number, 1 + number % 997, *case))
    return cases


def write_requests(cases, has_vintage=True, has_bottles=True):
    with open("requests.csv", "w") as file:
        file.write("owner,wine,vintage,bottles,route,cases\n")
        for owner, wine, vintage, bottles in cases[::10]:
            kind = f"{vintage if has_vintage else ''},{bottles if has_bottles else ''}"
            file.write(f"{owner},{wine},{kind},{random.choice(['local', 'export'])},1\n")


def write_named_requests(cases):
    with open("requests.csv", "w") as file:
        file.write("owner,wine,vintage,bottles,route,cases,case\n")
        for number in range(0, len(cases), 10):
            file.write("{},{},,,local,1,{}\n".format(*cases[number][:2], number))


def seconds_to_pick():
    before = resource.getrusage(resource.RUSAGE_CHILDREN)
    command = [os.environ["PROGRAM"], "pick", ".", "requests.csv", "--on", "2027-01-08"]
    subprocess.run(command, stdout=subprocess.DEVNULL, check=True)
    after = resource.getrusage(resource.RUSAGE_CHILDREN)
    return after.ru_utime + after.ru_stime - before.ru_utime - before.ru_stime


def main():
    random.seed(1)
    for name in ["charges.csv", "currencies.csv"]:
        shutil.copy(os.path.join(EXAMPLE, name), name)
    write_requests(write_stock((1000, 10, 1, 1)))
    even = seconds_to_pick()

    # First comes a merchant with one wine. Then each column is either all alike or very varied.
    too_slow = []
    for spread in [(1, 1, 60, 20), *itertools.product([1, 1000], repeat=4)]:
        cases = write_stock(spread)
        for named in itertools.product([True, False], repeat=2):
            write_requests(cases, *named)
            times = seconds_to_pick() / even
            if times > MOST_TIMES_SLOWER:
                too_slow.append(f"{spread} asked for by {named} took {times:.0f} times as long")
        write_named_requests(cases)
        times = seconds_to_pick() / even
        if times > MOST_TIMES_SLOWER:
            too_slow.append(f"{spread} asked for by id took {times:.0f} times as long")
    assert not too_slow, "\n".join(too_slow)


main()
