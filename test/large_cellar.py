#!/usr/bin/env python3
"""Runs $PROGRAM on a large cellar, and checks every quote and pick against Python's decimals.

This is what tests the processor's real vector instructions. It writes its files in the current
folder, and takes the number of cases as an optional argument.
"""
import collections
import datetime
import decimal
import os
import random
import subprocess
import sys
from decimal import Decimal

decimal.getcontext().prec = 60

DAY = datetime.date(2027, 2, 28)
CURRENCIES = {"SGD": "1", "GBP": "1.7125", "IDR": "0.00008513", "KWD": "4.40517777"}
LITRES = {"6x750": "4.5", "12x750": "9", "1x375": "0.375", "3x750+1x1500": "3.75"}
CHARGES = """charge,route,kind,up_to_abv,up_to_litres,rate
Handling,both,fee,,,4.995
Duty,local,duty,8,,60.125
Duty,local,duty,,,88
GST,local,tax,,,9
Storage,both,storage,,4.5,1.125
Storage,both,storage,,,2.75
Insurance,export,tax,,,0.25
"""

Case = collections.namedtuple("Case", "case owner wine vintage bottles abv value currency arrived")
Request = collections.namedtuple("Request", "owner wine vintage bottles cases route")


def any_holding(count):
    # One merchant has a fifth of the stock, all of one wine, and makes a fifth of the requests.
    if random.random() < 0.2:
        return "Merchant", "Claret"
    return f"Owner {random.randrange(count // 100)}", f"Château {random.randrange(10)}"


def any_case(number, count):
    return Case(
        f"#{number}",
        *any_holding(count),
        random.randrange(2010, 2015),
        random.choice(list(LITRES)),
        "" if random.random() < 0.05 else Decimal(random.randrange(2200)) / 100,
        Decimal(random.randrange(10 ** random.randrange(4, 15))) / 1000,
        random.choice(list(CURRENCIES)),
        DAY - datetime.timedelta(random.randrange(-30, 5000)),
    )


def any_request(count):
    return Request(
        *any_holding(count),
        random.choice(["", 2010, 2011]),
        random.choice(["", "6x750"]),
        random.randrange(1, 6),
        random.choice(["local", "export"]),
    )


def cents(dollars):
    return Decimal(dollars).quantize(Decimal("0.01"), decimal.ROUND_HALF_UP)


def quote(case, route):
    """Returns the value, each charge and their total, or None if there's no quote."""
    if case.arrived > DAY or (route == "local" and case.abv == ""):
        return None
    litres = Decimal(LITRES[case.bottles])
    value = cents(case.value * Decimal(CURRENCIES[case.currency]))
    months = (DAY.year - case.arrived.year) * 12 + DAY.month - case.arrived.month
    months += DAY.day >= case.arrived.day
    handling = cents("4.995")
    storage = cents(months * Decimal("1.125" if litres <= Decimal("4.5") else "2.75"))
    if route == "local":
        duty = cents(litres * case.abv / 100 * Decimal("60.125" if case.abv <= 8 else "88"))
        lines = [handling, duty, cents((value + handling + duty) * 9 / 100), storage]
    else:
        lines = [handling, storage, cents((value + handling + storage) / 400)]
    return [value, *lines, sum(lines)]


def row(case, route):
    return [case.case, *(f"{amount:,}" for amount in quote(case, route))]


def statement_rows(cases):
    by_owner = collections.defaultdict(list)
    for case in cases:
        by_owner[case.owner].append(case)
    for held in by_owner.values():
        for route in ["local", "export"]:
            yield from (row(case, route) for case in held if quote(case, route))


def pick_rows(cases, requests):
    holdings, queues, taken = collections.defaultdict(list), {}, set()
    for case in cases:
        holdings[case.owner, case.wine].append(case)
    for request in requests:
        want = request._replace(cases=1)
        if want not in queues:
            matching = [
                case
                for case in holdings[want.owner, want.wine]
                if want.vintage in ("", case.vintage)
                and want.bottles in ("", case.bottles)
                and quote(case, want.route)
            ]
            queues[want] = iter(sorted(matching, key=lambda case: quote(case, want.route)[-1]))
        free = (case for case in queues[want] if case.case not in taken)
        for _, case in zip(range(request.cases), free):
            taken.add(case.case)
            yield row(case, want.route)


def write_csv(name, header, rows):
    with open(name, "w", encoding="utf-8") as file:
        file.writelines(",".join(map(str, cells)) + "\n" for cells in [header, *rows])


def check(arguments, exit_code, expected_rows):
    command = [os.environ["PROGRAM"], *arguments, "--on", str(DAY)]
    run = subprocess.run(command, capture_output=True, encoding="utf-8")
    assert (run.returncode, run.stderr) == (exit_code, ""), (run.returncode, run.stderr)
    lines = [line for line in run.stdout.splitlines() if line.startswith("#")]
    for line, (case, *amounts) in zip(lines, expected_rows, strict=True):
        words = line.split()
        assert words[0] == case and words[-len(amounts):] == amounts, (line, case, amounts)
    print(f"{arguments[0]}: {len(lines):,} quotes agree")


def main():
    count = int(sys.argv[1]) if len(sys.argv) > 1 else 100_003
    random.seed(1)
    cases = [any_case(number, count) for number in range(count)]
    requests = [any_request(count) for _ in range(count // 10)]
    write_csv("stock.csv", Case._fields, cases)
    write_csv("requests.csv", Request._fields, requests)
    write_csv("currencies.csv", ["currency", "sgd_per_unit"], CURRENCIES.items())
    with open("charges.csv", "w", encoding="utf-8") as file:
        file.write(CHARGES)
    check(["statement", "."], 0, statement_rows(cases))
    check(["pick", ".", "requests.csv"], 1, pick_rows(cases, requests))


main()
