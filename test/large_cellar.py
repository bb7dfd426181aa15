#!/usr/bin/env python3
"""Runs $PROGRAM on a large cellar, and compares all that it prints with a plain version.

This is what tests the processor's real vector instructions, and the real sizes of parts, batches
and pages. It writes its files in the current folder, and takes the number of cases as an optional
argument.
"""
import collections
import csv
import datetime
import decimal
import functools
import itertools
import os
import random
import subprocess
import sys
import unicodedata
from decimal import Decimal

decimal.getcontext().prec = 60

DAY = datetime.date(2027, 2, 28)
CURRENCIES = {"SGD": "1", "GBP": "1.7125", "IDR": "0.00008513", "KWD": "4.40517777"}
LITRES = {"6x750": "4.5", "12x750": "9", "1x375": "0.375", "3x750+1x1500": "3.75"}
CHARGES = """charge,route,kind,up_to_abv,up_to_litres,rate
Handling,both,fee,,,4.995
Duty,local,duty,8,,60.125
Duty,local,duty,,,88
GST,local,tax,,,9
Storage,both,storage,,4.5,1.125
Storage,both,storage,,,2.75
Insurance,export,tax,,,0.25
"""
HEADINGS = {
    "local": ["Handling", "Duty", "GST", "Storage"],
    "export": ["Handling", "Storage", "Insurance"],
}
KINDS = {"Handling": "fee", "Duty": "duty", "GST": "tax", "Storage": "storage", "Insurance": "tax"}
TITLES = {"local": "local release", "export": "export"}

Case = collections.namedtuple("Case", "case owner wine vintage bottles abv value currency arrived")
Request = collections.namedtuple("Request", "owner wine vintage bottles cases route case")


def any_holding(count):
    # One merchant has a fifth of the stock, all of one wine, and makes a fifth of the requests.
    if random.random() < 0.2:
        return "Merchant", "Claret"
    # Capitals make another owner, but not another wine.
    owner = random.choice(["O'Neil", "O'NEIL", "Tan, Zoë", "The Straits Fine Wine Society, member"])
    wine = random.choice(["Château", "CHÂTEAU", "Dow's"])
    return f"{owner} {random.randrange(count // 400 + 1)}", f"{wine} {random.randrange(10)}"


def any_case(number, count):
    id_form = random.choice(["#{}", "C{:07}", "{}b", "Lot Nº '19/SG/{:07}"])
    value = Decimal(random.randrange(1, 10 ** random.randrange(4, 16))) / 1000
    return Case(
        id_form.format(number),
        *any_holding(count),
        random.choice(["", "NV", "2010", "2011", "2012"]),
        random.choice(list(LITRES)),
        "" if random.random() < 0.05 else Decimal(random.randrange(2200)) / 100,
        value,
        random.choice(list(CURRENCIES)),
        DAY - datetime.timedelta(random.randrange(-30, 5000)),
    )


def any_request(count):
    return Request(
        *any_holding(count + 2000),  # A few of these owners have no cases.
        random.choice(["", "", "NV", "2010"]),
        random.choice(["", "6x750"]),
        random.randrange(1, 6),
        random.choice(["local", "export"]),
        "",
    )


def name_some_cases(requests, cases):
    """Adds requests that name a case. A few of them name the same one, or get a cell wrong."""
    mixed = list(requests)
    for case in random.choices(cases, k=len(requests) // 2):
        vintage, route = random.choice(["", case.vintage]), random.choice(["local", "export"])
        request = Request(case.owner, case.wine.upper(), vintage, "", 1, route, case.case)
        if random.random() < 0.1:
            slips = [{"owner": "Merchant"}, {"wine": "Claret"}, {"bottles": "6x750"}, {"case": "C"}]
            request = request._replace(**random.choice(slips))
        mixed.insert(random.randrange(len(mixed) + 1), request)
    return mixed


def cents(dollars):
    return Decimal(dollars).quantize(Decimal("0.01"), decimal.ROUND_HALF_UP)


@functools.cache
def quote(case, route):
    """Returns the value, each charge and their total, or the reason that there's no quote."""
    if case.arrived > DAY:
        return "it hasn't arrived yet"
    if route == "local" and case.abv in ("", 0):
        return "its alcohol strength is unknown"
    litres = Decimal(LITRES[case.bottles])
    value = cents(case.value * Decimal(CURRENCIES[case.currency]))
    months = (DAY.year - case.arrived.year) * 12 + DAY.month - case.arrived.month
    months += DAY.day >= case.arrived.day
    handling = cents("4.995")
    storage = cents(months * Decimal("1.125" if litres <= Decimal("4.5") else "2.75"))
    if route == "local":
        duty = cents(litres * case.abv / 100 * Decimal("60.125" if case.abv <= 8 else "88"))
        lines = [handling, duty, cents((value + handling + duty) * 9 / 100), storage]
    else:
        lines = [handling, storage, cents((value + handling + storage) / 400)]
    if value + sum(lines) > 10**12:
        return "its value and charges come to over S$1 trillion"
    return [value, *lines, sum(lines)]


def has_quote(case, route):
    return not isinstance(quote(case, route), str)


def label(case_or_request):
    return f"{case_or_request.wine} {case_or_request.vintage}".rstrip()


def table(cases, route):
    if not cases:
        return
    names = [[case.case, label(case), case.bottles] for case in cases] + [["Total", "", ""]]
    quotes = [quote(case, route) for case in cases]
    quotes.append([sum(column) for column in zip(*quotes)])
    rows = [["Case", "Wine", "Bottles", "Value", *HEADINGS[route], "To pay"]]
    rows += [start + [f"{amount:,}" for amount in amounts] for start, amounts in zip(names, quotes)]
    yield from line_up(rows, names=3)


def line_up(rows, names):
    widths = [max(map(len, column)) for column in zip(*rows)]
    layout = "  ".join(f"{{:{'<' if at < names else '>'}{size}}}" for at, size in enumerate(widths))
    return (layout.format(*row) for row in rows)


def statements(cases):
    by_owner = collections.defaultdict(list)
    for case in cases:
        by_owner[case.owner].append(case)
    for number, (owner, held) in enumerate(by_owner.items()):
        if number > 0:
            yield ""
        yield f"Statement for {owner} on {DAY}, in SGD"
        for route, title in TITLES.items():
            yield from ["", f"For {title}"]
            yield from table([case for case in held if has_quote(case, route)], route)
            for case in held:
                if not has_quote(case, route):
                    yield f"No quote for {case.case} ({label(case)}): {quote(case, route)}."


def suits(case, request):
    return (
        (request.owner, request.wine.lower()) == (case.owner, case.wine.lower())
        and request.vintage in ("", case.vintage)
        and request.bottles in ("", case.bottles)
        and has_quote(case, request.route)
    )


def picks(cases, requests):
    """Yields the list of cases that each request gets."""
    by_id, kept_for = {case.case: case for case in cases}, {}
    for turn, request in enumerate(requests):
        if request.case in by_id and suits(by_id[request.case], request):
            kept_for.setdefault(request.case, turn)

    holdings, queues, taken = collections.defaultdict(list), {}, set(kept_for)
    for case in cases:
        holdings[case.owner, case.wine.lower()].append(case)
    for turn, request in enumerate(requests):
        if request.case:
            yield [by_id[request.case]] if kept_for.get(request.case) == turn else []
            continue
        want = request._replace(cases=1)
        if want not in queues:
            matching = [case for case in holdings[want.owner, want.wine.lower()] if suits(case, want)]
            queues[want] = iter(sorted(matching, key=lambda case: quote(case, want.route)[-1]))
        free = (case for case in queues[want] if case.case not in taken)
        picked = list(itertools.islice(free, request.cases))
        taken.update(case.case for case in picked)
        yield picked


def pick_lists(cases, requests):
    for number, (request, picked) in enumerate(zip(requests, picks(cases, requests)), 1):
        title = TITLES[request.route]
        count = "1 case" if request.cases == 1 else f"{request.cases:,} cases"
        which = f"case {request.case}" if request.case else count
        wine = f"{label(request)} in {request.bottles}" if request.bottles else label(request)
        if number > 1:
            yield ""
        yield f"Request {number}: {request.owner}, {which} of {wine}, for {title}"
        yield from table(picked, request.route)
        if lack := request.cases - len(picked):
            yield f"Short by {lack}: the owner has no matching case left with a quote for {title}."


def recorded_amounts(case, route):
    value, *lines, total = quote(case, route)
    kinds = [KINDS[heading] for heading in HEADINGS[route]]
    sums = [
        cents(sum(line for line, kind in zip(lines, kinds) if kind == wanted))
        for wanted in ["duty", "tax", "storage", "fee"]
    ]
    return [value, *sums, total]


def record_row(case, route):
    abv = "" if case.abv in ("", 0) else f"{case.abv:.2f}"
    return ["D1", str(DAY), *case[:5], abv, route, *map(str, recorded_amounts(case, route))]


def summary(released):
    yield f"Releases from {DAY} to {DAY}, in SGD"
    for route, title in TITLES.items():
        cases = [case for case, taken_by in released if taken_by == route]
        names = [[str(DAY), "D1", case.case, case.owner] for case in cases] + [["Total", "", "", ""]]
        amounts = [recorded_amounts(case, route) for case in cases]
        amounts.append([sum(column) for column in zip(*amounts)])
        rows = [["Day", "Ref", "Case", "Owner", "Value", "Duty", "Tax", "Storage", "Fee", "To pay"]]
        rows += [start + [f"{amount:,}" for amount in row] for start, row in zip(names, amounts)]
        yield from ["", f"For {title}", *line_up(rows, names=4)]


def retype(name):
    """Now and then, gives a name other spacing or apostrophes, a mark, or separate accents."""
    if random.random() < 0.1:
        name = name.replace("'", random.choice("\u2018\u2019"))
    if random.random() < 0.1:
        name = unicodedata.normalize("NFD", name)
    if random.random() < 0.1:
        name = name.replace(" ", random.choice(["  ", "\t", "\xa0", " \u200b\u3000"]))
    if random.random() < 0.1:
        at = random.randrange(len(name) + 1)
        name = name[:at] + random.choice("\xad\u200b\u200e\ufeff") + name[at:]
    return name + "\xa0" if random.random() < 0.1 else name


def retype_names(row):
    names = [name for name in row._fields if name in ("case", "owner", "wine")]
    return row._replace(**{name: retype(getattr(row, name)) for name in names})


def any_spelling(cell):
    padded = f" {cell} " if random.random() < 0.02 else str(cell)
    return f'"{padded}"' if "," in padded or random.random() < 0.02 else padded


def write_csv(name, header, rows):
    with open(name, "w", encoding="utf-8") as file:
        file.writelines(",".join(map(any_spelling, cells)) + "\n" for cells in [header, *rows])


def check(arguments, exit_code, expected_lines, error=""):
    command = [os.environ["PROGRAM"], *arguments, "--on", str(DAY)]
    run = subprocess.run(command, capture_output=True)
    assert (run.returncode, run.stderr.decode()) == (exit_code, error), (run.returncode, run.stderr)
    lines = run.stdout.decode().split("\n")
    for number, (line, expected) in enumerate(itertools.zip_longest(lines, [*expected_lines, ""])):
        assert line == expected, f"{arguments}, line {number + 1}: {line!r} isn't {expected!r}"
    print(f"{' '.join(arguments)}: {len(lines) - 1:,} lines agree")


def check_repeated_ids(cases):
    """Lists one id of each form again, at the far end of the file, for an owner nobody asks for."""
    size = os.path.getsize("stock.csv")
    for mark in "#CbL":
        repeated = next(case.case for case in cases[len(cases) // 8 :] if mark in case.case)
        with open("stock.csv", "a", encoding="utf-8") as file:
            file.write(f"{retype(repeated)},Stranger,Hock,,6x750,12,1,SGD,2020-01-01\n")
        error = f"unbond: ./stock.csv, line {len(cases) + 2}: case {repeated} is listed twice\n"
        check(["pick", ".", "requests.csv"], 2, [], error)
        os.truncate("stock.csv", size)


def check_release(cases, requests, requests_file):
    """Releases all that the requests can get, and then runs each command on what's left."""
    filled = [(asked, got) for asked, got in zip(requests, picks(cases, requests)) if got]
    order = [asked._replace(cases=len(got)) for asked, got in filled]
    released = [(case, asked.route) for asked, got in filled for case in got]
    write_csv("order.csv", Request._fields, map(retype_names, order))
    printed = [*pick_lists(cases, order), "", f"Released {len(released):,} cases as D1."]
    check(["release", ".", "order.csv", "--ref", "D1"], 0, printed)
    with open("releases.csv", encoding="utf-8", newline="") as file:
        assert list(csv.reader(file))[1:] == [record_row(*row) for row in released]

    gone = {case.case for case, _ in released}
    left = [case for case in cases if case.case not in gone]
    check(["statement", "."], 0, list(statements(left)))
    check(["pick", ".", requests_file], 1, list(pick_lists(left, requests)))
    check(["summary", ".", "--from", str(DAY), "--to", str(DAY)], 0, list(summary(released)))
    os.remove("releases.csv")


def main():
    count = int(sys.argv[1]) if len(sys.argv) > 1 else 100_003
    random.seed(1)
    cases = [any_case(number, count) for number in range(count)]
    cases[-1] = cases[-1]._replace(owner="Latecomer")
    requests = [any_request(count) for _ in range(count // 10)]
    requests.insert(len(requests) // 2, Request("Merchant", "claret", "", "", 5000, "export", ""))
    mixed = name_some_cases(requests, cases)
    write_csv("stock.csv", Case._fields, map(retype_names, cases))
    write_csv("requests.csv", Request._fields[:-1], (retype_names(row)[:-1] for row in requests))
    write_csv("mixed.csv", Request._fields, map(retype_names, mixed))
    write_csv("currencies.csv", ["currency", "sgd_per_unit"], CURRENCIES.items())
    with open("charges.csv", "w", encoding="utf-8") as file:
        file.write(CHARGES)

    jobs = [
        (["statement", "."], 0, list(statements(cases))),
        (["pick", ".", "requests.csv"], 1, list(pick_lists(cases, requests))),
        (["pick", ".", "mixed.csv"], 1, list(pick_lists(cases, mixed))),
    ]
    for owner in {case.owner[:2]: case.owner for case in cases}.values():  # One of each kind.
        held = [case for case in cases if case.owner == owner]
        jobs.append((["statement", ".", "--owner", retype(owner)], 0, list(statements(held))))
    for job in jobs:
        check(*job)
    check_repeated_ids(cases)
    check_release(cases, requests, "requests.csv")
    check_release(cases, mixed, "mixed.csv")

    # A blank row that's too long to scan leaves each file to the plain reader.
    headers = {"stock": Case._fields, "requests": Request._fields[:-1], "mixed": Request._fields}
    for name, header in headers.items():
        with open(f"{name}.csv", "a", encoding="utf-8") as file:
            file.write(" " * 70_000 + "," * (len(header) - 1) + "\n")
    for job in jobs[:4]:
        check(*job)


main()
