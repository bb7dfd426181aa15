"""Writes the month-end cellar that README.md's times are for.

    python3 bench/month_end.py FOLDER [CASES [CASES_ON_RECORD]]
"""
import datetime
import itertools
import os
import random
import sys

DAY = datetime.date(2027, 1, 31)
CURRENCIES = {"SGD": 1, "GBP": 1.7125, "EUR": 1.463, "USD": 1.3421, "HKD": 0.1718, "JPY": 0.008712}
BOTTLES = {"6x750": 55, "12x750": 33, "3x1500": 5, "6x1500": 3, "4x750+1x1500": 3, "6x375+3x750": 1}
CHARGES = """charge,route,kind,up_to_abv,up_to_litres,rate
Duty,local,duty,0.5,,0
Duty,local,duty,12,,70
Duty,local,duty,,,88
Handling,both,fee,,,4.50
GST,local,tax,,,9
Storage,both,storage,,4.5,1.50
Storage,both,storage,,9,2.75
Storage,both,storage,,,4
Permit,export,fee,,,30
"""
RECORD_HEADER = "ref,day,case,owner,wine,vintage,bottles,abv,route,value,duty,tax,storage,fee,to_pay"
SYLLABLES = "la tour mar gaux lyn bel air mon rose pon tet ca non ver sas si lim tan wei ko".split()


def word():
    return "".join(random.choices(SYLLABLES, k=random.choice([1, 2, 2, 2, 3]))).capitalize()


def names(count, make):
    found = {}
    while len(found) < count:
        found[make(len(found))] = None
    return list(found)


def wine_name(number):
    is_accented = number % 3 == 0
    styles = ["Château", "Côte", "Viña"] if is_accented else ["Domaine", "Clos", "Tenuta"]
    return f"{random.choice(styles)} {word()} {word()}"


def make_cases(count):
    owners = names(max(count // 100, 1), lambda _: f"{word()} {word()}")
    wines = names(5000, wine_name)
    shares = list(itertools.accumulate((rank + 3) ** -0.75 for rank in range(len(owners))))
    dates = [str(DAY - datetime.timedelta(days)) for days in range(15 * 365)]
    columns = zip(
        random.sample(range(count), count),
        random.choices(owners, cum_weights=shares, k=count),
        random.choices(list(BOTTLES), BOTTLES.values(), k=count),
        random.choices(list(CURRENCIES), k=count),
    )
    for number, owner, bottles, currency in columns:
        value = random.lognormvariate(7, 1) / CURRENCIES[currency]
        yield (
            f"C{number:07}",
            owner,
            random.choice(wines),
            random.randrange(2005, 2023),
            bottles,
            "" if random.random() < 0.02 else random.randrange(110, 156) / 10,
            f"{value:.0f}" if currency == "JPY" else f"{value:.2f}",
            currency,
            random.choice(dates),
        )


def make_requests(cases):
    for _, owner, wine, vintage, bottles, *_ in random.choices(cases, k=len(cases) // 10):
        yield (
            owner,
            wine,
            vintage if random.random() < 1 / 2 else "",
            bottles if random.random() < 1 / 3 else "",
            random.randint(1, 3),
            "local" if random.random() < 2 / 3 else "export",
        )


def make_record(cases):
    for number, case in enumerate(cases):
        yield (f"D{number // 3}", DAY, *case[:6], "local", case[6], 51.48, 355.63, 21, 4.5, 432.61)


def write_csv(name, header, rows):
    with open(name, "w", encoding="utf-8") as file:
        file.write(header + "\n")
        file.writelines(",".join(map(str, cells)) + "\n" for cells in rows)


def main():
    random.seed(1)
    cases = list(make_cases(int(sys.argv[2]) if len(sys.argv) > 2 else 2_000_000))
    os.makedirs(sys.argv[1], exist_ok=True)
    os.chdir(sys.argv[1])
    write_csv("stock.csv", "case,owner,wine,vintage,bottles,abv,value,currency,arrived", cases)
    write_csv("requests.csv", "owner,wine,vintage,bottles,cases,route", make_requests(cases))
    write_csv("currencies.csv", "currency,sgd_per_unit", CURRENCIES.items())
    with open("charges.csv", "w", encoding="utf-8") as file:
        file.write(CHARGES)
    if len(sys.argv) > 3:
        write_csv("releases.csv", RECORD_HEADER, make_record(random.sample(cases, int(sys.argv[3]))))


main()
