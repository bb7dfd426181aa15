# unbond

Prices taking each case of wine out of a Singapore bonded cellar, for local release and for export.
It prints owners' statements, and picks the cheapest cases to fill their requests.

## Running it

    stet build -o tmp/unbond
    tmp/unbond statement example
    tmp/unbond statement example --owner 'Ann Tan' --on 2027-01-08
    tmp/unbond pick example example/requests.csv --on 2027-01-08

The last of those prints:

    Request 1: Ann Tan, 2 cases of Château Latour, for local release
    Case   Wine                 Bottles      Value    Duty       GST  Storage    To pay
    A3     Château Latour 2015  3x1500    3,900.00   51.48    355.63    21.00    428.11
    A1     Château Latour 2010  6x750     7,192.50   53.46    652.14    15.00    720.60
    Total                                11,092.50  104.94  1,007.77    36.00  1,148.71

    Request 2: Ann Tan, 1 case of Château Latour 2010 in 6x750, for export
    Case   Wine                 Bottles     Value  Storage  Permit  To pay
    A2     Château Latour 2010  6x750    6,802.95   102.00   30.00  132.00
    Total                                6,802.95   102.00   30.00  132.00

`--on` is the day that the wine leaves, which is otherwise today in Singapore. Amounts are in
Singapore dollars. "To pay" is the sum of the charges, and doesn't include the value.

The exit code is 1 if a request was short, 2 for a mistake in the input, and 3 if output was lost.

## The files

A cellar is a folder of three CSV files, like example/, whose rates are only illustrations. Columns
may come in any order, and extra ones are ignored.

**stock.csv** has a row for each case.

| Column | Holds |
|-|-|
| case, owner, wine | A unique id, and two names |
| vintage | A year, NV or nothing |
| bottles | Counts and sizes in millilitres, such as `6x750` or `4x750+1x1500` |
| abv | Percent alcohol, to 2 places. Leave it blank if it's unknown |
| value, currency | The whole case's declared value, to 3 places |
| arrived | A date, such as 2026-03-15 |

**currencies.csv** has `currency` and `sgd_per_unit`, to 8 places. SGD needs no row.

**charges.csv** has the duty, tax and storage rates, in the order that they're applied. `charge` is
a name, `route` is `local`, `export` or `both`, and `kind` says what `rate`, to 4 places, means.

| Kind | The rate is |
|-|-|
| duty | Dollars for each litre of pure alcohol |
| tax | A percentage of the value plus every charge above this one on the route |
| storage | Dollars for each month begun since the case arrived |
| fee | Dollars for the case |

A charge with bands takes several rows. A case pays the rate of the first row whose `up_to_abv` and
`up_to_litres` (for the whole case) it doesn't exceed. The last row has to leave both blank.

The converted value, and then each charge in turn, is rounded to the cent, with halves going up.

**A file of requests** has `owner`, `wine`, `vintage`, `bottles`, `cases` (how many) and `route`
(`local` or `export`). A blank vintage or bottles matches any. Requests are filled from the top, each
with the matching cases that have least to pay on its route.

## Speed

src/kernel.stet prices 16 cases at a time with SIMD. It keeps whole numbers in float lanes, and
src/lanes.stet explains why that's exact. On a four-core Xeon, with a million cases:

| Job | Time |
|-|-:|
| Both quotes for every case, by the plain version on one core | 230 ms |
| The same by the kernel, on one core with AVX2 | 35 ms |
| Reading and pricing the stock | 0.8 s |
| `pick`, with 100,000 requests | 1.8 s |
| `statement`, which peaks at 740 MB | 3.1 s |

## What's proved, checked and tested

**Proved,** of the quotes and picks that are handed to the code that prints them:
- A case of unknown strength gets no local release quote, and is never picked for local release.
- A request gets only matching cases that its owner holds, and no more than it asked for.
- No row of the stock is picked twice in a run.
- If a matching case with a quote is still free after a request's turn, then that request was filled
  in full, with cases whose quotes are no dearer.

**Checked at run time:** a quote's lines add up to its total. If one didn't, the program would stop
without printing anything.

**Only tested:**
- The amounts, and which other cases get a quote. They match a plain version in integers
  (src/plain.tests) on generated cellars, and the built program matches Python's decimals on 100,000
  cases (test/large_cellar.py).
- Reading the files, which includes refusing a repeated case id and ignoring capitals in a wine's name.
- How ties are broken, and all that's printed, including the rows of sums.
