# unbond

Prices taking each case of wine out of a Singapore bonded cellar, for local release and for export.
It prints owners' statements, and picks the cheapest cases to fill their requests.

## Running it

    stet build -o tmp/unbond
    tmp/unbond statement example
    tmp/unbond statement example --owner 'Ann Tan' --on 2027-01-08
    tmp/unbond pick example example/requests.csv --on 2027-01-08

The last of those prints:

    Request 1: Ann Tan, 2 cases of Château Latour, for local release
    Case   Wine                 Bottles      Value    Duty       GST  Storage    To pay
    A3     Château Latour 2015  3x1500    3,900.00   51.48    355.63    21.00    428.11
    A1     Château Latour 2010  6x750     7,192.50   53.46    652.14    15.00    720.60
    Total                                11,092.50  104.94  1,007.77    36.00  1,148.71

    Request 2: Ann Tan, 1 case of Château Latour 2010 in 6x750, for export
    Case   Wine                 Bottles     Value  Storage  Permit  To pay
    A2     Château Latour 2010  6x750    6,802.95   102.00   30.00  132.00
    Total                                6,802.95   102.00   30.00  132.00

`--on` is the day that the wine leaves, which is otherwise today in Singapore. Amounts are in
Singapore dollars. "To pay" is the sum of the charges, and doesn't include the value.

The exit code is 1 if a request was short, 2 for a mistake in the input, and 3 if output was lost.

## The files

A cellar is a folder of three CSV files, like example/, whose rates are only illustrations. Columns
may come in any order, and extra ones are ignored.

**stock.csv** has a row for each case.

| Column | Holds |
|-|-|
| case, owner, wine | A unique id, and two names |
| vintage | A year, NV or nothing |
| bottles | Counts and sizes in millilitres, such as `6x750` or `4x750+1x1500` |
| abv | Percent alcohol, to 2 places. Leave it blank if it's unknown |
| value, currency | The whole case's declared value, to 3 places |
| arrived | A date, such as 2026-03-15 |

**currencies.csv** has `currency` and `sgd_per_unit`, to 8 places. SGD needs no row.

**charges.csv** has the duty, tax and storage rates, in the order that they're applied. `charge` is
a name, `route` is `local`, `export` or `both`, and `kind` says what `rate`, to 4 places, means.

| Kind | The rate is |
|-|-|
| duty | Dollars for each litre of pure alcohol |
| tax | A percentage of the value plus every charge above this one on the route |
| storage | Dollars for each month begun since the case arrived |
| fee | Dollars for the case |

A charge with bands takes several rows. A case pays the rate of the first row whose `up_to_abv` and
`up_to_litres` (for the whole case) it doesn't exceed. The last row has to leave both blank.

The converted value, and then each charge in turn, is rounded to the cent, with halves going up.

**A file of requests** has `owner`, `wine`, `vintage`, `bottles`, `cases` (how many) and `route`
(`local` or `export`). A blank vintage or bottles matches any. Requests are filled from the top, each
with the matching cases that have least to pay on its route.

## Speed

These times are for a month-end cellar of 2 million cases (165 MB) and 20,000 owners, on a four-core
Xeon with AVX-512. With only AVX2, they're up to a tenth longer.

| Job | Time | Peak memory |
|-|-:|-:|
| `statement`, which writes 490 MB to a file | 225 ms | 59 MB |
| `statement --owner` | 58 ms | 10 MB |
| `pick`, with 200,000 requests | 125 ms | 40 MB |

This writes that cellar, and times 11 runs of each job. Name several builds to compare them.

    python3 bench/month_end.py tmp/month_end
    python3 bench/compare.py tmp/month_end 11 tmp/unbond

A run has four stages, whose modules are in src/.

| Stage | Modules | How it works |
|-|-|-|
| Scan | stock_file, request_file, pieces, cells, columns, names, id_set, wanted | Each core reads its part of a file 32 KB at a time, finds the cells with vectors, and turns them into numbers. Every row is checked, even one that the job then drops. |
| Store | stock, requests, catalog, ledger, packed, blocks | A case is packed into about 16 bytes, beside its owner's others. |
| Price and pick | cellar, prices, kernel, lanes, picking, shelves | A batch of owners is unpacked, and priced 16 cases at a time with SIMD. The kernel keeps whole numbers in float lanes, and lanes.stet explains why that's exact. |
| Print | report, tables, dollars, labels, buffer, output | Pages are laid out on all cores, and each is printed while the next are made. |

The scan gives up on a file that has a mistake, or a row of over 64 KB. A plain reader then reads it,
and says what any mistake is. At this size, that takes a few seconds and about a gigabyte.

## What's proved, checked and tested

**Proved,** of each batch of cases and requests, once their names have been turned into numbers:
- A case of unknown strength is marked as having no local release quote, and is never picked for
  local release.
- A request gets only matching cases that its owner holds, and no more than it asked for.
- No case in the batch is picked twice.
- If the batch has a matching case with a quote that's still free after a request's turn, then that
  request was filled in full, with cases whose quotes are no dearer.

**Checked at run time:** a quote's lines add up to its total. If one didn't, the program would stop
before printing that quote.

**Only tested:**
- The amounts, and which other cases get a quote. The built program matches Python's decimals on
  100,000 cases (test/large_cellar.py).
- Reading the files, which includes refusing a repeated case id, and giving names the same number
  just when they match. The scan is compared with the plain reader, on sound and damaged files.
- Making the batches, so that all of an owner's requests and matching cases are in the same one, once
  each, and putting the batches' picks back in order.
- How ties are broken, and all that's printed, which includes the rows of sums and leaving out a
  quote that was refused.

On generated cellars, all that's printed matches a plain version in integers (src/plain.tests).
