# unbond

Prices taking each case of wine out of a Singapore bonded cellar, for local release and for export.
It prints owners' statements, and picks the cheapest cases to fill their requests.

## Running it

    stet build -o tmp/unbond
    tmp/unbond statement example
    tmp/unbond statement example --owner 'Ann Tan' --on 2027-01-08
    tmp/unbond pick example example/requests.csv --on 2027-01-08

The last of those prints:

    Request 1: Ann Tan, 2 cases of Château Latour, for local release
    Case   Wine                 Bottles      Value    Duty       GST  Storage    To pay
    A3     Château Latour 2015  3x1500    3,900.00   51.48    355.63    21.00    428.11
    A1     Château Latour 2010  6x750     7,192.50   53.46    652.14    15.00    720.60
    Total                                11,092.50  104.94  1,007.77    36.00  1,148.71

    Request 2: Ann Tan, 1 case of Château Latour 2010 in 6x750, for export
    Case   Wine                 Bottles     Value  Storage  Permit  To pay
    A2     Château Latour 2010  6x750    6,802.95   102.00   30.00  132.00
    Total                                6,802.95   102.00   30.00  132.00

`--on` is the day that the wine leaves, which is otherwise today in Singapore. Amounts are in
Singapore dollars. "To pay" is the sum of the charges, and doesn't include the value.

The exit code is 1 if a request was short, 2 for a mistake in the input, and 3 if output was lost.
A closed pipe, as after `| head`, ends the run quietly with 141.

## The files

A cellar is a folder of three CSV files, like example/, whose rates are only illustrations. Columns
may come in any order, and extra ones are ignored. The folder may be a link, but its files can't be
links that lead out of it.

**stock.csv** has a row for each case.

| Column | Holds |
|-|-|
| case, owner, wine | A unique id, and two names |
| vintage | A year, NV or nothing |
| bottles | Counts and sizes in millilitres, such as `6x750` or `4x750+1x1500` |
| abv | Percent alcohol, to 2 places. A blank or 0 means unknown, so write 0.01 for a wine with no alcohol |
| value, currency | The whole case's declared value, to 3 places |
| arrived | A date, such as 2026-03-15 or 2026-03-15 00:00:00 |

**currencies.csv** has `currency` and `sgd_per_unit`, to 8 places. SGD needs no row.

**charges.csv** has the duty, tax and storage rates, in the order that they're applied. `charge` is
a name, `route` is `local`, `export` or `both`, and `kind` says what `rate`, to 4 places, means.

| Kind | The rate is |
|-|-|
| duty | Dollars for each litre of pure alcohol |
| tax | A percentage of the value plus every charge above this one on the route |
| storage | Dollars for each month begun since the case arrived |
| fee | Dollars for the case |

A charge with bands takes several rows. A case pays the rate of the first row whose `up_to_abv` and
`up_to_litres` (for the whole case) it doesn't exceed. The last row has to leave both blank.

Local release has to have at least one duty and one tax, and a tax on `both` counts. Otherwise every
run stops, even one that's only for export. If nothing is due, give a rate of 0. That catches a table
that has lost those rows, but the loss of any other row can't be noticed.

The converted value, and then each charge in turn, is rounded to the cent, with halves going up.

**A file of requests** has `owner`, `wine`, `vintage`, `bottles`, `cases` (how many) and `route`
(`local` or `export`). A blank vintage or bottles matches any. Requests are filled from the top, each
with the matching cases that have least to pay on its route. So put the more exact ones first, or a
request for any vintage may take the only case that suits a later one.

**Names** are compared and printed in a tidied form. That goes for every case id, owner and wine, in
the stock, the requests and `--owner`. They're tidied in this order:
1. Invisible marks are dropped. These are Unicode's default ignorable characters, such as a zero-width
   space or a soft hyphen.
2. Each run of white space, of any kind, becomes one plain space, and none is left at either end.
3. Accents are put in Unicode's composed form (NFC).

Two ids that tidy alike are a case listed twice, and a name that tidies to nothing is blank. Capitals
matter in an owner and an id, but not in a wine, and accents always count. Letters of different
alphabets that merely look alike, such as a Latin A and a Cyrillic А, stay different.

## Speed

These times are for a month-end cellar of 2 million cases (165 MB) and 20,000 owners, on a shared
four-core Xeon with AVX-512. With only AVX2, they're up to a tenth longer.

| Job | Time | Peak memory |
|-|-:|-:|
| `statement`, which writes 490 MB to a file | 390 ms | 61 MB |
| `statement --owner` | 92 ms | 10 MB |
| `pick`, with 200,000 requests | 215 ms | 34 MB |

Times depend on the machine: a build that took 380 ms on this one took 225 ms on another. So compare
builds by naming them all in one command. This writes that cellar, and times 11 runs of each job.

    python3 bench/month_end.py tmp/month_end
    python3 bench/compare.py tmp/month_end 11 tmp/unbond

A run has four stages, whose modules are in src/.

| Stage | Modules | How it works |
|-|-|-|
| Scan | stock_file, request_file, pieces, cells, columns, tidying, names, dictionary, records, hashing, probing, id_set, serials, wanted | Each core reads its part of a file 32 KB at a time, finds the cells with vectors, and turns them into numbers. Every row is checked, even one that the job then drops. |
| Store | stock, requests, catalog, ledger, packed, blocks | A case is packed into about 16 bytes, beside its owner's others. |
| Price and pick | cellar, plan, prices, kernel, lanes, picking, shelves | A batch of owners is unpacked, and priced 16 cases at a time with SIMD. The kernel estimates each quotient with floats, and corrects it with integers. |
| Print | report, tables, dollars, labels, buffer, output | Pages are laid out on all cores, and each is printed while the next are made. |

The scan gives up on a file that has a mistake, or a row of over 64 KB. A plain reader then reads it,
and says what any mistake is. At this size, that takes a few seconds and about a gigabyte.

The scan tidies names itself, and remembers each way that an owner or a wine was typed. A few thousand
untidy rows make no noticeable difference. If every row has an untidy id, owner and wine, each job
takes up to 300 ms and 13 MB more.

## What's proved, checked and tested

The proofs are of the code that the command runs, for calls that return. They don't rule out a panic.

**Proved of every quote,** for a case as it's unpacked from the stock (`Prices`):
- Its value, lines and total are, to the cent, what the plain rules in src/rules.stet give.
- Its lines add up to its total.
- A case gets a quote unless it hasn't arrived, it comes to over S$1 trillion, or its strength is
  unknown and the route is local. In those cases it's refused, with that reason, and has no amounts.
- Months of storage follow the calendar, and no charge on export depends on strength.
- Every table of charges that's accepted has a duty and a tax for local release.

**Proved of a whole run of `pick`,** for the stock and the requests as they're stored (`Cellar.pick`).
These cover making the batches, and giving each request back its own picks. Each name in the requests
is proved to have the same number in the stock, whichever reader read it.
- A request gets only matching cases that its owner holds and that have a quote on its route, and no
  more than it asked for. So a case of unknown strength is never picked for local release.
- No stored case is picked twice, or has two owners.
- If a matching case with a quote is still free after a request's turn, then that request was filled
  in full, with cases that are no dearer.
- The run is marked as short just when some request is.

**Proved of printing,** as far as the calls that write the digits (tables.stet, report.stet):
- Of the cases that a table is given, it writes rows for just those that have a quote. So a case of
  unknown strength gets no row for local release. Any amount in a row is taken from its own quote.
- Any table for a request is given the cases that were picked for it, on its route, and each one's
  total is the one that picking compared.

**Proved of the steps of reading.** Each holds of its own step, and no claim runs from the file to
the stored stock. "Tidied" here means whatever `tidy` returns, which is only tested.
- A table of names gives two names the same number just when they match. In the scan, a cell that
  names an owner or a wine gets the number of its tidied name, and joining the parts of a file keeps
  those names. Two wines have the same key just when `unicode.name_key` gives the same text
  (names.stet, columns.stet, catalog.stet).
- The plain reader returns no two rows with the same id. The scan adds the tidied id of each row in a
  piece to a set, and only succeeds if a search of the sets finds no repeat. That search never misses
  one (stock_file.stet, id_set.stet).
- Once a strength is read as a number or a blank, it's taken as unknown just when it's blank or 0, and
  is otherwise unchanged (`known_strength`). A case's type can't hold a strength of 0.
- The rows that the scan chooses to keep include all those of the `--owner`, or all those whose owner
  asks for their wine (wanted.stet, `wanted_rows`).

**Checked at run time:** the ranges of the numbers in the files, and any index or sum that isn't
proved to be safe. None of the rules above relies on a check of its own answer.

**Only tested:**
- Cutting a file into rows and cells, removing a cell's quotes and spaces, and reading charges, values,
  dates, vintages, bottles, strengths and currencies. The scan is compared with the plain reader, on
  sound and damaged files.
- That `tidy` follows its three steps, and that the plain reader and `--owner` use it. Every command is
  run on names that are typed in many ways, and has to print the same.
- That a table with a duty and a tax is accepted, and what's said of one without.
- Passing each piece through the steps of reading, and then packing its rows and sorting them by
  owner, so that each is stored once, unchanged, under its own owner.
- How ties are broken, and the exit code.
- That each table and each row is printed just once, with none of its amounts left out.
- That `pick` takes about as long however the cases are shared among owners, wines, vintages and
  bottles (test/pick_time.py).
- Which cases go in which statement, the order of the pages, and the text itself: digits, layout,
  titles, Total rows, and the "No quote" and "Short by" lines.

All that `statement`, `statement --owner` and `pick` print is compared, byte for byte, with two plain
versions: one in integers on small generated cellars (src/plain.tests), and one in Python's decimals
on 100,000 cases and 10,000 requests (test/large_cellar.py).
