# unbond

Prices taking each case of wine out of a Singapore bonded cellar, for local release and for export.
It prints owners' statements, picks the cheapest cases to fill their requests, keeps a record of
those that are released, and sums up what's owed.

## Running it

    stet build -o tmp/unbond
    tmp/unbond statement example
    tmp/unbond statement example --owner 'Ann Tan' --on 2027-01-08
    tmp/unbond pick example example/requests.csv --on 2027-01-08

The last of those prints:

    Request 1: Ann Tan, 2 cases of Château Latour, for local release
    Case   Wine                 Bottles      Value    Duty       GST  Storage    To pay
    A3     Château Latour 2015  3x1500    3,900.00   51.48    355.63    21.00    428.11
    A1     Château Latour 2010  6x750     7,192.50   53.46    652.14    15.00    720.60
    Total                                11,092.50  104.94  1,007.77    36.00  1,148.71

    Request 2: Ann Tan, 1 case of Château Latour 2010 in 6x750, for export
    Case   Wine                 Bottles     Value  Storage  Permit  To pay
    A2     Château Latour 2010  6x750    6,802.95   102.00   30.00  132.00
    Total                                6,802.95   102.00   30.00  132.00

`--on` is the day that the wine leaves, which is otherwise today in Singapore. Amounts are in
Singapore dollars. "To pay" is the sum of the charges, and doesn't include the value.

A request that can't be filled in full gets the cases that there are, and says how many it's short by.

Picking changes nothing. To take the cases out of the cellar, release them:

    cp -R example tmp/cellar
    tmp/unbond release tmp/cellar example/requests.csv --ref D1 --on 2027-01-08
    tmp/unbond summary tmp/cellar --from 2027-01-01 --to 2027-01-31

`release` records the cases, prints what `pick` would, and ends with `Released 3 cases as D1.` If any
request is short, it ends with `Nothing was released.` instead. `--ref` is the delivery order's
reference. One that's blank or already on record is a mistake, so repeating a command can't release
more wine. So is a file with no requests. Capitals don't matter in a ref, though it's recorded and
printed with those that were typed. Releases that run at the same time take turns.

`summary` lists the cases that were released on those days, both included, with totals for each
route. It reads only the record, which has to exist.

The exit code is 1 if a request was short, 2 for a mistake in the input, 3 if output was lost, and 4
if a release couldn't be saved. A closed pipe, as after `| head`, ends the run quietly with 141. A
release is saved before it's printed, so after a 3, a 141 or a kill, ask `summary` what was recorded.
After a 4 nothing was, unless the message says that the rows couldn't be taken out again.

## The files

A cellar is a folder of three CSV files, like example/, whose rates are only illustrations. The
first release adds a fourth. Columns may come in any order, and extra ones are ignored. Every file's
headings are tidied as names are (see below), and capitals don't matter in them. The folder may be a
link, but its files can't be links that lead out of it.

**stock.csv** has a row for each case.

| Column | Holds |
|-|-|
| case, owner, wine | A unique id, and two names |
| vintage | A year, NV or nothing |
| bottles | Counts and sizes in millilitres, such as `6x750` or `4x750+1x1500` |
| abv | Percent alcohol, to 2 places. A blank or 0 means unknown, so write 0.01 for a wine with no alcohol |
| value, currency | The whole case's declared value, to 3 places. A blank or 0 is a mistake |
| arrived | A date, such as 2026-03-15 or 2026-03-15 00:00:00 |

Other slips, such as `6x75` for `6x750` or a strength of `0.14` for 14, are taken as written.

**currencies.csv** has `currency` and `sgd_per_unit`, to 8 places. SGD needs no row.

**charges.csv** has the duty, tax and storage rates, in the order that they're applied. `charge` is
a name, `route` is `local`, `export` or `both`, and `kind` says what `rate`, to 4 places, means.

| Kind | The rate is |
|-|-|
| duty | Dollars for each litre of pure alcohol |
| tax | A percentage of the value plus every charge above this one on the route |
| storage | Dollars for each month begun since the case arrived |
| fee | Dollars for the case |

A charge with bands takes several rows. A case pays the rate of the first row whose `up_to_abv` and
`up_to_litres` (for the whole case) it doesn't exceed. The last row has to leave both blank.

Local release has to have at least one duty and one tax, and a tax on `both` counts. Otherwise every
run stops, even one that's only for export. If nothing is due, give a rate of 0. That catches a table
that has lost those rows, but the loss of any other row can't be noticed.

The converted value, and then each charge in turn, is rounded to the cent, with halves going up.

**A file of requests** has `owner`, `wine`, `vintage`, `bottles`, `cases` (how many) and `route`
(`local` or `export`). A blank vintage or bottles matches any. Requests are filled from the top, each
with the matching cases that have least to pay on its route. So put the more exact ones first, or a
request for any vintage may take the only case that suits a later one.

It may also have a `case` column. A request with an id there asks for that very case, whatever it
costs, and one with a blank is filled as above.

    owner,wine,vintage,bottles,cases,route,case
    Ann Tan,Château Latour,,,2,local,
    Ann Tan,Château Latour,2010,,1,local,A2

The second is headed `Request 2: Ann Tan, case A2 of Château Latour 2010, for local release`.
- Its other cells still have to match, which catches a mistyped id. Its `cases` has to be 1, and any
  other number is a mistake.
- The case is kept for it, wherever it comes in the file, and requests that name no case choose from
  the rest. All are numbered, printed and recorded in the file's order.
- If it can't have its case, it gets no other, and is short by 1. It then keeps nobody else from
  that case.
- A heading that starts with `case`, and is neither `case` nor `cases`, is a mistake, so `Case ID` is
  refused. Any other extra column is ignored, so ids under a heading such as `id` name no case.

**releases.csv** is the record, with a row for each case that has left.

| Column | Holds |
|-|-|
| ref, day | The release's `--ref`, and the day that the wine left |
| case, owner, wine, vintage, bottles, abv | As in the stock. An unknown strength is blank |
| route | `local` or `export` |
| value | In Singapore dollars. This and the other amounts have up to 2 places |
| duty, tax, storage, fee | The sum of the quote's lines of each kind |
| to_pay | The sum of those four |

A case on record is gone, whatever `--on` says, until its row is deleted from the record. Its row in
stock.csv may be removed, but is checked while it's there. Ids can't be reused, so it's a mistake if
that row arrived after the day of the release. A bad cell in the record, a case that's listed twice
or a row that doesn't add up stops every command.

The record's cells are written just as they are, with nothing to guard them from a spreadsheet. One
may save the id `007` as `7`, which puts that case back in stock, and may run a name that starts with
`=` as a formula. So if you open the record in one, import ids, refs, owners and wines as text.

New rows follow the file's order of columns, and leave the old rows as they are. A release writes a
new copy of the record and renames it, so it needs to write in the folder. One that's killed may leave
that copy as a hidden file, which a later release removes. A new record gets the mode of any new file,
such as 644 under a umask of 022, and one that exists keeps its mode.

**Names** are compared, printed and recorded in a tidied form. That goes for every case id, ref, owner
and wine, in any file or option. They're tidied in this order:
1. Invisible marks are dropped. These are Unicode's default ignorable characters, such as a zero-width
   space or a soft hyphen.
2. Each run of white space, of any kind, becomes one plain space, and none is left at either end.
3. The curly apostrophes `‘` and `’` (U+2018 and U+2019) become a plain `'`.
4. Accents are put in Unicode's composed form (NFC).

Two ids that tidy alike are a case listed twice, except that the record may have two that differ in the
shape of an apostrophe, so that an older one still opens. A name that tidies to nothing is blank.
Capitals matter in an owner and an id, but not in a wine or a ref, and accents always count.

No other characters are matched up. Those that merely look alike stay different, such as a Latin A and
a Cyrillic А, a hyphen and a dash, or `´` and `'`. A Turkish `ı` or `İ` doesn't match `I` or `i` in a
wine or a ref, so `KAVAKLIDERE` isn't `Kavaklıdere`.

## Known limits

- If another program changes the record in the last milliseconds of a release's save, that change can
  be lost.
- `release` fails with exit code 4, and records nothing, if the cellar's path ends in `/.`.
- A record that has lost rows isn't noticed, so those cases are back in stock. A release also parts
  the record from any hard link to it, which keeps only the old rows.
- A reused id isn't noticed if the new case arrived by the day of the old one's release. The new case
  is then taken to be gone.
- A charge that's repeated under a look-alike name, such as `GST` with a no-break space after it, is
  charged twice.
- A release that's dated far ahead is accepted, and is charged storage up to that day.
- Ditto marks (`"`) in two rows of an ignored column can join those rows into one, since CSV takes them
  for a pair of quotes.

## Speed

These times are for a month-end cellar of 2 million cases (165 MB) and 20,000 owners, on a shared
four-core Xeon with AVX-512. With only AVX2, they're up to a tenth longer.

| Job | Time | Peak memory |
|-|-:|-:|
| `statement`, which writes 490 MB to a file | 390 ms | 61 MB |
| `statement --owner` | 92 ms | 10 MB |
| `pick`, with 200,000 requests | 215 ms | 34 MB |

With 200,000 of those cases on record, each job takes about 50 ms and 10 to 30 MB more. Releasing a
few more cases then takes 0.3 s, and 200,000 more 0.8 s and 260 MB. A summary of the whole record
takes 0.5 s and 285 MB. Those were timed on a machine where `statement` takes 310 ms.

If all 200,000 requests name their cases, `pick` takes about a third longer, and 25 MB more.

Times depend on the machine: a build that took 380 ms on this one took 225 ms on another. So compare
builds by naming them all in one command. This writes that cellar, and times 11 runs of each job.

    python3 bench/month_end.py tmp/month_end
    python3 bench/compare.py tmp/month_end 11 tmp/unbond

To give it that record, add `2000000 200000` to the first line.

A run has four stages, whose modules are in src/. The record is read first (release_file, released),
so that the scan can drop its cases. `delivery` makes a release's rows, and `summary` lists them.

| Stage | Modules | How it works |
|-|-|-|
| Scan | stock_file, request_file, pieces, cells, columns, tidying, names, dictionary, entries, hashing, probing, id_set, serials, wanted | Each core reads its part of a file 32 KB at a time, finds the cells with vectors, and turns them into numbers. Every row is checked, even one that the job then drops. |
| Store | stock, requests, catalog, ledger, packed, blocks | A case is packed into about 16 bytes, beside its owner's others. |
| Price and pick | cellar, plan, prices, kernel, lanes, picking, shelves | A batch of owners is unpacked, and priced 16 cases at a time with SIMD. The kernel estimates each quotient with floats, and corrects it with integers. |
| Print | report, tables, dollars, labels, buffer, output | Pages are laid out on all cores, and each is printed while the next are made. |

The scan gives up on a file that has a mistake, a row of over 64 KB, or two ids that tidy alike. A plain
reader then reads it, and says what any mistake is. At this size, that takes a few seconds and about a
gigabyte.

The scan tidies names itself, and remembers each way that an owner or a wine was typed. A few thousand
untidy rows make no noticeable difference. If every row has an untidy id, owner and wine, each job
takes up to 300 ms and 13 MB more.

## What's proved, checked and tested

The proofs are of the code that the command runs, for calls that return. They don't rule out a panic.
Each covers one stage of a run, and none reaches from the files to what's printed or saved. So it's
only tested that the cases and requests below are the ones in your files, in the files' order.

**Proved of every quote** (`Prices`):
- Its value, lines and total are, to the cent, what the plain rules in src/rules.stet give.
- Its lines add up to its total.
- A case gets a quote unless it hasn't arrived, it comes to over S$1 trillion, or its strength is
  unknown and the route is local. In those cases it's refused, with that reason, and has no amounts.
- Months of storage follow the calendar, and no charge on export depends on strength.
- Every table of charges that's accepted has a duty and a tax for local release.

**Proved of picking,** in both `pick` and `release` (`Cellar.pick`):
- A request gets only matching cases that its owner holds and that have a quote on its route, and no
  more than it asked for. So a case of unknown strength is never picked for local release.
- No case is picked twice in one run, or has two owners.
- A request that names a case gets that case or none, and never loses it to a request that names none.
  Turning a stored id back into text, to compare it, is only tested (`id_text`).
- Requests that name a case choose first, from the top, and then the rest do. None gets a dearer case,
  or too few, while a matching one with a quote is still free.
- The run is marked as short just when some request is.

**Proved of printing,** as far as the calls that write the digits (tables.stet, report.stet):
- A table has rows for just those of its cases that have a quote. So a case of unknown strength gets
  no row for local release. Any amount in a row is taken from that case's quote, but the id, wine and
  bottles beside it are only tested.
- A request's table is of the cases that were picked for it, on its route, at the totals that they
  were picked by.

**Proved of a release,** for the cases that were picked (delivery.stet, main.stet):
- It makes one row for each, in order, with the request's route and the day. The row's amounts are
  what the plain rules give, they add up, and `to_pay` is the total that the case was picked by. Its
  other cells, including the case's id, are only tested.
- The picks are printed only after the save has reported success, unless a request is short. Then
  nothing is saved.
- The text that's handed over to be saved begins with all of the record that was read. That it has the
  new rows, and that it reaches the disk, are only tested.
- Nothing is saved if the ref is, apart from capitals, one of those that were found in the record.
  That the scan finds them all, and that a new ref is accepted, are only tested.
- Nothing but that save writes a file.

**Proved of a summary,** for the record's rows as they were read (`Section.new`): each route gets just
its rows of those days, and each of its totals is their exact sum.

**Proved of some steps of reading.** Except in `summary`, the stock, requests and record go to the plain
reader only if the scan gives up (see Speed). Tidying a name is itself only tested.
- Two owners are taken to be the same just when their tidied names are, and so are two wines, apart
  from capitals (`unicode.name_key`). That holds between the requests and the stock too (names.stet,
  columns.stet, catalog.stet).
- The plain reader returns no two cases with the same id. The scan notes each row's tidied id, and
  gives up if its search of those finds a repeat. That search never misses one (stock_file.stet,
  id_set.stet).
- A strength is taken as unknown just when it was read as blank or 0, and is otherwise unchanged
  (`known_strength`).
- When the scan skips cases that a job doesn't need, it keeps all those of the `--owner`, or all those
  whose owner asks for their wine (`wanted_rows`).
- The scan then drops just the cases that were found on record (`drop_released`), and the plain reader
  returns none of those. Finding them in the record is only tested, so the rule that no case is
  released twice is only partly proved.
- The rows that the plain reader returns from the record each add up, and have no id twice with the
  same apostrophes. All of their ids and refs then count as on record (release_file.stet).

**Checked at run time:** the ranges of the numbers in the files, and any index or sum that isn't
proved to be safe. A case's declared value is checked again before it's priced, so none is quoted,
picked or released on a value of 0. Every release also reads its new record before saving it, and
stops if a case is there twice. None of the proved rules above relies on a check of its own answer.

**Only tested:**
- Cutting a file into rows and cells, removing a cell's quotes and spaces, and reading charges, values,
  dates, vintages, bottles, strengths and currencies. The scan is compared with the plain reader, on
  sound and damaged files.
- That `tidy` follows its four steps, and that the plain reader and `--owner` use it. Every command is
  run on names that are typed in many ways, and has to print the same.
- Reading and tidying a request's `case`, and refusing a count other than 1 with it.
- That a value of 0 is reported as a mistake, in every row of the stock.
- That headings are tidied, and that a request's heading such as `Case ID` is refused.
- That a table with a duty and a tax is accepted, and what's said of one without.
- That every row goes through those steps of reading, and is stored once and unchanged, under its own
  owner.
- Scanning the record, which is compared with the plain reader, and refusing a record that has a
  mistake, or a reused id.
- That a release is saved whole or not at all, and that releases take turns. A simulation tries a
  kill, a power cut, a failing disk and a second release at each file operation, and
  test/rival_releases.py races and kills real ones.
- The record's mode (test/run.sh).
- A summary's order and text, and that each heading gets the right column of the record.
- How ties are broken, and the exit code.
- That each table and each row is printed just once, with none of its amounts left out.
- That `pick` takes about as long however the cases are shared among owners, wines, vintages and
  bottles, and whether or not they're named (test/pick_time.py).
- Which cases go in which statement, the order of the pages, and the text itself: digits, layout,
  titles, Total rows, and the "No quote" and "Short by" lines.

All that `statement`, `statement --owner` and `pick` print is compared, byte for byte, with two plain
versions: one in integers on small generated cellars (src/plain.tests), and one in Python's decimals
on 100,000 cases and 10,000 requests (test/large_cellar.py). Both try files with and without named
cases. The first also checks a release's rows, and the second a whole release, its summary, and the
other commands after it. test/long_record.py checks the output and the time with 200,000 cases on
record.
