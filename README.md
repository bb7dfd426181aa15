# unbond

`unbond` is a command for a Singapore wine cellar that stores collectors' cases in bond. It works out
what it would cost to take each case out, and chooses the cheapest cases when an owner asks for some
of their wine. It also keeps a record of the cases that have left, and sums up what's owed for them.

Wine that's *in bond* is held in a licensed warehouse, and no duty or tax has been paid on it yet. A
case can leave by one of two *routes*. *Local release* delivers it in Singapore, and duty and tax then
fall due. *Export* sends it abroad, with no duty to pay. Storage and fees can be charged on either.
A case's *quote* lists its charges on one route, from the cellar's own table of rates.

## Running it

The main job is to pick cases for a file of requests. From this folder, build the program and try it
on the small cellar in example/:

    stet build -o tmp/unbond
    tmp/unbond pick example example/requests.csv --on 2027-01-08

Ann Tan has asked for two cases for local release and one for export, so that prints:

    Request 1: Ann Tan, 2 cases of Château Latour, for local release
    Case   Wine                 Bottles      Value    Duty       GST  Storage    To pay
    A3     Château Latour 2015  3x1500    3,900.00   51.48    355.63    21.00    428.11
    A1     Château Latour 2010  6x750     7,192.50   53.46    652.14    15.00    720.60
    Total                                11,092.50  104.94  1,007.77    36.00  1,148.71

    Request 2: Ann Tan, 1 case of Château Latour 2010 in 6x750, for export
    Case   Wine                 Bottles     Value  Storage  Permit  To pay
    A2     Château Latour 2010  6x750    6,802.95   102.00   30.00  132.00
    Total                                6,802.95   102.00   30.00  132.00

`--on` is the day that the wine leaves, which is otherwise today in Singapore. Amounts are in
Singapore dollars. "To pay" is the sum of the charges, and doesn't include the value. A request that
can't be filled in full gets the cases that there are, and says how many it's *short* by.

A statement quotes every case that an owner holds, on both routes. These print every owner's, and
then just one:

    tmp/unbond statement example
    tmp/unbond statement example --owner 'Ann Tan' --on 2027-01-08

Neither `pick` nor `statement` changes a file. To take the cases out of the cellar, release them. This
does so in a copy of the example, and then sums up the month:

    cp -R example tmp/cellar
    tmp/unbond release tmp/cellar example/requests.csv --ref D1 --on 2027-01-08
    tmp/unbond summary tmp/cellar --from 2027-01-01 --to 2027-01-31

`release` records the cases, prints what `pick` would, and ends with `Released 3 cases as D1.` If any
request is short, it ends with `Nothing was released.` instead. `--ref` is the delivery order's
reference. One that's blank or already on record is a mistake, so repeating a command can't release
more wine. So is a file with no requests. Capitals don't matter in a ref, though it's recorded and
printed with those that were typed. Releases that run at the same time take turns.

`summary` lists the cases that were released on those days, both included, with totals for each
route. It reads only the record, which has to exist.

The exit code is 1 if a request was short, 2 for a mistake in the input, 3 if output was lost, and 4
if a release couldn't be saved. A closed pipe, as after `| head`, ends the run quietly with 141. A
release is saved before it's printed, so after a 3, a 141 or a kill, ask `summary` what was recorded.
After a 4 nothing was, unless the message says that the rows couldn't be taken out again.

## What you can rely on

Some rules are *proved*: the prover has shown that the code follows them for every input. The rest are
*tested* on examples and generated files. Each proof covers one stage of a run, and none reaches all
the way from your files to what's printed or saved. Nor do the proofs rule out a crash.

**These are proved,** of the cases, rates and requests as they were read:
- **Every quote is right to the cent.** Its amounts are what the plain rules in src/rules.stet give,
  with months of storage that follow the calendar, and its lines add up to its total.
- **A case of unknown strength is never quoted or picked for local release.** Any other quote is
  refused only if the case hasn't arrived, or comes to over S$1 trillion.
- **A request gets the cheapest matching cases that its owner holds,** and no more than it asked for.
  Requests that name a case choose first, and then the rest do, from the top. None gets a dearer case,
  or too few, while a matching one with a quote is still free.
- **No case is picked twice in one run.**
- **A request that names a case gets that case or none,** and never loses it to a request that names
  none. Turning a stored id back into text, to compare it, is only tested.
- **The amounts in a printed row come from that case's quote,** and a picked case has the total that it
  was chosen by. Writing out the digits, and the names beside them, is only tested.
- **A release makes one row for each picked case, with the amounts of its quote.** The row's names,
  including the case's id, are only tested.
- **A release saves nothing if a request is short,** or if its ref was found on record, in any
  capitals. Unless it's short, it prints only once the save has reported success. The text that it
  hands over to be saved begins with all of the record that it read, and nothing else writes a file.
  That the text has the new rows, and reaches the disk, is only tested.
- **A summary has just the record's rows for those days,** and each total is their exact sum.

**These are proved of the steps that decide them,** but it's only tested that every row goes through
those steps:
- Two owners are the same just when their names are, once tidied (see The files). So are two wines,
  apart from capitals. Skipping the cases that a job doesn't need loses none that it does.
- A stock that lists an id twice is refused, and so is a table of charges that lacks a duty or a tax
  for local release. A strength of 0 is taken as unknown.
- A case that was found on record is left out of the stock. Finding every case and ref in the record
  is only tested, so the rule that no case is released twice is only partly proved.

**These are checked on every run.** The numbers in the files have to be in range, and no case is priced
on a declared value of 0. A release reads its new record back before saving it, and stops unless each
new row is for a case that wasn't there.

**These are only tested:**
- Reading the files is tested, including tidying names and headings, reporting mistakes, and accepting
  what's sound. The quick reader is compared with a plain one, on sound and damaged files.
- A release is saved whole or not at all, and releases take turns. A simulation tries a kill, a power
  cut, a failing disk and a second release at each file operation, and a script races and kills real
  ones.
- Each table and row is printed just once, in the right statement and order, and with the right text
  and Total rows. So are a summary's.
- Ties go to the case that's listed first, the exit code is right, and so is the record's mode.
- `pick` takes about as long however the cases are shared among owners and wines.

All that `statement` and `pick` print is also compared, byte for byte, with two plain versions. One
runs on small generated cellars, and checks a release's rows too. The other, in Python's decimals, runs
on 100,000 cases and 10,000 requests, and goes on to a whole release and its summary.

## The files

A cellar is a folder of three CSV files, like example/, whose rates are only illustrations. The
first release adds a fourth. Columns may come in any order, and extra ones are ignored. Every file's
headings are tidied as names are (see below), and capitals don't matter in them. The folder may be a
link, but its files can't be links that lead out of it.

**stock.csv** has a row for each case.

| Column | Holds |
|-|-|
| case, owner, wine | A unique id, and two names |
| vintage | A year, NV or nothing |
| bottles | Counts and sizes in millilitres, such as `6x750` or `4x750+1x1500` |
| abv | Percent alcohol, to 2 places. A blank or 0 means unknown, so write 0.01 for a wine with no alcohol |
| value, currency | The whole case's declared value, to 3 places. A blank or 0 is a mistake |
| arrived | A date, such as 2026-03-15 or 2026-03-15 00:00:00 |

Other slips, such as `6x75` for `6x750` or a strength of `0.14` for 14, are taken as written.

**currencies.csv** has `currency` and `sgd_per_unit`, to 8 places. SGD needs no row.

**charges.csv** has the duty, tax and storage rates, in the order that they're applied. `charge` is
a name, `route` is `local`, `export` or `both`, and `kind` says what `rate`, to 4 places, means.

| Kind | The rate is |
|-|-|
| duty | Dollars for each litre of pure alcohol |
| tax | A percentage of the value plus every charge above this one on the route |
| storage | Dollars for each month begun since the case arrived |
| fee | Dollars for the case |

A charge with bands takes several rows. A case pays the rate of the first row whose `up_to_abv` and
`up_to_litres` (for the whole case) it doesn't exceed. The last row has to leave both blank.

Local release has to have at least one duty and one tax, and a tax on `both` counts. Otherwise every
run stops, even one that's only for export. If nothing is due, give a rate of 0. That catches a table
that has lost those rows, but the loss of any other row can't be noticed.

The converted value, and then each charge in turn, is rounded to the cent, with halves going up.

**A file of requests** has `owner`, `wine`, `vintage`, `bottles`, `cases` (how many) and `route`
(`local` or `export`). A blank vintage or bottles matches any. Requests are filled from the top, each
with the matching cases that have least to pay on its route. So put the more exact ones first, or a
request for any vintage may take the only case that suits a later one.

It may also have a `case` column. A request with an id there asks for that very case, whatever it
costs, and one with a blank is filled as above.

    owner,wine,vintage,bottles,cases,route,case
    Ann Tan,Château Latour,,,2,local,
    Ann Tan,Château Latour,2010,,1,local,A2

The second is headed `Request 2: Ann Tan, case A2 of Château Latour 2010, for local release`.
- Its other cells still have to match, which catches a mistyped id. Its `cases` has to be 1, and any
  other number is a mistake.
- The case is kept for it, wherever it comes in the file, and requests that name no case choose from
  the rest. All are numbered, printed and recorded in the file's order.
- If it can't have its case, it gets no other, and is short by 1. It then keeps nobody else from
  that case.
- A heading that starts with `case`, and is neither `case` nor `cases`, is a mistake, so `Case ID` is
  refused. Any other extra column is ignored, so ids under a heading such as `id` name no case.

**releases.csv** is the record, with a row for each case that has left.

| Column | Holds |
|-|-|
| ref, day | The release's `--ref`, and the day that the wine left |
| case, owner, wine, vintage, bottles, abv | As in the stock. An unknown strength is blank |
| route | `local` or `export` |
| value | In Singapore dollars. This and the other amounts have up to 2 places |
| duty, tax, storage, fee | The sum of the quote's lines of each kind |
| to_pay | The sum of those four |

A case on record is gone, whatever `--on` says, until its row is deleted from the record. Its row in
stock.csv may be removed, but is checked while it's there. Ids can't be reused, so it's a mistake if
that row arrived after the day of the release. A bad cell in the record, a case that's listed twice
or a row that doesn't add up stops every command.

The record's cells are written just as they are, with nothing to guard them from a spreadsheet. One
may save the id `007` as `7`, which puts that case back in stock, and may run a name that starts with
`=` as a formula. So if you open the record in one, import ids, refs, owners and wines as text.

New rows follow the file's order of columns, and leave the old rows as they are. A release writes a
new copy of the record and renames it, so it needs to write in the folder. One that's killed may leave
that copy as a hidden file, which a later release removes. A new record gets the mode of any new file,
such as 644 under a umask of 022, and one that exists keeps its mode.

**Names** are compared, printed and recorded in a tidied form. That goes for every case id, ref, owner
and wine, in any file or option. They're tidied in this order:
1. Invisible marks are dropped. These are Unicode's default ignorable characters, such as a zero-width
   space or a soft hyphen.
2. Each run of white space, of any kind, becomes one plain space, and none is left at either end.
3. The curly apostrophes `‘` and `’` (U+2018 and U+2019) become a plain `'`.
4. Accents are put in Unicode's composed form (NFC).

Two ids that tidy alike are a case listed twice, except that the record may have two that differ in the
shape of an apostrophe, so that an older one still opens. A name that tidies to nothing is blank.
Capitals matter in an owner and an id, but not in a wine or a ref, and accents always count.

No other characters are matched up. Those that merely look alike stay different, such as a Latin A and
a Cyrillic А, a hyphen and a dash, or `´` and `'`. A Turkish `ı` or `İ` doesn't match `I` or `i` in a
wine or a ref, so `KAVAKLIDERE` isn't `Kavaklıdere`.

## Known limits

- If another program changes the record in the last milliseconds of a release's save, that change can
  be lost.
- `release` fails with exit code 4, and records nothing, if the cellar's path ends in `/.`.
- A record that has lost rows isn't noticed, so those cases are back in stock. A release also parts
  the record from any hard link to it, which keeps only the old rows.
- A reused id isn't noticed if the new case arrived by the day of the old one's release. The new case
  is then taken to be gone.
- A charge that's repeated under a look-alike name, such as `GST` with a no-break space after it, is
  charged twice.
- A release that's dated far ahead is accepted, and is charged storage up to that day.
- Ditto marks (`"`) in two rows of an ignored column can join those rows into one, since CSV takes them
  for a pair of quotes.

## Speed

These times are for a month-end cellar of 2 million cases (165 MB) and 20,000 owners, on a shared
four-core Xeon with AVX-512. With only AVX2, they're up to a tenth longer.

| Job | Time | Peak memory |
|-|-:|-:|
| `statement`, which writes 490 MB to a file | 390 ms | 61 MB |
| `statement --owner` | 92 ms | 10 MB |
| `pick`, with 200,000 requests | 215 ms | 34 MB |

With 200,000 of those cases on record, each job takes about 50 ms and 10 to 30 MB more. Releasing a
few more cases then takes 0.3 s, and 200,000 more 0.8 s and 260 MB. A summary of the whole record
takes 0.5 s and 260 MB. Those were timed on a machine where `statement` takes 310 ms.

If all 200,000 requests name their cases, `pick` takes about a third longer, and 25 MB more.

A few thousand rows with untidy names make no noticeable difference. If every row has an untidy id,
owner and wine, each job takes up to 300 ms and 13 MB more.

A file that has a mistake, a row of over 64 KB, or two ids that tidy alike is read again by a slower,
plain reader. At this size, that takes a few seconds and about a gigabyte.

Times depend on the machine: a build that took 380 ms on this one took 225 ms on another. So compare
builds by naming them all in one command. This writes that cellar, and times 11 runs of each job.

    python3 bench/month_end.py tmp/month_end
    python3 bench/compare.py tmp/month_end 11 tmp/unbond

To give it that record, add `2000000 200000` to the first line.

## Working on it

`stet test` runs the tests, `stet test --scripts` adds the scripts in test/, which try the built
program, and `stet prove` proves the claims. NOTES.md has the rules that a change has to keep.

main.stet has the commands. It reads the files through `inputs`, and reads, locks and saves the record
through `record`. The record comes first, so that the stock's reader can drop the cases that have
left. `delivery` makes a release's rows, and `summary` lists them. The rest of a run has four stages.

| Stage | Modules | How it works |
|-|-|-|
| Scan | stock_file, request_file, release_file, pieces, cells, columns, name_columns, name_hashes, short_columns, date_columns, value_columns, tidying, names, dictionary, entries, hashing, probing, id_set, serials, wanted | Each core reads its part of a file 32 KB at a time, finds the cells with vectors, and turns them into numbers. Every row is checked, even one that the job then drops. |
| Store | stock, requests, batches, catalog, ledger, packed, blocks | A case is packed into about 16 bytes, beside its owner's others. |
| Price and pick | cellar, plan, prices, kernel, lanes, picking, shelves | A batch of owners is unpacked, and priced 16 cases at a time with SIMD. The kernel estimates each quotient with floats, and corrects it with integers. |
| Print | report, tables, dollars, labels, buffer, output | Pages are laid out on all cores, and each is printed while the next are made. |

The scan gives up on anything unusual. The plain reader (`sheet`, and each file's `parse`) then reads
the file, and says what any mistake is.

A module's own tests are beside it. Those of whole commands are in src/commands/, with a file for each
kind of rule. src/rules.stet and src/plain.tests are the plain versions that the fast code is checked
against, so they mustn't share its code.
