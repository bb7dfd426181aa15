# Reviews

## 2027-01-08, of 1111d85

### Bugs

**1. An invisible character in the `case` heading releases the wrong case.** With a copy of example/:

    printf 'owner,wine,vintage,bottles,cases,route,case\302\240\nAnn Tan,Château Latour,2010,,1,local,A2\n' > q.csv
    unbond release cellar q.csv --ref D1 --on 2027-01-08

That heading is `case` and a no-break space, which looks just like `case`. A zero-width space does
the same, and so does either in `pick`.
- Right answer: A2, with 772.54 to pay, or else a mistake and nothing recorded. By rule 13 in NOTES.md
  a request that names a case gets that case or none, and by rule 9 spacing and invisible marks never
  change what matches. NOTES.md does say that other cells only lose plain spaces, but for any other
  heading that means a refusal, and here it means a wrong record.
- What it did: it recorded A1, with A1's GST and 720.60 to pay, printed `Released 1 case as D1.`, and
  exited with 0. Every request in the file is treated as naming no case.

**2. Another program's change to the record can be lost just as a release saves.** It's rare, since
the window is about 5 ms with 200,000 rows on record, and under 1 ms with none. Give example/ the
releases.csv of `bench/month_end.py FOLDER 2000000 200000`, and start releasing A2. Wait for the hidden
copy to appear in the folder, and a little later open releases.csv, add this row and close it:

    Y,2027-01-31,YY,o,w,,1x1,,export,0,0,0,0,0,0

- Right answer: NOTES.md says "If another program changes the record during a release, that change is
  kept, and the release can't be saved." So the row stays, and the exit code is 4.
- What it did: it exited with 0, and the record had A2's row but not YY's. That happened in 29 of 50
  runs that waited 34 to 42 ms (the wait depends on the machine), and in 1 of 25 that weren't aimed.
  Earlier changes were kept, with exit code 4.

### For the owner to decide

README.md or NOTES.md allows each of these. None gives a warning.
1. **Should a column that seems meant to name cases be refused?** Under `case id`, `case_id`, `id` or
   a blank heading, a request for A2 gets A1, as in bug 1.
2. **Should a record that has lost rows be noticed?** With its last row gone, as when a spreadsheet
   saves an older copy, that case was released again. With the file gone, the same ref was too.
3. **Is the limit on `007` still acceptable?** Once the record's `007` was changed to `7`, the case was
   released again, and the summary charged for it twice. This was settled, so it's only confirmed
   here. So is a ref of `=1+1`, which is written as it is.
4. **Should a reused id be caught by its owner or wine too?** Ann Tan's A2 was released with `--on
   2027-02-01`, and its stock row replaced by Cy Ng's Krug, A2, which arrived on 2027-01-20. That
   case is in no statement, since only an arrival after the day of the release is a mistake.
5. **Should a table of charges be checked further?** Without its Storage rows, A2 costs 670.54 and not
   772.54. Cut short by two bytes, its Permit is 3.00 and not 30.00. A second `GST` row is charged too
   if its name ends in a no-break space, which makes A2 1,343.15.
6. **Should an exact request choose before a loose one?** A request for any Latour takes A3, and a
   later one for the 2015 is short, though both could be filled. That blocks the whole release.

### What was tried, with nothing else found
- 600 generated cellars of up to 12,000 cases, against a new model in exact fractions. Each had four
  rounds of `pick` and `release`, and then statements and a summary. They had named and rival requests,
  ties, band edges, month ends, untidy and long names, quotes, CR LF and shuffled columns.
- 28,000 stocks, requests and records with a few bytes damaged. The scan and the plain reader agreed on
  all of them, and nothing panicked.
- Odd counts, values, dates and refs; links and pipes; its own output and record as input; closed
  output; a failed write; kills; 20 releases of one case at once; a stock replaced or cut during a run.
- A million cases and 100,000 requests, in six lopsided shapes. Five took under 2 s for each command.
  In the sixth, one owner's requests spelled one wine with 50,000 different mixes of capitals, and the
  run was killed after 23 s, seemingly for memory. With 100,000 cases, 1,000 such spellings take 1.5 GB
  and 5 take 31 MB. That isn't counted as a bug, since no real file has so many.

## 2027-01-08, a second review, of a0bb2d7

The code is the same as above, so those two bugs still stand. This review looked elsewhere.

### Bugs

**3. `release` fails if the cellar's path ends in `/.`.** It's minor, since it says so and nothing is
lost. With a copy of example/:

    unbond release cellar/. cellar/requests.csv --ref D1 --on 2027-01-08

- Right answer: `Released 3 cases as D1.`, and exit code 0. That path is the cellar, and `pick` accepts
  it. So does `release` when it's written `.`, `cellar/./` or `cellar/sub/..`.
- What it did: it recorded nothing, and exited with 4, as if the disk had failed. It said `the release
  couldn't be saved: "(an invalid path, such as one with a name that's empty, . or .., or contains a
  slash)": the path or the operation is invalid`. It does so every time, with or without a record.

### For the owner to decide

The numbers go on from the list above. Each run here exited with 0, and gave no warning.

7. **Should an unlikely value, strength, size or date be refused?** A1 costs 720.60 for local release.
   It was released for 73.27 with a value of `0`, though a strength of 0 is taken for an empty cell.
   It cost 73.92 with `4.200` (a European 4,200), 662.33 and no duty with a strength of `0.14` (a
   spreadsheet's 14%), 668.16 with `6x75` (centilitres), and 2,993.10 if it arrived on `1899-12-30`
   (a spreadsheet's day 0).
8. **Should capitals matter in a ref?** README.md doesn't say. After a request for any Latour was
   released as `D1`, the same file with `--ref d1` released a second case.
9. **Should a release far in the future be refused?** With `--on 2072-01-08` for 2027, the example's
   three cases left the stock at once, and 2,568.00 of storage was recorded in place of 138.00.
10. **Should more spellings of a wine match?** Ann Tan had a case of `KAVAKLIDERE` at 80.11 and one of
    `Kavaklıdere` at 152.11, and a request for `Kavaklıdere` got the dearer. README.md says that
    capitals don't matter in a wine, but the `unicode.name_key` that it names leaves out Turkish `ı`
    and `İ`. `Taylor's` passed over a cheaper `Taylor’s`, with a curly apostrophe, in the same way.
11. **Should a new record be private?** The first release makes releases.csv with mode 0600, even with
    a umask of 002. A record that can't be read is a mistake, so that should stop every command for a
    colleague until someone changes the mode. Only the mode was seen, as no second user was tried.
12. **Should a record with a hard link be refused?** Two copies of a cellar shared one releases.csv that
    way. A release in one parted them, and the other then released the same three cases as the same ref.
13. **Should a line break in an ignored column be allowed?** Two requests in a row, for A2 and A3, had a
    hand-typed ditto mark (`"`) in a last column, `note`. That's valid CSV for a single row, so A3's
    request vanished, and the rest were released.

### What was tried, with nothing else found
- Every Unicode character in an id and a wine: 1,112,064 cases were quoted by both readers, named,
  released, read back and summed up. 2,900 letters were asked for in the other case, and all but `ı`
  matched.
- 18 odd folder names, other ways to write the path, chains of links, a cellar inside another, and refs
  that look like paths or aren't UTF-8. An existing record keeps its mode, owner and attributes.
- 21 shapes of record, such as CR endings, UTF-16, padding, a repeated header and 70,000 columns. Each
  was read in full or refused. A summary of 5,000 rows of the largest amount kept its order and totals.
- About 80 ways that a spreadsheet or a person might write a cell, on which both readers agreed.
- The digits and layout of 133,000 cases against a new model, with amounts around each power of 2 and
  10, and statements at the edges of a page.
- One to four cores, valgrind's processor (which has no AVX-512), and a slow non-blocking pipe, which all
  printed the same. 240 releases were sent INT, TERM or HUP, and each was recorded whole or not at all.
- 4.4 million owners, 300 charges, 10,000 bands, a million blank rows, 16,384 columns, and a million
  cases with no wine or bottles in common. The slowest took 5 s.
