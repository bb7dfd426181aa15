# Notes

## Rules that must always hold
1. My quote is what I'd get by working out each charge by hand, in the cellar's order, and its lines
   add up to its total, to the cent.
2. A case whose alcohol strength is blank or 0 is never quoted or picked for local release, and no
   case is quoted, picked or released on a declared value of 0.
3. A case that has arrived gets a quote on each route, unless rule 2, rule 5 or the limit below
   forbids it. One that hasn't arrived gets none, and isn't picked.
4. I'm only given cases that I own and that match what I asked for, and never a dearer one, or too
   few, while a cheaper matching one is still free. If I name a case, I get that case or none, and
   I never lose it to a request that names none.
5. No case is picked twice in one run or released twice, and none is quoted or picked once it's on
   record.
6. The total that's printed for a picked case is the one that it was chosen by. A release is recorded
   whole or not at all, with the amounts that were printed.
7. A ref that's on record releases no more wine, whatever its capitals.
8. A summary's totals are the sums of what was recorded for those days, to the cent.
9. Spacing, invisible marks and the way an accent was typed never change whose case it is, which
   request it matches, or whether it's listed twice. Nor do they, or the shape of an apostrophe, change
   which case I get. That goes for a heading as well as a name.

## Other rules

### Charges
- Storage is owed for the whole stay, at the rate in the table now.
- A month of storage begins on the day of arrival, and on the same day of each later month. If a
  month has no such day, it begins on the 1st of the next.
- A route whose charges and the case's value come to over S$1 trillion gets no quote, since the
  vector arithmetic is only known to be exact up to there. For the same reason, a declared value is
  at most a trillion, a rate a billion, an exchange rate a million, and a case a million litres.
- A charge on export can't depend on strength, so a duty on the route `both` is a mistake.
- A band that could never apply, because an earlier one covers it, is a mistake. That doesn't go
  for a charge's last row, which has to be there even after a band of up to 100%. Nor does it go for
  an `up_to_abv` of 0, which is accepted though no case is within it.

### Reading the files
- Every row is checked, even one that can't affect the output. Any mistake, such as a currency with
  no rate, stops the run before anything is printed.
- A cell that isn't a heading or a name just loses the plain spaces and tabs around it. Capitals don't
  matter in a currency. Accents matter in a currency and a heading.
- An extra column's heading may repeat, but one that's used can't, such as a request's `case`. That
  goes for two that tidy alike, even in a record, since spacing mustn't decide which is read (rule 9).

### Statements and picks
- Statements come in the order of each owner's first case that isn't on record. `--owner` with a
  name that has no such case is a mistake.
- A request's bottles have to be the case's whole contents, in any order.
- Of cases that cost the same, the one listed first in the stock is picked.
- If several requests name one case, the first that can have it gets it, and the others are short.

### Releases and the record
- A release that has a mistake is refused for that, even if it would also be short.
- A ref is free again once all of its rows, in any capitals, have been deleted from the record.
- An amount on record can't be blank or negative, but any may be 0. A row's amounts aren't compared
  with the rates or the stock.
- If a record has both `A'1` and `A’1`, both rows are summed up. A stock row with either id is gone,
  unless it arrived after the later release, which is a mistake.
- A releases.csv that has only a header is a record with no rows. One that has no header, or that
  can't be read, is a mistake, and is never taken to be missing.
- New rows end as the record's first line does, and in a new record with an LF.
- If another program changes the record during a release, that change is kept and the release can't
  be saved, unless the change comes in the last milliseconds of the save.
- `summary` takes no notice of `--on`.
