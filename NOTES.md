# Notes

## Open questions
- **May a record have both `A'1` and `A’1`?** They now tidy alike, which would make them a case that's
  listed twice, but a record that was written when they were two cases has to open. So it may. Both
  rows are summed up, and a stock row with either id is gone, unless it arrived after the later
  release, which is a mistake. A stock that has both ids is refused until one is removed or renamed.

## Rules that must always hold
1. The lines of my quote add up to its total, to the cent.
2. My quote is what I'd get by working out each charge by hand, in the cellar's order.
3. A case whose alcohol strength is blank or 0 is never quoted or picked for local release.
4. I'm only given cases that I own, and that match what I asked for.
5. No case is picked twice.
6. I'm never given a dearer case, or too few, while a cheaper matching one is still free. If I name
   a case, no other matches. A case isn't free if it goes to a request that names it.
7. A case that has arrived gets a quote on each route, unless rule 3, rule 10 or the limit below
   forbids it.
8. The total that's printed for a picked case is the one that it was chosen by.
9. Spacing, invisible marks and the way an accent was typed never change whose case it is, which
   request it matches, or whether it's listed twice. Nor do they, or the shape of an apostrophe, change
   which case I get. That goes for a heading as well as a name.
10. No case is released twice, or quoted or picked once it's on record.
11. A release is recorded whole or not at all, with the amounts that were printed.
12. A summary's totals are the sums of what was recorded for those days, to the cent.
13. A request that names a case gets that case or none, and never loses it to one that names none.
14. A file that names no case is filled from the top, just as if it had no `case` column, and as fast.
15. A ref that's on record releases no more wine, whatever its capitals.
16. No case is quoted, picked or released on a declared value of 0.

## Other rules
- Storage is owed for the whole stay, at the rate in the table now.
- A month of storage begins on the day of arrival, and on the same day of each later month. If a
  month has no such day, it begins on the 1st of the next.
- A case that arrives after the day of the quote gets no quote on either route, and isn't picked.
- A route whose charges and the case's value come to over S$1 trillion gets no quote, since the
  vector arithmetic is only known to be exact up to there. For the same reason, a declared value is
  at most a trillion, a rate a billion, an exchange rate a million, and a case a million litres.
- A charge on export can't depend on strength, so an export quote never needs it. So a duty on the
  route `both` is a mistake.
- A band that could never apply, because an earlier one covers it, is a mistake. That doesn't go
  for a charge's last row, which has to be there even after a band of up to 100%. Nor does it go for
  an `up_to_abv` of 0, which is accepted though no case is within it.
- Any mistake in a file, such as a currency with no rate, stops the run before anything is printed.
- A run needn't price cases that can't affect its output, but it has to check every row.
- Only headings, ids, refs, owners and wines are tidied. Any other cell just loses the plain spaces
  and tabs around it. Capitals don't matter in a currency or a heading, but accents do.
- An extra column's heading may repeat, but one that's used can't, such as a request's `case`. That
  goes for two that tidy alike, even in a record, since spacing mustn't decide which is read (rule 9).
- A request's bottles have to be the case's whole contents, in any order.
- Of cases that cost the same, the one listed first in the stock is picked.
- If several requests name one case, the first that can have it gets it, and the others are short.
- A request's `case` that tidies to nothing is blank, so it names no case.
- A request that can't be filled in full gets the cases that there are, and says how many it lacks.
- Picking changes no file, so a later run can pick the same case until it's released.
- Statements come in the order of each owner's first case that isn't on record. `--owner` with a
  name that has no such case is a mistake.
- A release that has a mistake is refused for that, even if it would also be short.
- A ref is free again once all of its rows, in any capitals, have been deleted from the record.
- An amount on record can't be blank or negative, but any may be 0. A row isn't compared with the
  rates or the stock, except that a stock row with its id can't have arrived after its day.
- A releases.csv that has only a header is a record with no rows. One that has no header, or that
  can't be read, is a mistake, and is never taken to be missing.
- New rows end as the record's first line does, and in a new record with an LF.
- If another program changes the record during a release, that change is kept, and the release
  can't be saved.
- `summary` takes no notice of `--on`.
