# Notes

## Open questions
- **Should a duty be allowed on the route `both`?** That route counts toward the duty and the tax that
  local release needs, but only a tax can use it. A duty on `both` is refused as a mistake in its row,
  since a case of unknown strength has to get an export quote.

## Rules that must always hold
1. The lines of my quote add up to its total, to the cent.
2. My quote is what I'd get by working out each charge by hand, in the cellar's order.
3. A case whose alcohol strength is blank or 0 is never quoted or picked for local release.
4. I'm only given cases that I own, and that match what I asked for.
5. No case is picked twice.
6. I'm never given a dearer case, or too few, while a cheaper matching one is still free.
7. A case that has arrived gets a quote on each route, unless rule 3 or the limit below forbids it.
8. The total that's printed for a picked case is the one that it was chosen by.
9. Spacing, invisible marks and the way an accent was typed never change whose case it is, which
   request it matches, or whether it's listed twice.

## Other rules
- Storage is owed for the whole stay, at the rate in the table now.
- A month of storage begins on the day of arrival, and on the same day of each later month. If a
  month has no such day, it begins on the 1st of the next.
- A case that arrives after the day of the quote gets no quote on either route, and isn't picked.
- A route whose charges and the case's value come to over S$1 trillion gets no quote, since the
  vector arithmetic is only known to be exact up to there. For the same reason, a declared value is
  at most a trillion, a rate a billion, an exchange rate a million, and a case a million litres.
- A charge on export can't depend on strength, so an export quote never needs it.
- A band that could never apply, because an earlier one covers it, is a mistake. That doesn't go
  for a charge's last row, which has to be there even after a band of up to 100%. Nor does it go for
  an `up_to_abv` of 0, which is accepted though no case is within it.
- Any mistake in a file, such as a currency with no rate, stops the run before anything is printed.
- A run needn't price cases that can't affect its output, but it has to check every row.
- Only ids, owners and wines are tidied. Any other cell just loses the plain spaces and tabs around
  it. Capitals don't matter in a currency or a heading, but accents do.
- An extra column's heading may repeat, but one that's used can't.
- A request's bottles have to be the case's whole contents, in any order.
- Of cases that cost the same, the one listed first in the stock is picked.
- A request that can't be filled in full gets the cases that there are, and says how many it lacks.
- Picking changes no file, so a later run can pick the same case until it's taken out of stock.csv.
- Statements come in the order of each owner's first case. `--owner` with a name that has no cases
  is a mistake.
