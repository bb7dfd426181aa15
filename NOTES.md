# Notes

## Open questions
- **What is "the stated order" of the charges?** SPEC.md doesn't state one. So the cellar states it,
  by the order of the rows in charges.csv, and a tax falls on the value and on every charge above it.
- **Is storage owed for the whole stay?** The stock has an arrival date and no "paid until" date, so
  every month since arrival is charged, at the rate in the table now.
- **Should requests be filled together, or in turn?** They're filled in turn. So a request for any
  vintage can take the only case that would have suited a later request for one vintage.
- **Does the cellar ever write 0 for a strength that it doesn't know?** It's taken to mean a wine
  with no alcohol, which is quoted with no duty.

## Rules that must always hold
1. The lines of my quote add up to its total, to the cent.
2. My quote is what I'd get by working out each charge by hand, in the cellar's order.
3. A case whose alcohol strength is unknown is never quoted or picked for local release.
4. I'm only given cases that I own, and that match what I asked for.
5. No case is picked twice.
6. I'm never given a dearer case, or too few, while a cheaper matching one is still free.
