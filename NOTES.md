# Notes

## Open questions about the spec
- **What do the files look like?** The spec doesn't say. They are three CSV files, and the purchases are a square table, as statistics offices publish them. Each industry also needs its total output, which the spec doesn't mention, since purchases alone don't give emissions per unit of money.
- **May a purchase or an emission be negative?** Some published tables have a few, for scrap or for forests. They are refused, because a chain could then outweigh its total, and "heaviest" would have no clear meaning.
- **What is "within tolerance"?** One part in a hundred million, before rounding to whole kilograms.
- **What about loops that die away, but only just?** Rounding can't tell those from loops that never do. A table is also refused if the purchases that reach some industry have gone through more than a million tiers on average.

## Rules that must always hold
1. The listed chains plus the remainder equal each reported total, in whole kilograms: for a tier, for a department and for the company. A department's tiers add up to its total too.
2. No figure is negative, and a chain, a tier or a footprint is only ever rounded to the kilogram above or below it.
3. A footprint is what plain elimination gives, within tolerance, whichever departments are solved beside it.
4. No chain that's left out is heavier than one that's listed, and none is listed twice.
5. No spending goes missing. If it has no matching industry, it's listed as uncovered, and never passed off as free of emissions.
6. A table whose supply loops never die away is refused, even if nobody spends money on that loop.
