# Notes

## Open questions about the spec
- **What do the files look like?** The spec doesn't say. They are three CSV files, and the purchases are a square table, as statistics offices publish them. Each industry also needs its total output, which the spec doesn't mention, since purchases alone don't give emissions per unit of money.
- **May a purchase or an emission be negative?** Some published tables have a few, for scrap or for forests. They are refused, because a chain could then outweigh its total, and "heaviest" would have no clear meaning.
- **What is "within tolerance"?** One part in a hundred million, before rounding to whole kilograms.
- **Must the LU factors themselves be exact?** The spec only asks that of the results. So a large table's factors are rough, and the answer is refined with them to full precision. Only exact factors ever refuse a table.
- **What about loops that die away, but only just?** Rounding can't tell those from loops that never do. A table is also refused if the purchases that reach some industry have gone through more than a million tiers on average.
- **Should a file without a final line break be refused?** It's accepted, since CSV allows it. So a file that's cut short inside its last number is read as it stands, with 700 as 7. Spending that has lost whole rows can't be noticed either, unless the auditor compares the report's spending with the books.
- **Should an amount such as 12.000 be refused?** It's read as twelve, since some exports pad with zeros. In a file that puts points between thousands, it means twelve thousand. Such a file is only refused if some amount, such as 12.345, isn't whole cents.
- **Should numbers be allowed thousands separators, or a row be all empty cells?** Spreadsheets can write both. They are refused, with the line.

## Rules that must always hold
1. The listed chains plus the remainder equal each reported total, in whole kilograms: for a tier, for a department and for the company. A department's tiers add up to its total too.
2. No figure is negative. A chain, a tier or a footprint is worked out to the gram, and then only rounded to the kilogram above or below.
3. A footprint is what plain elimination gives, within tolerance, whichever departments are solved beside it.
4. No chain that's left out is heavier than one that's listed, and none is listed twice.
5. No spending goes missing. If it has no matching industry, it's listed as uncovered, and never passed off as free of emissions.
6. A table whose supply loops never die away is refused, even if nobody spends money on that loop.

## Other rules
- An industry with no output may be listed, but it may not emit, buy or sell. Spending on it is uncovered.
- Every listed industry needs exactly one row and one column of purchases, and the table may name no others. So a table that has lost rows is refused.
- An industry may buy more than it produces, as long as the loops still die away.
- The refusal of an endless loop names one industry that's on it.
- Spending with a blank industry is uncovered. Spending with a blank department is refused.
- A department whose refunds under one name are more than it spent there is refused, since that would be a negative footprint.
- The headers of the industries and the spending may be in any order and any case, and other columns are ignored. A column that's used may only be there once.
- A footprint is rounded to the nearest kilogram. Its tiers, and then each tier's chains and remainder, are rounded by largest remainder, so that they add up. So `--chains` never changes a tier's total, but may move a chain by a kilogram. The other figures are sums of those.
- A figure that falls exactly on half a gram may be taken to either gram, by the order in which it was summed. That can move a kilogram between two tiers, but doesn't depend on the number of cores.
- A chain of less than half a kilogram is never listed, so there may be fewer than were asked for.
- Which of several chains of exactly equal weight are listed, and in what order, is arbitrary, but the same on every run.
- Departments are in the order that they first appear. Chains and uncovered spending are largest first.
- A table is refused as too large if a unit of spending could call for about 10^291 units of output, since the money on a chain could then overflow. It's also refused if that output, times the most kilograms that a unit could cause, is about 10^291, since a need that's too small for a float could then matter.
- Spending is refused if its amounts, with refunds counted as positive, come to more than about 9 × 10^16, since cents are counted in 64 bits.
- A file that changes while it's being read is read again from the start.
- A company footprint of more than 10^15 kg is refused, since whole kilograms can't be counted much further.
