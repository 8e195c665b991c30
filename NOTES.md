# Notes

## Rules that must always hold
1. The listed chains plus the remainder equal each reported total, in whole kilograms: for a tier, for a department and for the company. A department's tiers add up to its total, and so do its categories. The same goes for the company's.
2. No figure in kilograms is negative. A department's chain, tier or footprint is worked out to the gram, and then only rounded to the kilogram above or below. None of its categories is more than a kilogram from its own footprint, wherever its total allows that. The company's figures are sums of its departments' parts, each rounded in that way. That goes for a chain of the company's too, if it has to be lowered to fit in its tier.
3. A footprint is what plain elimination gives, to one part in a hundred million before rounding, whichever departments are solved beside it.
4. No chain that's left out is heavier than one that's listed, and none is listed twice.
5. No spending goes missing. Every cent is covered, uncovered or excluded, exactly once, for each category, each department and the company. Only the map, or a total below zero with a map, excludes money. Other spending with no matching industry is listed as uncovered, and never passed off as free of emissions.
6. A table whose supply loops never die away is refused, even if nobody spends money on that loop.
7. No report comes from a file that changed while it was being read, or between two readings of it. README.md says which changes can't be seen.
8. The invisible marks that README.md lists never change a report when they're around a name, however large the file is and however it's supplied.

## Reading the files
- The headers of the industries, the spending and the map may be in any order and any case, and other columns are ignored. A column that's used may only be there once.
- A number with thousands separators is refused, with its line, and so is a row of empty cells.
- Invisible marks aren't trimmed from numbers or from the headings of columns. Around a name, they have to be inside any quotes, as spaces do. A name of nothing but marks and spaces is blank.
- A file needn't end with a line break.
- A file that changed is refused for that, and not for any mistake that the change left in it. One that's given twice, such as for both the spending and the map, has two readings.
- A change before a file's first reading, or after its last, doesn't count. Nor does removing an open file or renaming another over it, unless it then has to be opened again.

## The industries and their purchases
- Every listed industry needs exactly one row and one column of purchases, and the table may name no others. So a table that has lost rows is refused. Its corner cell may say anything.
- A negative purchase or emission is refused, because a chain could then outweigh its total.
- An industry with no output may be listed, but it may not emit, buy or sell.
- A table is refused if the purchases that reach some industry have gone through more than a million tiers on average, since rounding can't tell such loops from endless ones. The refusal names one industry on the loop. Only the full-precision solver ever refuses a table.
- A table is refused as too large if a unit of spending could call for about 10^291 units of output, since the money on a chain could then overflow. It's also refused if that output, times the most kilograms that a unit could cause, is about 10^291, since a need that's too small for a float could then matter.

## The spending
- Spending with a blank industry is uncovered. Spending with a blank department is refused.
- Only the exact names `All departments` and `All categories` are refused, once they're trimmed, and only in the spending. Other capitals are accepted. So is a mark inside, though the summary may then show two lines of one name.
- Without a map, a department whose refunds under one name are more than it spent there is refused, since that would be a negative footprint.
- Spending is refused if its amounts, with refunds counted as positive, come to more than about 9 × 10^16, since cents are counted in 64 bits.
- A company footprint of more than 10^15 kg is refused, since whole kilograms can't be counted much further. With `--company`, that also applies before its departments are rounded.

## Rounding and order
- A department's tiers, and then each tier's chains and remainder, are rounded by largest remainder. So `--chains` never changes a tier's total, but may move a chain by a kilogram.
- A figure that falls exactly on half a gram may be taken to either gram, by the order in which it was summed. That can move a kilogram between two tiers, but doesn't depend on the number of cores.
- Chains are chosen by their weights before any rounding. One of less than half a kilogram is never listed, so there may be fewer than were asked for.
- Which of several chains of exactly equal weight are listed, and in what order, is arbitrary, but the same on every run.
- Departments are in the order that they first appear, and uncovered spending is largest first.

## The map
- A rule's rows needn't stand together. A row's industry is never mapped again, and `(excluded)` is never an industry, even if one has that name. A ledger can't exclude money by calling its category "(excluded)".
- Every rule is checked, even if it's unused. The first line at fault is refused: a blank category, an unlisted industry, an industry or `(excluded)` twice in one rule, a percent that isn't above 0 in whole hundredths, or a row that takes its rule over 100.
- The warnings of departments with no spending are in the map's order, and come just before the report. Rows that add up to zero still count as rows. A refused run gives only its refusal.
- When a total is split, each part is rounded down, and the spare cents go to the largest fractions. A tie goes to the earlier row of the map, and what the rule leaves comes last.
- A department's table has every category that it has rows for, and a total below zero shows as a negative excluded amount. The order is most kilograms first, and then by name in byte order, with a blank one first, shown as "(no category given)".
- A category's kilograms are the footprint of its covered parts, or 0 if it has none, rounded by largest remainder. If two remainders are the same to the gram, the first category by name gets the spare kilogram.

## The company's section
- The section is there even with one department or none, and has just a table of tiers and a table of chains.
- Its chains, and their kilograms, are those of one department that did all the covered spending. So a chain may be listed that no department lists, and with one department the two sections agree.
- Chains that don't fit in their tier are lowered lightest first. First they're rounded down, and then they go as far as the sum of their departments' parts, each rounded down. They only go further if a huge footprint's floats, or thousands of parts that were each taken to the gram, leave the tier shorter still.
