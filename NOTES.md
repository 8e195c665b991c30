# Notes

## Open questions about the spec
- **Should `--chains` have a limit too?** Only chains of half a kilogram or more are kept, so a billion is harmless on the sample. But with 10^14 spent on Steel, it takes gigabytes within seconds. No limit is given, so there's none.
- **Should a mark inside a total's name be refused?** `All departments` with U+200E after `All` is another name, so it's accepted. The summary leaves that mark out, and so shows two lines of one name. The section's heading does show the difference.
- **Should a file be read twice, to catch the changes that its size and times don't show?** README.md lists them. It would slow every run, so it isn't.

## Rules that must always hold
1. The listed chains plus the remainder equal each reported total, in whole kilograms: for a tier, for a department and for the company. A department's tiers add up to its total too.
2. No figure in kilograms is negative. A chain, a tier or a footprint is worked out to the gram, and then only rounded to the kilogram above or below. The company's figures are sums of its departments' parts, each rounded in that way. That goes for a chain of the company's too, if it has to be lowered to fit in its tier.
3. A footprint is what plain elimination gives, to one part in a hundred million before rounding, whichever departments are solved beside it.
4. No chain that's left out is heavier than one that's listed, and none is listed twice.
5. No spending goes missing. Every cent is covered, uncovered or excluded, exactly once, for each category, each department and the company. Only the map, or a total below zero with a map, excludes money. Other spending with no matching industry is listed as uncovered, and never passed off as free of emissions.
6. A table whose supply loops never die away is refused, even if nobody spends money on that loop.
7. Categories' kilograms add up to their department's total, and to the company's. None of a department's is more than a kilogram from its own footprint, wherever its total allows that.
8. The map changes no answer unless `--map` is given.
9. No report comes from a file that changed while it was being read, or between two readings of it. README.md says which changes can't be seen.
10. The invisible marks that README.md lists never change a report when they're around a name, however large the file is and however it's supplied.

## Other rules
- The input is three CSV files, and a fourth with `--map`. The purchases are a square table, and each industry has its total output. `--unit` applies to the money in those two files, and never to spending.
- A negative purchase or emission is refused, because a chain could then outweigh its total.
- A large table's factors may be rough, and the answer is then refined to full precision. Only exact factors ever refuse a table, and their answer isn't checked against its equations on every run.
- A table is refused if the purchases that reach some industry have gone through more than a million tiers on average, since rounding can't tell such loops from endless ones.
- A file needn't end with a line break. So one that's cut short inside its last number is read as it stands, with 700 as 7.
- Invisible marks are only trimmed from names, and not from numbers or the headings of columns. Like spaces, they have to be inside any quotes.
- A point is always a decimal point, so an amount of 12.000 is twelve.
- A number with thousands separators is refused, with its line, and so is a row of empty cells.
- An industry with no output may be listed, but it may not emit, buy or sell. Spending on it is uncovered.
- Every listed industry needs exactly one row and one column of purchases, and the table may name no others. So a table that has lost rows is refused.
- An industry may buy or sell more than it produces, with no warning, as long as the loops still die away.
- The purchases' corner cell may say anything, so a table that's the wrong way round is taken as it stands.
- A quoted cell may have several lines, with no warning. So two stray quotes in a column of notes swallow the rows after the first, up to the second.
- The refusal of an endless loop names one industry that's on it.
- Spending with a blank industry is uncovered. Spending with a blank department is refused.
- Only the exact names `All departments` and `All categories` are refused, once they're trimmed, and only in the spending. Other capitals are accepted, and so is `All categories` without a map.
- Without a map, a department whose refunds under one name are more than it spent there is refused, since that would be a negative footprint.
- The headers of the industries, the spending and the map may be in any order and any case, and other columns are ignored. A column that's used may only be there once.
- A footprint is rounded to the nearest kilogram. Its tiers, and then each tier's chains and remainder, are rounded by largest remainder, so that they add up. So `--chains` never changes a tier's total, but may move a chain by a kilogram. The summary's figures are sums of those.
- A figure that falls exactly on half a gram may be taken to either gram, by the order in which it was summed. That can move a kilogram between two tiers, but doesn't depend on the number of cores.
- The run stops if a tier's chains outweigh it by more than a millionth and two grams. A tier is allowed more only as far as the rounding of a far larger footprint can have left it short.
- A chain of less than half a kilogram is never listed, so there may be fewer than were asked for.
- Which of several chains of exactly equal weight are listed, and in what order, is arbitrary, but the same on every run.
- Departments are in the order that they first appear. Chains and uncovered spending are largest first.
- A table is refused as too large if a unit of spending could call for about 10^291 units of output, since the money on a chain could then overflow. It's also refused if that output, times the most kilograms that a unit could cause, is about 10^291, since a need that's too small for a float could then matter.
- Spending is refused if its amounts, with refunds counted as positive, come to more than about 9 × 10^16, since cents are counted in 64 bits.
- A file that changed is refused for that, and not for any mistake that the change left in it. One that's given twice, such as for both the spending and the map, has two readings.
- A change before a file's first reading, or after its last, doesn't count. Nor does removing an open file or renaming another over it, unless it then has to be opened again.
- A company footprint of more than 10^15 kg is refused, since whole kilograms can't be counted much further.

## Rules for the map
- With `--map`, spending has a column `category` in place of `industry`.
- A category's rows with no department, wherever they stand, are its general rule. Its rows that name a department wholly replace that rule for that department.
- A row sends its percent to an industry, which is never mapped again, or to `(excluded)`, even if an industry has that name. What a rule leaves of 100 is uncovered, and so is a part for an industry with no output.
- A category with no rule for the department is matched by its own name. So a ledger can't exclude money by calling it "(excluded)".
- Every rule is checked, even if it's unused. The first line at fault is refused: a blank category, an unlisted industry, an industry or `(excluded)` twice in one rule, a percent that isn't above 0 in whole hundredths, or a row that takes its rule over 100.
- The warnings of departments with no spending are in the map's order, and come just before the report. Rows that add up to zero still count as rows. A refused run gives only its refusal.
- A department's rows in a category are added up, and then split in whole cents. Each part is rounded down, and the spare cents go to the largest fractions. A tie goes to the earlier row of the map, and what the rule leaves comes last.
- A total below zero is all excluded, as a negative amount, and lowers no footprint. So money that's moved between departments keeps its emissions.
- Footprints, tiers and chains are those of the covered parts, added up by industry.
- The summary gains "Excluded spending". Each department has a table of every category that it has rows for, in place of its uncovered spending, and the company's table has their sums. The order is most kilograms first, and then by name in byte order, with a blank one first, shown as "(no category given)".
- A category's kilograms are the footprint of its covered parts, rounded by largest remainder to add up to the department's total. With nothing covered they're 0. If two remainders are the same to the gram, the first category by name gets the spare kilogram.
- The company's categories are sums of the departments', so each may be out by a kilogram for each department.
- Above about 10^11 kg, the floats of a department's total can be out by more than rounding its categories can make up. They still add up, and the heaviest takes the difference.

## Rules for the company's section
- `--company` adds a section "All departments" just before the first department's, even with one department or none. It has just a table of tiers and a table of chains, and changes nothing else in the report.
- Each tier's total is the sum of the departments' totals for that tier. The summary's listed chains and remainder add up the departments' own, so they may differ from the section's.
- The chains, and their kilograms, are those of one department that did all the covered spending. So a chain may be listed that no department lists, and with one department the two sections agree.
- A tier's remainder is what its chains leave of its total, so it takes up the departments' rounding. That needn't cancel out, so a tier may be out by a kilogram for each department.
- The company's chains can outweigh their tier, and then the tier's total stands. If three departments each buy 10.4 kg of Steel, tier 1 is 30 kg, and the chain of 31.2 is listed as 30. The report doesn't say that a chain was lowered.
- If the chains don't fit in their tier, they're lowered just until they do, lightest first. First they're rounded down, and then they go as far as the sum of their departments' parts, each rounded down. They only go further if a huge footprint's floats, or thousands of parts that were each taken to the gram, leave the tier shorter still.
- The run stops if a tier's total is further from that one department's than a kilogram for each department and one more, or in a huge footprint than its floats can explain.
- Chains are chosen by their weights before any rounding, and put in order by the kilograms that are shown.
- With `--company`, the limit of 10^15 kg also applies to the company's footprint before its departments are rounded.
