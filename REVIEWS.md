# Reviews
The bug that these two reviews found is fixed, and so are cases 7 and 11, and the mistyped department of case 3. The owner settled the rest as the program behaves, and NOTES.md has them as rules.

## 2027-01-07, at a6b7301
One bug, which needs a spending file to be written during the run. No wrong figure was found on files that stay as they are.

### What was tried
- About 14,000 random cases against a separate model, with 1 to 600 industries, ties, idle industries, quoted names, maps and `--company`. Every cent, tier, category and choice of chains agreed, and `--company` changed no other byte.
- About 40,000 small tables against exact fractions, with loops that only just die away or only just don't, outputs from 10^-60 to 10^60, and footprints of 10^14 kg and more. None panicked, no endless loop got through, and every footprint was within tolerance.
- 9,800 industries: the world table with a million rows, 300,000 departments, a map of a million rows or 10,000 chains, and nine other shapes of table. All took under 10 s, but for a table whose purchases fade to 10^-300, which took 30 s on the slower route.
- Odd amounts, names, line endings and options, a header of two lines, a file given twice over, pipes, links, the report as its own input, a full disk, and files that are cut short, renamed over or rewritten.

### Bug: spending that's rewritten during a run can give a mixed or partial report
- **Input:** the sample's industries and purchases, and a spending file of a million rows `A,Steel,1.00`. Just after the program has opened it, another process overwrites it in place with a million rows `B,Steel,2.00`, in ten writes that are 0.1 s apart.
- **Right answer:** the old file's report (A spent 1,000,000.00), the new one's (B spent 2,000,000.00), or a refusal. README.md says that a spending file that's rewritten meanwhile never gives a mixed report.
- **What it did:** it exited with 0 and no warning, and reported 200,000.00 for B and 900,000.00 for A, in three runs of three.
- **Also seen:** with 100,000 rows `A,Steel,1.00`, the other process empties the file and writes the very same rows again, in ten writes that are 0.05 s apart, as a repeated export would. The program exited with 0 and reported 10,000.00 of the 100,000.00, in 15 runs of 15.
- A writer that never paused gave the new report or a refusal, and a file that was renamed over the old one gave the old report.

### For the owner to decide
These follow the ticket or NOTES.md, but could mislead an auditor. Each uses the sample's tables, and exits with 0 and no warning.

1. **The company's heaviest chain can be shown far too light, and out of order.** 2,000 departments each spend 2 on Services, and one spends 40 on Power. With `--company --tiers 2 --chains 3`, the chains are Power at 100 kg, `Services <- Power` at 13 and Services at 0. They really weigh 100, 300 and 80. The company's total is 124 kg, where it's really 836. This is NOTES.md's open question at its worst. Should the report say when it has lowered a chain?
2. **The departments' rounding needn't cancel out in the company's tiers.** With 20 in place of 2 above, and the default tiers, tier 1 is 2,100 kg where it's really 900, and tier 4 is 3 kg where it's really 653. The ticket asks for these sums, and they only mislead where many departments each have a few kilograms in a tier.
3. **A department's name that's mistyped in the map loses its rule.** With `workshop` for `Workshop` in the sample map, the sample ledger gives 370,975 kg in place of 397,297. And if the column is headed `dept`, it's ignored, so a department's rule applies to everyone, unless that breaks another rule of the map. Should the report name the departments in the map that have no spending?
4. **A file that's cut short inside its last number is taken as it stands.** Without its last five bytes, the sample's purchases give 508,127 kg in place of 518,152. Should a missing last line break get a warning?
5. **A point is never a thousands separator.** An amount of `1.500` is read as 1.50, though `1.505` is refused. Should three decimal places always be refused?
6. **With a map, money that's moved between departments keeps its emissions.** If B has 1,000 of Steel and C has -1,000, the company's line for Steel has spending of 0.00 and 2,387 kg. The -1,000.00 does show as excluded.
7. **A department may be called "All departments",** as shared costs might be. The summary then has two lines of that name, and `--company` gives two sections with the same heading and different figures. Should that name be refused, or marked?

## 2027-01-07, at c770636
A second review of the same code, which looked where the first didn't. No new bug was found. The bug above is still there, and reaches the purchases too.

### What was tried
- 23,000 small tables with extreme numbers and loops near the limit, each hidden among 401 to 600 industries so that the fast solver is tried on it. Each was refused or answered as it is by itself, and none panicked.
- About 3,400 runs on sparse tables of 700 to 4,000 industries, against a separate model. They had ties, few emitters, nine ways of writing a number, shuffled rows and columns, `--unit`, and notes of several lines that look like spending. Every tier, chain and choice of chains agreed.
- A build without AVX-512 ran about 3,500 of those cases. It gave the world table's report to the byte, on one core and on four.
- For time, 17 more tables of 9,800 industries, 15 million rows of spending, and `--chains 5000`, all in 10 s or less. Slower were a million lines whose rules each have 1,000 industries (22 s), `--tiers 2000` on the world table (43 s), and refusing an endless table of 20,000 industries (54 s).
- Stray quotes, lone carriage returns, invisible characters, huge and repeated options, a closed output, pipes that don't block, and a file name that isn't UTF-8. README.md's examples match the program.

### The same bug: purchases that are rewritten during a run can give a mixed report
- **Input:** 1,500 industries that each have an output of 10,000 and emit 10,000 kg, a table with 1 in every cell, and one row of spending, 1,000,000 on the first industry. Just after the program has opened the table, another process overwrites it in place with 4 in every cell, in ten writes that are 0.1 s apart.
- **Right answer:** the old table's 1,176,471 kg, the new one's 2,500,000 kg, or a refusal, since any other figure is for a table that nobody supplied.
- **What it did:** it exited with 0 and no warning, and reported 1,241,289 kg, in five runs of five.

### For the owner to decide
These go on from the seven above, and break no rule. Each uses the sample's tables, and exits with 0 and no warning.

8. **An industry may sell far more than it produces.** With one zero dropped from Mining's output, it makes 2,500,000 and sells 21,250,000, and the sample gives 43,589,269 kg in place of 518,152. The same slip for Power gives 72,549,244. NOTES.md allows buying more than the output, and says nothing of selling more. Should either get a warning?
9. **Two stray quotes can swallow rows of spending.** With a fourth column for notes, the rows `A,Steel,100,bars`, `A,Steel,1000,"` and `A,Steel,10000,"` give 1,100.00 covered and nothing uncovered. The two ditto marks make one cell of two lines, which is valid CSV, so the 10,000 is in no figure. It takes an export that doesn't escape quotes, or an edit by hand. Should the report say how many rows it read, or that a cell had several lines?
10. **A table that's the wrong way round is taken as it stands.** The sample's purchases with a row for each buyer give 431,747 kg in place of 518,152, even with `buyer` in the corner cell. Should that word there be refused?
11. **Names that look the same can be different.** `Steel` followed by an invisible direction mark (U+200E), as pasted text can have, is listed as uncovered under the name `Steel`, with the mark left out. A department with and without such a mark gets two lines in the summary under one name. Should those marks be trimmed, as spaces are, or shown?
