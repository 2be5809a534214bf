# Notes

## Rules that must always hold
1. A cell that I observed never changes, and one that I called inapplicable stays blank, even where its skip rule holds.
2. Every filled value was observed in the same column, and I can see which row it came from. It never comes from a cell that I kept back.
3. A column with gaps is reported and left unfilled if it has too few donors, or if its skip rule names a column that's left unfilled. All of its gaps stay missing. Every other gap is filled where its rule holds.
4. No completed table has a value in a cell whose skip rule fails in that table, and a missing cell becomes inapplicable only where its rule fails.
5. Gaps never make me look more certain: the pooled variance is at least the average variance of my analyses, and I'm told how much of it the gaps caused.
6. Filled values follow the other columns, so a 95% interval holds the truth about 95% of the time, if what I observed explains which values are missing, and the gaps are like the rows that may lend. That goes for a deciding column and the columns that it decides too, if a missing cell says nothing about whether its rule holds. Rule 2 wins where they clash, as they do in small tables. README.md's limits are the other exceptions, and nothing is reported in such tables.
7. The same table, options and random numbers give the same completed tables. They needn't match an earlier version's.

## Other rules

### Cells and skip rules
- Labels are compared exactly, and an empty text is a label and not a blank.
- A deciding column with no observed values holds neither kind, so a condition may give it labels or a range. A range with neither end holds wherever its column has a number.

### What predicts a gap
- A column that's left unfilled predicts nothing, and nor do its kept-back values or those of a column that's not a predictor. As predictors, the labels that were observed only once count as one label.
- A column that's not a predictor is filled from the others' final values. If it decides other gaps, it's filled as late as it can be before them.
- A regression leaves out predictors that are constant or that repeat others. It has at most one coefficient for every two donors, and keeps the most correlated predictors.
- Two incomplete columns are related if their correlation is beyond 0.8 either way, leaving out the rows where either is kept back, or if one is known less than half as often in the other's gaps as in its donors' rows. A family is the columns that are linked by such pairs.
- A deciding gap's regression learns from just the donors that fit its row's observed values. A missing cell in a column that it decides doesn't help to predict it.
- A kept-back value is an outlier if it's beyond its column's donors, and beyond their middle half by 1.5 times its width. With fewer than 10 donors, that's the middle half of all of the column's numbers.
- Other columns' regressions leave out an outlier's row, which then lends to the gaps that are predicted near its own value. If there are 10 or more such rows, they're learned from as if the outliers were blank.

### Which donor a gap gets
- A gap that learns from its column's other gaps may borrow what they borrowed, from the same donor. That begins in the second round. If they outnumber the donors, each round takes a sample of both, twice as large as the donors.
- A gap in an outlier's row borrows from the rows of that column's other outliers, if there are at least `neighbors` of them.
- Rows get separate regressions and donors only if one regression suits them badly enough and each kind has 10 donors. The worst misfit is divided first. A rule's other conditions can divide a deciding gap's rows even if they name a column that isn't a predictor.
- Where rows are divided, a number's gap that's predicted at the edge of its kind's donors borrows from whichever row has the nearest value to what it's predicted, plus a near donor's error.
- Two incomplete predictors are seldom observed together if they overlap, but the shares of each one's donors in which the other is a gap multiply to more than a half. The added rounds come first, and in them the two learn from just their overlap. Until the last four rounds, their numbers are drawn from the regression, and borrow the nearest observed value.
- A column's labels are split where they differ the most for a gap's first five splits, and in the middle after that.
- Beside a marked cell, a deciding number's gap first chooses between the bands that the ranges' ends make, as if they were labels, and then a donor within its band.
- A gap's nearest donors have equal chances, and so do donors with equal predictions, however many there are. But each table favors some of them at random, and gaps that are close together share those favorites. Tied donors are resampled for each match, so intervals err on the wide side when predictors take few values.

### Pooling
- Pooling is refused with fewer than two estimates, a value or variance that isn't finite, a negative variance, degrees of freedom that aren't positive, or numbers so large that their variances overflow when added up.
- If the estimates' degrees of freedom differ, the fewest count. They're then reduced by Barnard and Rubin's formula, unless every table gave the same value.
- If every estimate has no variance and finite degrees of freedom, and their values differ, the interval is infinite.
- An interval's level has to be between 0 and 1, and a p-value's hypothesis has to be finite. Anything else is the caller's bug, and panics.
