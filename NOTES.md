# Notes

## Open questions
1. Are README.md's last three limits acceptable? They're where the fixes stop short: very many patterns of blanks, skewed or numerous columns that are seldom observed together, and a single round. For now nothing is reported in such tables.

## Rules that must always hold
1. A cell that I observed never changes.
2. A cell that I called inapplicable stays blank, even where its skip rule holds.
3. Every filled value was observed in the same column, and I can see which row it came from. It never comes from a cell that I kept back.
4. A column with gaps is reported and left unfilled if it has too few donors, or if its skip rule names a column that's left unfilled. All of its gaps stay missing. Every other gap is filled where its rule holds.
5. Gaps never make me look more certain: the pooled variance is at least the average variance of my analyses, and I'm told how much of it the gaps caused.
6. Filled values follow the other columns, so a 95% interval holds the truth about 95% of the time, if what I observed explains which values are missing, and the gaps are like the rows that may lend. That goes for a deciding column and the columns that it decides too, if a missing cell says nothing about whether its rule holds. Rule 3 wins where they clash, as they do in small tables. README.md's limits are the other exceptions.
7. The same table, options and random numbers give the same completed tables. They needn't match an earlier version's.
8. No completed table has a value in a cell whose skip rule fails in that table, and a missing cell becomes inapplicable only where its rule fails.

## Other rules
- A column's donors are its observed cells that aren't kept back. It needs 10, unless the caller says otherwise, and its report counts just those. A column with no gaps is never reported, however few values it has.
- Random numbers come from a `random.Rng`, which the caller can seed from any source.
- A cell holds a finite number or a text label.
- A table is refused if two columns share a name or differ in size, a column mixes numbers and labels, or a number is infinite or NaN. A cell that has a value can't be marked inapplicable.
- Labels are compared exactly, and an empty text is a label and not a blank.
- A column that's left unfilled predicts nothing. As predictors, the labels that were observed only once count as one label.
- A column that's not a predictor is filled from the others' final values. If it decides other gaps, it's filled as late as it can be before them.
- A regression leaves out predictors that are constant or that repeat others. It has at most one coefficient for every two donors, and keeps the most correlated predictors.
- Two incomplete columns are related if their correlation is beyond 0.8 either way, or if one is known less than half as often in the other's gaps as in its donors' rows. A family is the columns that are linked by such pairs.
- Rows where a predictor applies and rows where it doesn't get separate regressions and donors, if one regression suits them badly enough and each kind has 10 donors. The worst misfit is divided first. A number's gap that's predicted at the edge of its kind's donors borrows from whichever row has the nearest value to what it's predicted, plus a near donor's error.
- A gap that's predicted without some columns also learns from its column's other gaps, where those columns were known. It may borrow what they borrowed, from the same donor. That begins in the second round. If they outnumber the donors, each round takes a sample of both, twice as large as the donors.
- Two incomplete predictors are strangers if they overlap, but the shares of each one's donors in which the other is a gap multiply to more than a half. The table then gets half as many rounds again, at the start, in which they learn from just their overlap. Until the last four rounds, their numbers are drawn from the regression, and borrow the nearest observed value.
- A column's labels are split where they differ the most for a gap's first five splits, and in the middle after that.
- A gap's nearest donors have equal chances, but each table favors some of them at random, and gaps that are close together share those favorites.
- Donors with equal predictions have equal chances, however many there are. They're resampled for each match, so intervals err on the wide side when predictors take few values.
- Pooling is refused with fewer than two estimates, a value or variance that isn't finite, a negative variance, degrees of freedom that aren't positive, or numbers so large that their variances overflow when added up.
- If the estimates' degrees of freedom differ, the fewest count. They're then reduced by Barnard and Rubin's formula, unless every table gave the same value.
- If every estimate has no variance and finite degrees of freedom, and their values differ, the interval is infinite.
- An interval's level has to be between 0 and 1, and a p-value's hypothesis has to be finite. Anything else is the caller's bug, and panics.

Skip rules:
- A skip rule is one or more conditions, which all have to hold. Each names another column, and gives labels or a range that includes its ends. It fails where the deciding cell is inapplicable. Rules bind even if a column isn't a predictor.
- A missing cell whose rule fails on the given cells, directly or down a chain, is inapplicable from the start, and isn't a gap. Each table decides the others by its own final values.
- An observed value shows that its rule holds, so the deciding gaps in its row borrow only values that fit, all the way up the chain. Their regressions learn from just the donors that fit.
- A cell that I marked inapplicable helps to predict the deciding column. A missing one doesn't. Beside a marked cell, a deciding number's gap first chooses between the bands that the ranges' ends make, as if they were labels, and then a donor within its band.
- A deciding gap's rows may also be divided by whether a rule's other conditions hold, since a blank says nothing where they fail. That goes even for a condition on a column that isn't a predictor.
- If a column that had enough donors is left unfilled, its report names the first unfilled column in the table that its rule names.
- A table is refused if a condition names no column, has no labels, has an end that isn't finite or ends in the wrong order, or is of the wrong kind for its column. It's also refused if rules form a circle, or if no donors could make the rules of a row's observed values all hold.
- A deciding column with no observed values holds neither kind, so a condition may give it labels or a range. A range with neither end holds wherever its column has a number.

Kept-back values:
- A kept-back value stays where it is, and reads as any observed value does. It goes by the cell, so an equal value in another row still lends, and so do the row's other columns.
- Its column's regressions learn from just the donors. It still predicts its row's other columns, unless its own is left unfilled or isn't a predictor.
- It's an outlier if it's beyond its column's donors, and beyond their middle half by 1.5 times its width. With fewer than 10 donors, that's the middle half of all of the column's numbers.
- Other columns' regressions leave out an outlier's row, which then lends to the gaps that are predicted near its own value. If there are 10 or more such rows, they're learned from as if the outliers were blank. A gap in such a row is still predicted from it, and borrows from the column's other outliers' rows if there are at least `neighbors` of them.
- If 10 or more rows with a kept-back value plainly differ from the rest, the two kinds get separate regressions and donors.
- Skip rules read it as any observed value: it decides its row's other cells, and shows that its own rule holds.
- The correlation that makes two columns related leaves out the rows where either is kept back.
- Choosing a blank cell does nothing, and choices add up.
- Keeping a value back is my word that no gap is like it, and nothing warns me if one is.
- A table is refused if only kept-back values would fit a deciding gap.

Limits that the owner has accepted, besides the first five in README.md:
- With 40 rows and most gaps at one end, a slope comes out too flat, and its interval holds the truth only 90% of the time. That falls to about 80% with 30 unrelated columns, or with a restated column and over half of the values missing. Such columns are still filled.
- Intervals may be a little too wide. With only an unrelated predictor and 2,000 rows, they hold the truth 97% to 98% of the time, and the gaps are blamed for 49% of a mean's variance when 40% of the values are missing.
- A family of related columns gets three regressions a round for each column, so a large one's rarer patterns of gaps can only confirm each other.
- Estimates that differ by less than about 1e-160 get a variance of 0, and so look exact. They aren't refused.
