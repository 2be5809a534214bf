# Notes

## Open questions
- **How few donors are too few?** The spec doesn't say. A column needs 10 observed values, and the caller can change that. A column with no gaps is never reported, however few values it has.
- **In what form does the user supply random numbers?** As a `random.Rng`, which they can seed from any source.
- **What can a cell hold?** A finite number or a text label, and each column holds one kind.
- **Is rule 6 meant for small tables too?** With 40 rows and most gaps at one end, a slope's interval holds the truth only 90% of the time. Rule 3 forbids values beyond the observed ones, so the slope comes out too flat. Rule 3 wins, and README.md gives the figures. At that size it falls to about 80% with 30 unrelated columns, or with a restated column and over half of the values missing. The alternative is to leave such columns unfilled.
- **May intervals be a little too wide?** With only an unrelated predictor and 2,000 rows, they hold the truth 97% to 98% of the time, and the gaps are blamed for 49% of a mean's variance when 40% of the values are missing. That errs on the safe side, so it stays.
- **How much time is a large family of related columns worth?** It gets three regressions a round for each column, so its rarer patterns of gaps can still only confirm each other. The alternative is a regression for every pattern, of which there can be thousands.
- **Should numbers too small to square be refused?** Estimates that differ by less than about 1e-160 get a variance of 0, and so look exact. Refusing them would also refuse a whole `pool_each` for one vanishing probability.

## Rules that must always hold
1. A cell that I observed never changes.
2. A cell that I called inapplicable stays blank.
3. Every filled value was observed in the same column, and I can see which row it came from.
4. A column with too few donors is reported and left unfilled. Every other gap is filled.
5. Gaps never make me look more certain: the pooled variance is at least the average variance of my analyses, and I'm told how much of it the gaps caused.
6. Filled values follow the other columns, so a 95% interval holds the truth about 95% of the time, if what I observed explains which values are missing.
7. The same table, options and random numbers give the same completed tables.

## Other rules
- A table is refused if two columns share a name or differ in size, a column mixes numbers and labels, or a number is infinite or NaN. A cell that has a value can't be marked inapplicable.
- Labels are compared exactly, and an empty text is a label and not a blank.
- A column that's left unfilled predicts nothing. As predictors, the labels that were observed only once count as one label.
- A column that's not a predictor is filled from the others' final values.
- A regression leaves out predictors that are constant or that repeat others. It has at most one coefficient for every two donors, and keeps the most correlated predictors.
- Two incomplete columns are related if their correlation is beyond 0.8 either way, or if one is known less than half as often in the other's gaps as in its donors' rows. A family is the columns that are linked by such pairs.
- A column's labels are split where they differ the most for a gap's first five splits, and in the middle after that.
- A gap's nearest donors have equal chances, but each table favors some of them at random, and gaps that are close together share those favorites.
- Donors with equal predictions have equal chances, however many there are. They're resampled for each match, so intervals err on the wide side when predictors take few values.
- Pooling is refused with fewer than two estimates, a value or variance that isn't finite, a negative variance, degrees of freedom that aren't positive, or numbers so large that their variances overflow when added up.
- If the estimates' degrees of freedom differ, the fewest count. They're then reduced by Barnard and Rubin's formula, unless every table gave the same value.
- If every estimate has no variance and finite degrees of freedom, and their values differ, the interval is infinite.
- An interval's level has to be between 0 and 1, and a p-value's hypothesis has to be finite. Anything else is the caller's bug, and panics.
