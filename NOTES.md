# Notes

## Open questions
- **How few donors are too few?** The spec doesn't say. A column needs 10 observed values, and the caller can change that. A column with no gaps is never reported, however few values it has.
- **In what form does the user supply random numbers?** As a `random.Rng`, which they can seed from any source.
- **What can a cell hold?** A finite number or a text label, and each column holds one kind.
- **Is rule 6 meant for small tables too?** With 40 rows and most gaps at one end, a slope's interval holds the truth only 90% of the time. Rule 3 forbids values beyond the observed ones, so the slope comes out too flat. Rule 3 wins, and README.md gives the figures.

## Rules that must always hold
1. A cell that I observed never changes.
2. A cell that I called inapplicable stays blank.
3. Every filled value was observed in the same column, and I can see which row it came from.
4. A column with too few donors is reported and left unfilled. Every other gap is filled.
5. Gaps never make me look more certain: the pooled variance is at least the average variance of my analyses, and I'm told how much of it the gaps caused.
6. Filled values follow the other columns, so a 95% interval holds the truth about 95% of the time, if what I observed explains which values are missing.
7. The same table, options and random numbers give the same completed tables.

## Other rules
- A table is refused if two columns share a name or differ in size, a column mixes numbers and labels, or a number is infinite or NaN. A cell that has a value can't be marked inapplicable.
- Labels are compared exactly, and an empty text is a label and not a blank.
- A column that's left unfilled predicts nothing. Nor does a label that was observed only once.
- A regression leaves out predictors that are constant or that repeat others. It has at most one coefficient for every two donors, and keeps the most correlated predictors.
- A gap's nearest donors have equal chances, but each table favors some of them at random, and gaps that are close together share those favorites.
- Donors with equal predictions have equal chances, however many there are. They're resampled for each match, so intervals err on the wide side when predictors take few values.
- Pooling is refused with fewer than two estimates, a value or variance that isn't finite, a negative variance, degrees of freedom that aren't positive, or numbers so large that their variances overflow when added up.
- If the estimates' degrees of freedom differ, the fewest count. They're then reduced by Barnard and Rubin's formula, unless every table gave the same value.
- If every estimate has no variance and finite degrees of freedom, and their values differ, the interval is infinite.
- An interval's level has to be between 0 and 1, and a p-value's hypothesis has to be finite. Anything else is the caller's bug, and panics.
