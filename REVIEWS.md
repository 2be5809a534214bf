# Reviews

## 2027-01-08, at e12b68f

Two bugs. Both break rule 6 in NOTES.md (95% intervals), and nothing is reported in either. The options are the defaults unless I say otherwise, rows count from 0, and each average comes from 100 or 200 simulated studies.

### Bugs

**1. Two columns that are seldom observed together lose much of their relation, and the interval misses the truth.**
- Input: 4,000 rows. x is standard normal, and y is x plus standard normal noise. Rows 0 to 199 have both. Of the rest, the odd rows have only x and the even rows only y, as when two instruments are compared on a small overlap. Pool the slope of y on x.
- Right: about 1, inside 95% of the intervals. The relation is linear, the gaps don't depend on any value, and each column has 2,100 donors. The 200 complete rows alone give 1.01 and 95%.
- Seen: the slope averages **0.78, and 12%** of the intervals hold the truth. With 100 complete rows of 2,000, it's 0.75 and 48%. With 300 of 10,000, it's 0.63 and 0%.
- With `rounds: 100` the first study gives 0.99 and 93%. But README.md advises more rounds only for columns that are "very close", and these have a correlation of 0.71.

**2. Under a skip rule with two conditions, marked cells give a deciding gap the wrong answer.**
- Input: 2,000 people, with ages drawn evenly from 0 to 79, and f or m with equal chances. Weight is normal, with a mean of 70 for f and 76 for m, and a standard deviation of 12. Pregnant applies when sex is f and age is from 15 to 49. It's observed wherever it applies (10% yes), and marked inapplicable everywhere else, as README.md advises. Sex is missing at random in 30% of the rows, and nothing else is missing. Pool the share of women among those aged 15 to 49.
- Right: 50%, inside 95% of the intervals. At those ages the row gives the answer away, since every donor with a marked cell is m. Rule 6 covers deciding columns.
- Seen: the share averages **54.5%, and 29%** of the intervals hold the truth. Men become women whose question applies and is blank. From 50 up, the share is 47.5% (81%). With unrelated noise in place of weight, it's 52.3% (82%), where leaving pregnant out of the table gives 49.7% (98%). With ages from 18 to 79, it's about right.
- One table that shows it: 2,400 rows, where age is `row % 80`, a score is `row * 37 % 101`, and sex is f if `row / 80` is even. Sex is missing where `row % 3 == 0`. Pregnant has the same rule, and is no or marked. With seeds 1 to 3, the 175 men aged 15 to 49 whose sex is missing get f 11% to 13% of the time.

### For the owner to decide

These follow from what README.md or NOTES.md says, but each could hurt a user, and none is reported.
1. **A huge kept-back value spoils the other columns' gaps** (open question 3). In the ticket's study, with 30% of both age and pay missing, the slope of pay on age among the other 299 people is 0.41 instead of 0.5, and 20% of its intervals hold the truth. Keeping back that row's age too gives 0.50 and 95%. README.md doesn't mention that way out.
2. **Marking the skipped cells, as README.md advises, can turn a bias round without removing it.** Of 1,000 people, 60% have a job, and job and pay are each lost separately 30% of the time. With nothing marked, 65% get a job (21% of the intervals hold). With every skipped pay marked, 57.8% do (69%). A missing pay then shows a job, and the method assumes that it shows nothing.
3. **`min_donors` counts a column's donors, and not those that fit a gap.** A pension applies from 65, and 59 of the 60 people who have one lack an age, in 300 rows. They all get the one known age in every table. The gaps are blamed for none of the doubt about their mean age, and 2% of its intervals hold the truth. With three donors that fit, 94% do.
4. **Labels past `predictor_labels` are lumped together.** With 200 towns in 40 counties and 5,000 rows, 67% of the filled counties contradict the row's town. None do with `predictor_labels: 200`.

### Also tried, from a separate caller
- 30,000 random tables with skip rules, kept-back rows, ties, numbers from 5e-324 to 1.7e308, 0 to 120 rows and extreme options. None panicked, and the 26,845 that were accepted kept the rules about cells, donors' values and skips.
- Changing one kept-back pay from 50 to 5,000,000, with that row's age kept back too. The slope among the others stayed at 0.50. At 5,000,000,000 it fell to 0.35, but only if some pays were inapplicable (30%). That's 1e8 times the other pays, so I don't count it.
- Up to 50 towns nested in counties, rare labels, and a restated column with inapplicable cells, in either order. They came out right, or nearly.
- 300 random poolings, which match Rubin's rules and a separate integration of Student's t to 1e-8.
- Speed: 100,000 rows of 10 columns took 7 s. With 20,000 rows, a decider of 5,000 labels took 2 s, and one of 200 labels with 20 rules took 13 s.
- Both examples in README.md run.
