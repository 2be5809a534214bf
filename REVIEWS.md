# Reviews

What these reviews found has since been fixed, or is among the limits in README.md.

## 2027-01-08, at e12b68f

Two bugs. Both break rule 6 in NOTES.md (95% intervals), and nothing is reported in either. The options are the defaults unless I say otherwise, rows count from 0, and each average comes from 100 or 200 simulated studies.

### Bugs

**1. Two columns that are seldom observed together lose much of their relation, and the interval misses the truth.**
- Input: 4,000 rows. x is standard normal, and y is x plus standard normal noise. Rows 0 to 199 have both. Of the rest, the odd rows have only x and the even rows only y, as when two instruments are compared on a small overlap. Pool the slope of y on x.
- Right: about 1, inside 95% of the intervals. The relation is linear, the gaps don't depend on any value, and each column has 2,100 donors. The 200 complete rows alone give 1.01 and 95%.
- Seen: the slope averages **0.78, and 12%** of the intervals hold the truth. With 100 complete rows of 2,000, it's 0.75 and 48%. With 300 of 10,000, it's 0.63 and 0%.
- With `rounds: 100` the first study gives 0.99 and 93%. But README.md advises more rounds only for columns that are "very close", and these have a correlation of 0.71.

**2. Under a skip rule with two conditions, marked cells give a deciding gap the wrong answer.**
- Input: 2,000 people, with ages drawn evenly from 0 to 79, and f or m with equal chances. Weight is normal, with a mean of 70 for f and 76 for m, and a standard deviation of 12. Pregnant applies when sex is f and age is from 15 to 49. It's observed wherever it applies (10% yes), and marked inapplicable everywhere else, as README.md advises. Sex is missing at random in 30% of the rows, and nothing else is missing. Pool the share of women among those aged 15 to 49.
- Right: 50%, inside 95% of the intervals. At those ages the row gives the answer away, since every donor with a marked cell is m. Rule 6 covers deciding columns.
- Seen: the share averages **54.5%, and 29%** of the intervals hold the truth. Men become women whose question applies and is blank. From 50 up, the share is 47.5% (81%). With unrelated noise in place of weight, it's 52.3% (82%), where leaving pregnant out of the table gives 49.7% (98%). With ages from 18 to 79, it's about right.
- One table that shows it: 2,400 rows, where age is `row % 80`, a score is `row * 37 % 101`, and sex is f if `row / 80` is even. Sex is missing where `row % 3 == 0`. Pregnant has the same rule, and is no or marked. With seeds 1 to 3, the 175 men aged 15 to 49 whose sex is missing get f 11% to 13% of the time.

### For the owner to decide

These follow from what README.md or NOTES.md says, but each could hurt a user, and none is reported.
1. **A huge kept-back value spoils the other columns' gaps** (open question 3). In the ticket's study, with 30% of both age and pay missing, the slope of pay on age among the other 299 people is 0.41 instead of 0.5, and 20% of its intervals hold the truth. Keeping back that row's age too gives 0.50 and 95%. README.md doesn't mention that way out.
2. **Marking the skipped cells, as README.md advises, can turn a bias round without removing it.** Of 1,000 people, 60% have a job, and job and pay are each lost separately 30% of the time. With nothing marked, 65% get a job (21% of the intervals hold). With every skipped pay marked, 57.8% do (69%). A missing pay then shows a job, and the method assumes that it shows nothing.
3. **`min_donors` counts a column's donors, and not those that fit a gap.** A pension applies from 65, and 59 of the 60 people who have one lack an age, in 300 rows. They all get the one known age in every table. The gaps are blamed for none of the doubt about their mean age, and 2% of its intervals hold the truth. With three donors that fit, 94% do.
4. **Labels past `predictor_labels` are lumped together.** With 200 towns in 40 counties and 5,000 rows, 67% of the filled counties contradict the row's town. None do with `predictor_labels: 200`.

### Also tried, from a separate caller
- 30,000 random tables with skip rules, kept-back rows, ties, numbers from 5e-324 to 1.7e308, 0 to 120 rows and extreme options. None panicked, and the 26,845 that were accepted kept the rules about cells, donors' values and skips.
- Changing one kept-back pay from 50 to 5,000,000, with that row's age kept back too. The slope among the others stayed at 0.50. At 5,000,000,000 it fell to 0.35, but only if some pays were inapplicable (30%). That's 1e8 times the other pays, so I don't count it.
- Up to 50 towns nested in counties, rare labels, and a restated column with inapplicable cells, in either order. They came out right, or nearly.
- 300 random poolings, which match Rubin's rules and a separate integration of Student's t to 1e-8.
- Speed: 100,000 rows of 10 columns took 7 s. With 20,000 rows, a decider of 5,000 labels took 2 s, and one of 200 labels with 20 rules took 13 s.
- Both examples in README.md run.

## 2027-01-08, a second review, at 72fdde7

Three more bugs, in the same code. Each breaks rule 6 with no warning. The options are the defaults unless I say otherwise, rows count from 0, and each average comes from 200 simulated studies.

### Bugs

**1. A predictor that applies to only some rows bends the slopes of the column that's filled.**
- Input: 2,000 rows. x is standard normal, y is x plus standard normal noise, and pay is y plus standard normal noise. Pay is observed in rows 0 to 999, and marked inapplicable in the rest. y is missing at random in 30% of the rows, and nothing else is missing. Pool the slope of pay on y, over the rows that have a pay.
- Right: 1, inside 95% of the intervals. The relations are linear, the gaps depend on nothing, and y has 1,400 donors. Dropping the gaps gives 1.00 and 97%. Filling a table of just rows 0 to 999 gives 1.00 and 94%.
- Seen: the slope averages **0.93, and 25%** of the intervals hold the truth. With 10,000 rows none do. If pay's noise has a standard deviation of 0.3, it's 0.90 and 0%. With 30% of the pays inapplicable, it's 0.96 and 54%.
- The rows with no pay suffer too: their slope of y on x is 0.95 (69%). A skip rule on a complete job column, in place of the marks, gives the same slopes, and so does `rounds: 100`.

**2. Rows that answered nothing bias the result, where other rows' gaps depend on what they did answer.**
- Input: 2,000 people, of whom 60% have a job. Pay applies when job is yes. A random 30% answered nothing, so both cells are missing. Among the others, pay is observed where it applies and marked inapplicable elsewhere, and 40% of those who gave a pay left job missing. Pool the share with a job.
- Right: 60%, inside 95% of the intervals. An observed pay explains a lone missing job, and a missing pay says nothing about its rule, so rule 6 applies. Filling the table without its empty rows gives 59.9% (95%).
- Seen: the share averages **56.2%, and 20%** of the intervals hold the truth. It's the same with nothing marked, or with `rounds: 100`.
- One table that shows it: of 1,200 rows, 0 to 399 have a pay of `30 + row % 20`, and the other pays are missing. Job is yes in rows 0 to 199, no in rows 400 to 799, and missing elsewhere. So half of those who answered have a job. With seeds 1 to 3, the empty rows get one 33% to 34% of the time, and every interval for the whole share ends below 49%.
- It happens with no skip rule too, in a study that people drop out of. In 10,000 rows, a first score is standard normal, and a second is the first plus standard normal noise. The second is marked inapplicable in a random 60% of the rows. A random 30% never came, and have neither. Of the others, 60% lack the second where the first is above 0, and 10% elsewhere. The second's mean should be 0, but it's **-0.09, and 17%** of the intervals hold. It's 0.00 (96%) without those who never came, or without the inapplicable rows.

**3. What the difference of two columns says is lost, if they range far more widely than it does.**
- Input: 1,000 phone calls, each with a start and an end in whole seconds. The starts are drawn evenly from one year (1.7e9 plus up to 3.15e7), and the lengths from 30 to 300. Cost is the length plus normal noise with a standard deviation of 20, and is missing at random in 30% of the rows. The table has start, end and cost. Pool the slope of cost on `end - start`.
- Right: 1. Cost is linear in two complete columns, which are the ones that the analysis uses, and neither repeats the other. With starts from one month, it's 1.00 (97%).
- Seen: **0.70, and none** of the intervals hold the truth. Adding the length as a column gives 1.00 (95%), but README.md asks for that only with products and squares.

### For the owner to decide

README.md assumes that gaps have similar donors, but nothing reports these cases, and they go past the limits that NOTES.md accepts.
1. **A group with no donors is filled with almost no doubt.** Five sites have 200 rows each, and scores of about 10, 20, 30, 40 and 50, with a standard deviation of 3. The fifth never asked for the score. In seven studies, the interval for its mean was about 19 to 21 in five, and 29 to 31 in two. The gaps, which are a fifth of the column, were blamed for 2% to 5% of the overall mean's variance.
2. **The default of 10 donors is too few for a large table.** In 1,000 rows where y is x plus noise, 10 observed values of y give a slope of 0.45 instead of 1 (40% of the intervals hold). 20 give 0.70 (72%), and 50 give 0.87 (91%). Ten unrelated columns make those 20%, 41% and 79%.
3. **An unrelated column with many labels flattens a slope.** With 50 schools and 30% of y missing, it's 0.89 (85%) in 100 rows, 0.95 (89%) in 200, and 0.98 (89%) in 500.

### Also tried, from a separate caller
- A deciding or decided column that isn't a predictor, a third of a decider's values kept back, the columns in reverse order, and a predictor in other units. The intervals held 95% to 98% of the time.
- 3 to 12 labels that lie in a ring around two predictors, two columns that are each lost by the other's value, `tables: 2`, and one neighbor with one round. They held 90% to 98% of the time, in 100 to 500 studies each.
- Speed, with 2,000 rows: a decider of 40 partly marked columns took 4 s, a chain of 40 rules 2 s, and six columns of 50 labels 19 s. With 50,000 rows, five rules that list 2,000 labels took 6 s, and so did a column whose labels all differ.
