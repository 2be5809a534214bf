# impute

This package is for analyzing a table that has missing values. Dropping the incomplete rows wastes data and can bias the answer, while filling the gaps with averages makes the answer look more certain than it is. So the package fills the gaps several times over, each time with real values borrowed from similar rows. You run your analysis on each completed table, and it pools the results into one answer whose interval allows for the gaps.

## A first example

Add the package to a Stet program with `stet add PATH_TO_THIS_FOLDER stats/impute`. This program builds a table, fills its gaps and estimates the mean pay.

```stet
import random
import stats/impute { Column, Table }

fn main() {
  survey = Table.new([
    Column.numbers("age", [23, 27, 31, none, 38, 41, 44, 47, 52, 55, 58, 61, 63, 70]),
    Column.numbers("pay", [25, 29, none, 33, 36, 35, none, 42, 47, 44, none, 52, 50, none])
      .inapplicable_where(row => row == 13),  // This person has retired.
  ])

  var rng = random.new(1)
  imputation = impute.fill(survey, edit rng)
  for shortage in imputation.unfilled { Console.print("{shortage}") }

  pay = imputation.pool(completed => impute.mean(completed.column("pay").numbers()))
  (low, high) = pay.interval(0.95)
  Console.print("Mean pay is {pay.value.to_fixed(1)} ({low.to_fixed(1)} to {high.to_fixed(1)})")
  Console.print("The gaps caused {(100.0 * pay.share_from_gaps).round()}% of its variance")
}
```

It prints this:

```text
Mean pay is 39.4 (33.8 to 45.1)
The gaps caused 8% of its variance
```

The numbers in parentheses are a 95% interval. Both columns have enough values to be filled, so the loop over `unfilled` prints nothing. demo/main.stet is a longer example, which compares filling the gaps with dropping them.

Before you rely on an answer, read [what the method assumes](#what-the-method-assumes) and [its limits](#limits).

## Building a table

A table is a list of columns that have different names and the same size, and its rows count from 0. Each column holds either finite numbers or text labels. Make one with `Column.numbers` or `Column.labels`. You can also write `Column { name, cells }`, where each cell is a `:number(x)`, a `:label(text)`, `:missing` or `:inapplicable`.

There are two kinds of blank cell. A *missing* cell has a value that nobody knows, so it's a gap to be filled. An *inapplicable* cell has no value to know, like the pay of someone who has retired, so it stays blank. Each `none` that you give is missing, until `inapplicable_where` marks it otherwise.

Every column helps to predict the others. If one says nothing about them, such as a serial number, turn that off with `Column { ..serial, is_predictor: false }`.

## Filling it

Call `impute.fill(table, edit rng)`, where `rng` is a `random.Rng` that you can seed from any source. Each gap borrows a value that was observed in the same column, and the row that lends it is called its *donor*.

The result has the completed tables in `tables`. Its `unfilled` lists the columns that were left with their gaps, because they had too few donors or because their skip rule names an unfilled column. To change a default, pass a third argument such as `Options { tables: 50 }`.

| Option | Default | What it does |
|-|-|-|
| `tables` | 20 | This many completed tables are made. Pooling needs two or more. |
| `rounds` | 10 | Each table's columns are predicted in turn this many times. Half as many rounds again are added if two columns are seldom observed together. |
| `neighbors` | 5 | A gap chooses among at least this many of the nearest donors. It adds any that are within the doubt about its prediction. |
| `min_donors` | 10 | A column with gaps is left unfilled if it has fewer observed values than this, not counting those that are kept back. |
| `predictor_labels` | 50 | This many of a column's commonest labels are told apart when it predicts others. |

Read a completed table through its `columns`, or find one of them with `column(name)`.

| On a column | What you get |
|-|-|
| `numbers()`, `labels()` | These return each row's value, or `none` where it's inapplicable. They fail on a column that was left unfilled. |
| `cells()`, `cell(row)` | These return the cells, including any that are still missing. |
| `donors[row]` | This is the row that a value was borrowed from, or `none` if the cell wasn't filled. |
| `is_skipped[row]` | This says whether the cell was missing, and its skip rule made it inapplicable. |
| `original` | This is the column as you passed it in. |

## Pooling an analysis

An analysis is a function that takes one completed table and returns an `Estimate { value, variance, degrees_of_freedom }`, where the variance is the squared standard error. `impute.mean` makes such an estimate for a mean, and you can write any other yourself.

`imputation.pool(analysis)` runs it on every table and pools the estimates. Use `pool_each` if your analysis returns a list of estimates, or `impute.pool(estimates)` if you've already made them.

The result has a `value`, and the methods `standard_error()`, `interval(level)` and `p_value(expected)`. Its `share_from_gaps` is the share of its `variance` that the missing values caused, and `within_variance` is the rest.

## Keeping a value back

Keep a value back if it belongs in your results but is nobody else's, as in `pay.kept_back_where(row => row == 2)`. Choices add up, and choosing a blank cell does nothing.

The value is never lent, and its own column's regressions leave it out. If it's far from the column's other values, so do the regressions for other rows' gaps. Otherwise it's like any observed value: it stays in place, helps to predict the rest of its row, and is read by skip rules. An equal value in another row still lends, and so do the row's other columns.

## Skip rules

Say that you ask about pay only if someone has a job. Where both answers are lost, you can't tell whether pay is missing or inapplicable. So give it as missing, add the questionnaire's rule, and let each completed table decide.

```stet
import random
import stats/impute { Column, Options, Table }

fn main() {
  survey = Table.new([
    Column.numbers("age", [34, 51, 45, 12, 29, 58, 40, 63]),
    Column.labels("job", ["yes", "yes", "no", none, "yes", none, none, "no"])
      .applies_when("age", :range(16, 69)),
    Column.numbers("pay", [30, 40, none, none, none, none, 50, none])
      .applies_when("job", :labels(["yes"])),
  ])

  // Row 3 is a child, who has neither answer. Row 6 has a pay, so it always gets a job.
  // Row 5 gets a job and a pay in some of the tables, and no job and no pay in the others.
  var rng = random.new(1)
  imputation = impute.fill(survey, edit rng, Options { min_donors: 2 })
  paid = imputation.tables.count(completed => completed.column("pay").cell(5).has_value())
  Console.print("Row 5 has a pay in {paid} of {imputation.tables.size} tables")
}
```

It prints this:

```text
Row 5 has a pay in 11 of 20 tables
```

Each `applies_when` adds a condition to the column's `skip_rule`, and they all have to hold. A range includes its ends, and `none` leaves one open, as in `:range(16, none)`. A condition fails where the deciding cell is inapplicable. A deciding column may stand anywhere, and rules bind even if a column isn't a predictor.

What happens to a cell depends on how you gave it:
- A missing cell whose rule already fails, directly or down a chain, is inapplicable in every table. It isn't counted as a gap.
- For any other missing cell, each table goes by its own final values. The cell is filled where the rule holds, and is inapplicable, with no donor, where it fails.
- A value shows that its rule holds, so the deciding gaps in its row borrow only values that fit, all the way up the chain.
- An inapplicable cell stays blank even where the rule holds. It helps to predict a deciding column, by whether the rule's other conditions hold.

A column with gaps is left unfilled if its rule names one that is, and all of its gaps stay missing. If it had enough donors itself, its report's `unfilled_decider` is the first such column in the table.

`Table.new` refuses a table, with the reason and the column, if:
- a condition names no column of the table, or rules form a circle
- a list is empty, or a range has an end that isn't finite or a low end above its high end
- a condition gives labels for a column of numbers, or a range for a column of labels
- no choice of donors could make the rules of a row's observed values all hold. This names the row too. A kept-back value isn't a donor, even if it's the only one that fits.

## What's proved

The proofs say which cells are filled, where their values may come from, and that pooling keeps your analyses' own doubt. They don't say that a donor is a good match, or that an interval holds the truth. That's only tested, and the limits below are cases where it fails. They cover calls that finish without a panic.

These are proved about building a table:
- `Column.numbers` and `Column.labels` keep each value in its row, make each `none` missing, and keep nothing back.
- `inapplicable_where` marks the chosen rows and changes nothing else. It fails exactly when one of them has a value.
- `kept_back_where` adds the chosen rows that have a value to those already kept back, and changes nothing else.
- `applies_when` adds its condition and changes nothing else.
- `Table.new` keeps your columns as they are. It accepts them only if their names differ, their sizes match, and each holds only labels or only finite numbers, apart from blanks. It accepts every such table that has no skip rules.
- `Table.new` refuses skip rules that form a circle, or name a column that isn't in the table. Its other decisions about rules are only tested.

These hold for every table that `fill` returns:
- Observed cells never change, and inapplicable cells stay blank.
- Every filled value is the one that was observed in the same column, in the row that's recorded as its donor. That cell is never one that you kept back.
- A column with gaps is left unfilled if it has fewer than `min_donors` observed cells that aren't kept back, or if its skip rule names an unfilled column. Its gaps stay missing, and it's reported once, in the columns' order, with the right counts and `unfilled_decider`. No other column is reported.
- A missing cell whose rule fails on the cells that you gave is inapplicable, and isn't counted as a gap.
- In a column that isn't reported, a gap is inapplicable and has no donor where its rule fails in that table, and is filled everywhere else.
- A missing cell becomes inapplicable only where its rule fails in that table.
- No cell has a value where its rule fails. That's proved for filled cells. For observed ones it's checked on every call, which would panic rather than return such a table.
- All of this holds whether you read a column by `cell`, `cells`, `numbers` or `labels`.

These hold for every result of `imputation.pool`, `imputation.pool_each` and `impute.pool`:
- Its `within_variance` is the average variance of the estimates from all of the tables, apart from rounding.
- Its `variance` is at least that average plus its `between_variance`, which is never negative. So gaps never shrink the variance. That they widen it, and by the right amount, is only tested.
- Its `share_from_gaps` is between 0 and 1. If `variance` is between 1e-50 and 1e50, it's within 1e-14 of `1 - within_variance / variance`.

`inapplicable_where`, `kept_back_where`, `imputation.pool` and `pool_each` take a function of yours. Their proofs (proved.stet) assume that its answer depends only on the row or table that it's given.

The compiler also checks that `fill` can't reach a clock, a file or another source of random numbers.

## What's only tested

Tests and simulations check the following, on the cases that they try.

- Donors have similar predictions, and `rounds`, `neighbors`, `predictor_labels` and `is_predictor` do what they say.
- Correlations survive when related columns are missing together, a label that another column gives away comes back right, and an unrelated column adds little doubt.
- The same random numbers give the same tables, and a second call with the same generator gives new ones.
- Pooling accepts valid estimates. Its value, variance between tables, total variance, degrees of freedom, intervals and p-values match the textbook formulas, and so does `impute.mean`.
- In simulated studies, 95% intervals hold the truth 92% to 98% of the time for a mean and a label's share (120 rows), and 93% to 97% for a slope (300 rows). The table under the assumptions below comes from a separate, larger run.
- With skip rules, they hold it 92% to 98% of the time for the share with a job and their mean pay, and for the mean and the shares of an age that decides by a range (300 rows).
- A deciding gap borrows a value that fits its row's observed answers. It goes by prediction among those donors, and learns from the cells that you marked inapplicable.
- `Table.new` refuses bad lists and ranges, conditions of the wrong kind and rows that no donors could fit, and accepts other skip rules. Random questionnaires are compared with a slow model that tries every choice of donors.
- A kept-back value is left out of its own column's regressions, and still predicts its row's other columns. Equal values and the row's other columns still lend. With a quarter of the rows kept back, intervals for a mean hold the truth 92% to 98% of the time (120 rows).
- In studies whose designs are drawn at random, intervals hold the truth 92% to 98% of the time, and the average error is under 0.3 standard errors. The scripts in test/ check that where columns apply to only some rows, some people answered nothing, columns are seldom observed together, a rule has several conditions, or huge values are kept back.
- A refusal names the right reason, and a completed column's `is_skipped` is true for just the missing cells that its rule skipped.
- This page's examples print what it shows.
- Calls finish without a panic.

Indexes in the arithmetic, an interval's level and a p-value's hypothesis are checked at run time.

## What the method assumes

An interval can be trusted only as far as these hold.

- What you observed explains which values are missing. If high earners keep quiet, and no other column shows who they are, the answer is biased. So include any column that helps to show whose values are missing.
- A missing cell says nothing about whether its skip rule holds. If job is lost by itself, and you give every blank pay as missing, then a missing pay does hint at no job, and too many people are given one. So mark a cell inapplicable wherever you know that its question was skipped.
- No gap is like the values that you kept back. If you keep back every high pay, no gap can get one, and nothing warns you. So keep back only the values that are nobody else's.
- Relations are roughly linear. Include every column that your analysis uses, and any product or square that it looks for.
- Gaps have similar donors, since a filled value never lies outside the observed range. Where donors are scarce, slopes come out too flat, and more `neighbors` make that worse.
- Columns that determine each other are filled as a family. That misses some that are neither correlated in pairs nor often missing together, and a large family's rarer patterns of gaps. Those gaps only predict each other, which weakens their relations to the rest of the row. So it's safest to work out a total after filling. If columns are just very close, use more `rounds`.
- Your estimate is roughly normal. Pool an odds ratio as its logarithm, for example.

This is how often 95% intervals held the truth, with the default options. Each figure comes from 4,000 simulated studies in which y is x plus noise, and both x and the noise are standard normal.

| What's missing | Estimate | 40 rows | 300 rows | 2,000 rows |
|-|-|-|-|-|
| y, 60% of the time where x > 0 and 10% elsewhere | Mean of y | 93% | 96% | 96% |
| The same | Slope of y on x | 90% | 94% | 96% |
| x, 60% of the time where y > 0 and 10% elsewhere | Slope of y on x | 96% | 94% | 94% |
| 30% of each, at random | Slope of y on x | 93% | 95% | 95% |
| 25% of each, and their total whenever either is | Slope of y on x | 93% | 94% | 94% |

## Limits

Nothing warns you of these. Each can give a biased answer, or an interval of the wrong width.

- **Two columns' difference is lost if they range far more widely than it does,** like the start and end times of a year's phone calls. Add the difference as a column.
- **Marking the skipped cells can leave a bias,** since a missing answer then hints that its rule holds. If you know that every skipped cell is marked, and the rule leaves just one deciding answer, fill that answer in yourself beside each missing cell.
- **`min_donors` counts a whole column's donors.** So a group that has none, or a gap that only one donor fits, is filled with too little doubt. Count the donors in each group that you report on, and leave out a group that has too few.
- **Ten donors are too few for a large table.** In 1,000 rows, they gave a slope of 0.45 for 1, and 50 gave 0.87. Raise `min_donors`.
- **A predictor's rarer labels are lumped together** past `predictor_labels`, so raise it if they matter. But **many unrelated labels flatten a small table's slopes,** so turn off `is_predictor` for such a column.
- **Very many patterns of blanks can't all have a regression.** Each needs 10 donors, and more in a table with many columns. With 2,000 rows, that allows for about five columns that each apply to a different half of the rows and follow the column that's filled. With six, a slope on one of them came out 2% too flat and 81% of its intervals held the truth, and with eight 76% did. With 20,000 rows, eight gave about 86%. Columns that apply to the same rows count as one. Turn off `is_predictor` for those that your analysis doesn't use.
- **Columns that are seldom observed together need a relation that's linear both ways.** With a very skewed one, 70% to 85% of a slope's intervals held the truth, so take its logarithm first. With three such columns, about 90% did for the weakest relation. Many close columns that each lack over 80% of their values still get flat slopes, so give them more `rounds`: 60 were enough for ten of them. Two that are never observed together are filled as if only the other columns linked them.
- **With `rounds: 1`,** people who answered nothing are filled from the donors alone, who may be a biased sample. Use two rounds or more.
- **A small table's slopes come out too flat if most of its gaps are at one end.** With 40 rows, 90% of a slope's intervals held the truth. That fell to about 80% with 30 unrelated columns, or with a restated column and over half of the values missing. Such columns are still filled, so leave the unrelated and restated ones out of a small table.
- **A large family's rarer patterns of gaps can only confirm each other,** since a family of related columns gets three regressions a round for each column. Work out totals and restated columns after filling.
- **Intervals may be a little too wide.** With only an unrelated predictor and 2,000 rows, they held the truth 97% to 98% of the time, and the gaps were blamed for 49% of a mean's variance when 40% of the values were missing. That errs on the safe side.
- **Estimates that differ by less than about 1e-160 get a variance of 0,** and so look exact. They aren't refused, so measure them in smaller units.

## How it works

Statisticians call this method multiple imputation by chained equations, with predictive mean matching and Rubin's rules.

Each table starts with donors picked at random. Then each incomplete column is regressed on all of the others, and each gap borrows from one of the rows whose predictions are nearest to its own. The gaps' coefficients and the donors' weights are drawn at random, so the tables differ by as much as the data leave in doubt. A column of labels is predicted by splitting its labels in two, again and again. An inapplicable cell neither lends nor borrows, but being inapplicable helps to predict the other columns.

Incomplete columns that are highly correlated, or that tend to be missing together, form a family. Where a row lacks several of them, the first is predicted without the others, which then follow it. So a total and its parts, or one height in two units, can't just confirm each other's guesses.

In the same way, a deciding gap is filled before the gaps that it decides, and without their guesses. A gap that's predicted without some columns learns from the donors, and also from the gaps that those columns helped to fill. So someone who answered nothing is filled like everyone who answered anything.

Where a column applies to only some rows, one regression may not suit both kinds of row. They then get a regression and donors each. So do the rows where a rule's other conditions hold and those where they fail, and rows with kept-back values that plainly differ from the rest.

Two columns that are seldom observed together start from just the rows that have both, since the other rows only echo the last guess.

## Time and memory

With the defaults, 100,000 rows of 10 incomplete columns take about 6 seconds on four cores, and 420 MB. A family's columns take up to three times as long. A deciding column takes a regression for each different set of donors that fit its gaps, and more beside inapplicable cells, so 30 columns with a different range each took two to eight times as long as with no rules. Tables with inapplicable cells, kept-back values or very many gaps can take about twice as long as plainer ones of their size. Time grows with the rows, and with up to the cube of the columns, where each label that's told apart counts as a column.

## Working on the package

AGENTS.md says where the code and the tests are, and follows one gap through the code to its donor. NOTES.md has the rules that must always hold, and the finer ones that this page leaves out.
