// From a table with gaps to a pooled answer.

import impute { Cell, Column, Completed, Estimate, Options, PoolError, Pooled, TableError }
import random { Rng }
import ../test/support/analyses { coverage_of }
import ../test/support/samples { fill, hiding, whole }

fn pooled_mean(columns: List<Column>, options: Options = Options {}, seed: Int = 1) -> Pooled {
  fill(columns, options, seed).pool(completed => impute.mean(completed.column("y").numbers()))
}

test "inapplicable cells add no doubt" {
  pooled =
    pooled_mean([Column.numbers("y", [1.0, none, 4.0, 7.0]).inapplicable_where(row => row == 1)])
  expect pooled.value == 4.0 and pooled.variance == 3.0 and pooled.degrees_of_freedom == 2.0
  expect pooled.share_from_gaps == 0.0
}

test "an analysis that can't be made fails" {
  expect pooled_mean([Column.numbers("y", [1.0, none, 4.0])]) fails TableError.unfilled("y")
  expect pooled_mean([whole("y", [1.0])]) fails PoolError.too_few_values
  expect pooled_mean([whole("y", [1e200, -1e200])]) fails PoolError.variance_not_finite
  expect pooled_mean([whole("y", [1.0, 2.0])], Options {
    tables: 1,
  }) fails PoolError.too_few_estimates
}

test "several estimates are pooled side by side" {
  imputation = fill([whole("a", [1.0, 3.0]), whole("b", [10.0, 30.0])])
  means = imputation.pool_each(
    completed => completed.columns.map(column => impute.mean(column.numbers()))
  )
  expect means.map(pooled => pooled.value) == [2.0, 20.0]

  var calls = 0
  expect imputation.pool_each(_ => {
    calls += 1
    List.filled(calls, Estimate { value: 0.0, variance: 1.0 })
  }) fails PoolError.uneven_estimates(1)

  expect imputation.pool_each(_ => {
    calls -= 1
    List.filled(calls, Estimate { value: 0.0, variance: 1.0 })
  }) fails PoolError.uneven_estimates(1)
}

fn mean_of(completed: Completed, name: Str) -> Estimate {
  impute.mean(completed.column(name).numbers())
}

test "every table is analyzed and pooled, however many there are" {
  tables = each(2, 20, 21, 300)
  values = List.filled_by(40, row => F64(row).sqrt())
  columns = [hiding("a", values, row => row % 3 == 0), hiding("b", values, row => row % 4 == 0)]
  imputation = fill(columns, Options { tables })

  side_by_side =
    imputation.pool_each(completed => [mean_of(completed, "a"), mean_of(completed, "b")])
  expect side_by_side.size == 2
  for at, name in ["a", "b"] {
    by_hand = impute.pool(imputation.tables.map(completed => mean_of(completed, name)))
    expect by_hand.share_from_gaps > 0.0
    expect imputation.pool(completed => mean_of(completed, name)) == by_hand
    expect side_by_side[at] == by_hand
  }
}

// In each kind of study, the true mean of y is 0.
type Study = no_predictor | two_groups | lost_when_x_is_high | two_incomplete_columns

fn sample(study: Study, edit rng: Rng) -> List<Column> {
  x = List.filled_by(120, _ => if study is :two_groups {
    rng.normal().sign()
  } else {
    rng.normal()
  })

  y = x.map(value => value + rng.normal())
  if study is :no_predictor { return [hiding("y", y, _ => rng.chance(0.6))] }

  var columns: List<Column> = [
    whole("x", x),
    hiding("y", y, row => rng.chance(if x[row] > 0.0 { 0.6 } else { 0.1 })),
  ]
  if study is :two_incomplete_columns {
    z = y.map(value => value + rng.normal())
    columns.push(hiding("z", z, _ => rng.chance(0.3)))
  }

  columns
}

const trials = 400

fn trial_coverage<E>(study: Study, analyze: fn(List<Column>, Int) -> Pooled fails E) -> F64
    fails E {
  var rng = random.new(7)
  coverage_of(List.filled_by(trials, trial => analyze(sample(study, edit rng), trial)), 0.0)
}

test "95% intervals hold the truth about 95% of the time" {
  set_time_limit(120s)
  options = Options { tables: 8, rounds: 3 }
  expect 0.92
    <= trial_coverage(each(Study.all), (columns, seed) => pooled_mean(columns, options, seed))
    <= 0.98
}

test "they still do when a quarter of the rows are kept back" {
  set_time_limit(120s)
  share = trial_coverage(each(Study.all), (columns, seed) => {
    kept = columns.map(column => column.kept_back_where(row => row % 4 == 0))
    pooled_mean(kept, Options { tables: 8, rounds: 3 }, seed)
  })

  expect 0.92 <= share <= 0.98
}

test "so do the intervals for a label's share" {
  set_time_limit(120s)
  share = trial_coverage(:lost_when_x_is_high, (columns, seed) => {
    bands = columns[1].cells.map(cell => if cell is :number(y) {
      Cell.label("{y.floor()}")
    } else {
      cell
    })

    imputation = fill(
      [columns[0], Column { name: "band", cells: bands }],
      Options { tables: 8, rounds: 1 },
      seed,
    )

    // Half of the population is in a negative band.
    imputation.pool(completed => {
      impute.mean(
        completed.column("band")
          .labels()
          .map(band => band.map(text => if text.starts_with("-") { -1.0 } else { 1.0 }))
      )
    })
  })

  expect 0.92 <= share <= 0.98
}

test "dropping the incomplete rows does far worse on the same studies" {
  share = trial_coverage(:lost_when_x_is_high, (columns, _) => {
    y = columns[1]
    pooled_mean([y.inapplicable_where(row => y.cells[row] is :missing)], Options { tables: 2 })
  })

  expect share < 0.6
}

test "an unrelated column doesn't inflate the doubt that the gaps caused" {
  var rng = random.new(1)
  x = List.filled_by(10_000, _ => rng.normal())
  y = hiding("y", x.map(_ => rng.normal()), row => row % 5 < 2)
  pooled = pooled_mean([whole("x", x), y], Options { tables: 100, rounds: 1 })
  expect 0.3 < pooled.share_from_gaps < 0.6  // Two fifths of the values are missing.
}

// What y really depends on, besides noise.
type Cause = nothing | x_slightly | x_strongly | group

test "when values are lost at random, filling them is about as precise as dropping them, or better" {
  set_time_limit(120s)
  (cause, size, x_has_labels) = (each(Cause.all), each(200, 4000), each(false, true))
  var rng = random.new(1), filled = 0.0, dropped = 0.0
  for seed in 0..12 {
    x = List.filled_by(size, _ => rng.normal())
    y = List.filled_by(
      size,
      row => rng.normal() + match cause {
        :nothing => 0.0
        :x_slightly => 0.03 * x[row]
        :x_strongly => x[row]
        :group => F64(row % 2)
      },
    )

    known = y.map(value => if rng.chance(0.4) { none } else { some(value) })
    var columns: List<Column> = [whole("x", x), Column.numbers("y", known)]
    if x_has_labels {
      columns[0] = Column.labels("x", x.map(value => some("{value.floor()}")))
    }

    if cause is :group {
      columns.push(whole("group", List.filled_by(size, row => F64(row % 2))))
    }

    filled += pooled_mean(columns, Options { rounds: 1 }, seed).variance
    dropped += impute.mean(known).variance
  }

  expect filled / dropped < 1.5
}
