// Filled numbers follow the other columns.

import impute { Column, Imputation, Options }
import random
import ../test/support/samples { fill, hiding, noisy, normals, whole }
import ./helpers { values_of }

const rows = 300
const quick = Options { tables: 3 }

fn noise(seed: Int) -> List<F64> {
  var rng = random.new(seed)
  normals(rows, edit rng)
}

// The values, with a tenth as much noise added.
fn near(values: [F64], seed: Int) -> List<F64> {
  var rng = random.new(seed)
  noisy(values, 0.1, edit rng)
}

// The worst table's root mean squared error in y's gaps. With a spread of 1, guessing scores 1.4.
fn error(imputation: Imputation, truth: [F64]) -> F64 {
  errors = imputation.tables.map(completed => {
    filled = values_of(completed, "y")
    gaps = completed.column("y").donors.count(donor => donor is not none)
    (List.filled_by(rows, row => (filled[row] - truth[row]).powi(2)).sum() / F64(gaps)).sqrt()
  })

  errors.max() else panic("there's at least one table")
}

fn with_gaps(y: [F64]) -> Column { hiding("y", y, row => row % 4 == 0) }

test "a complete column guides the filling, unless it's not a predictor" {
  x = noise(1)
  y = near(x, 2)
  expect error(fill([whole("x", x), with_gaps(y)], quick), y) < 0.3
  expect error(fill([Column { ..whole("x", x), is_predictor: false }, with_gaps(y)], quick), y)
    > 1.0
}

test "an incomplete column that's not a predictor is filled, but guides nothing" {
  y = noise(1)
  quiet = Column { ..with_gaps(y), is_predictor: false }
  expect error(fill([whole("x", near(y, 2)), quiet], quick), y) < 0.3

  x = Column { ..hiding("x", near(y, 2), row => row == 1), is_predictor: false }
  expect error(fill([x, with_gaps(y)], quick), y) > 1.0
}

test "columns that are missing together follow the rest of their row" {
  z = noise(1)
  x = near(z, 2)
  y = near(x, 3)
  columns = [with_gaps(y), hiding("x", x, row => row % 4 == 0), whole("z", z)]
  expect error(fill(columns, Options { ..quick, rounds: each(1, 10) }), y) < 0.3
}

test "the first guesses wear off over the rounds" {
  x = noise(1)
  y = near(x, 2)
  columns = [with_gaps(y), hiding("x", x, row => row % 2 == 1)]
  expect error(fill(columns, Options { ..quick, rounds: 1 }), y) > 1.0
  expect error(fill(columns, Options { ..quick, rounds: 30 }), y) < 0.3
}

test "units and offsets don't matter, however extreme" {
  (scale, offset) = each((1e307, 0.0), (1e-310, 0.0), (1.0, 1.7e12))
  x = noise(1)
  y = near(x, 2)
  expect error(fill([whole("x", x.map(v => v * scale + offset)), with_gaps(y)], quick), y) < 0.3

  scaled = fill([whole("x", x), with_gaps(y.map(v => v * scale + offset))], quick)
  for row, donor in scaled.tables[0].column("y").donors {
    expect y[donor else row].is_near(y[row], 1.5)
  }
}

test "labels predict numbers, without being put in order" {
  groups = Column.labels("group", List.filled_by(rows, row => some("group {row % 3}")))
  y = near(List.filled_by(rows, row => [0.0, 9.0, 2.0][row % 3]), 1)
  expect error(fill([groups, with_gaps(y)], quick), y) < 0.3
  expect error(fill([groups, with_gaps(y)], Options { ..quick, predictor_labels: 1 }), y) > 0.8
}

test "a filled label predicts too, so that a row's filled cells agree" {
  known = List<Text?>.filled_by(rows, row => if row % 4 == 0 { none } else { "{row % 3}" })
  means = [0.0, 9.0, 2.0]
  y = near(List.filled_by(rows, row => means[row % 3]), 1)
  for completed in fill([Column.labels("group", known), with_gaps(y)], quick).tables {
    groups = completed.column("group").labels().filter_map(label => label?.to_int())
    for row, value in values_of(completed, "y") { expect value.is_near(means[groups[row]], 0.5) }

    // Nothing is known about these rows, so every group gets some of them.
    for group in 0..3 { expect groups.count(other => other == group) > 80 }
  }
}

test "more labels are told apart if the options say so" {
  groups = Column.labels("group", List.filled_by(rows, row => some("group {row / 5}")))
  means = noise(1)
  y = List.filled_by(rows, row => means[row / 5])
  options = Options { tables: 1, rounds: 1, neighbors: 1, predictor_labels: 60 }
  expect error(fill([groups, with_gaps(y)], options), y) == 0.0
}

test "being inapplicable predicts too, and doesn't disturb the other rows" {
  x = noise(1)
  y = near(List.filled_by(rows, row => if row % 3 == 0 { 20.0 } else { x[row] }), 2)
  partial = hiding("x", x, row => row % 3 == 0).inapplicable_where(row => row % 3 == 0)
  expect error(fill([partial, with_gaps(y)], quick), y) < 0.3
}

test "an unfilled column has no say in the others" {
  x = noise(1)
  columns: List<Column> = [whole("x", x), with_gaps(near(x, 2))]
  with_sparse = fill(columns + [hiding("sparse", noise(3), row => row >= 9)], quick)
  expect with_sparse.tables[0].column("y").donors
    == fill(columns, quick).tables[0].column("y").donors
}

test "a column with no gaps predicts, however few values it has" {
  y = near(List.filled_by(rows, row => if row < 9 { 20.0 } else { 0.0 }), 2)
  rare = hiding("rare", noise(1), row => row >= 9).inapplicable_where(row => row >= 9)
  expect error(fill([rare, with_gaps(y)], quick), y) < 0.3
}

test "a gap borrows from as many of its neighbors as the options say" {
  (neighbors, nearest) = each((2, [19, 21].list()), (4, [18, 19, 21, 22].list()))
  x = List.filled_by(40, row => F64(row))
  imputation =
    fill([whole("x", x), hiding("y", x, row => row == 20)], Options { tables: 50, neighbors })
  donors = imputation.tables.filter_map(completed => completed.column("y").donors[20])
  expect Set.of(donors.map(row => Int(row))) == Set.of(nearest)
}

test "so does a gap that lies beyond all of the donors" {
  neighbors = each(1..9)
  x = List.filled_by(40, row => F64(row))
  options = Options { tables: 100, rounds: 1, neighbors }
  imputation = fill([whole("x", x), hiding("y", x, row => row == 0)], options)
  donors = imputation.tables.filter_map(completed => completed.column("y").donors[0])
  expect Set.of(donors.map(row => Int(row))) == Set.of(List.filled_by(neighbors, at => at + 1))
}

test "each table starts from its own random donors" {
  // Row 0 of y is predicted exactly from the first guess at its total. The two columns are seldom
  // missing together, and aren't close, so they're filled separately.
  y = noise(1)
  var rest = noise(2)
  rest[0] = 0.0  // This keeps most of the predictions among the donors'.
  columns = [
    hiding("y", y, row => row < 5).inapplicable_where(row => row is 3 | 4),
    hiding("total", List.filled_by(rows, row => y[row] + rest[row]), row => row is 0 | 3 | 4),
    whole("rest", rest),
  ]

  imputation = fill(columns, Options { rounds: 1, neighbors: 1 })
  expect Set.of(imputation.tables.map(completed => completed.column("y").donors[0])).size > 15
}

test "a column that's not a predictor agrees with the one it restates, even if it comes first" {
  y = noise(1)
  restated = Column { ..with_gaps(y), name: "restated", is_predictor: false }
  completed = fill([restated, with_gaps(y)], Options { ..quick, neighbors: 1 }).tables[0]
  expect completed.column("restated").donors == completed.column("y").donors
}

test "one height in two units still follows the rest of its row" {
  x = noise(1)
  y = near(x, 2)
  centimeters = Column { ..with_gaps(y.map(inches => 2.54 * inches)), name: "centimeters" }
  expect error(fill([whole("x", x), with_gaps(y), centimeters], quick), y) < 0.3
}
