// Completed tables have the relations that the table had before its values were lost.

import impute { Column, Options }
import math
import random { Rng }
import ./helpers { centered, fill, hiding, values_of }

const rows = 4000

fn noisy(values: [F64], spread: F64, edit rng: Rng) -> List<F64> {
  values.map(value => value + spread * rng.normal())
}

fn correlation(first: [F64], second: [F64]) -> F64 {
  (xs, ys) = (centered(first), centered(second))
  math.dot(xs, ys) / (math.dot(xs, xs) * math.dot(ys, ys)).sqrt()
}

// Fills the columns, in a random order, and returns the most that any two columns' correlation has
// moved from the truth in the average table.
fn worst_shift(columns: [Column], truth: [List<F64>], edit rng: Rng) -> F64 {
  var shuffled = copy columns
  rng.shuffle(edit shuffled)
  tables = fill(shuffled, Options { tables: 2 }).tables
    .map(completed => columns.map(column => values_of(completed, column.name)))

  var worst = 0.0
  for a in 0..columns.size {
    for b in 0..a {
      found = tables.sum(values => correlation(values[a], values[b])) / F64(tables.size)
      worst = max(worst, (found - correlation(truth[a], truth[b])).abs())
    }
  }

  worst
}

test "a column that's not a predictor follows the others' filled values, in any order of columns" {
  var rng = random.new(each(0..12))
  cause = List.filled_by(rows, _ => rng.normal())
  truth = List.filled_by(3, _ => noisy(cause, 0.8, edit rng))
  others = List.filled_by(2, at => hiding("{at}", truth[at], _ => rng.chance(0.2)))

  // It's missing wherever they are, since their gaps can't follow it.
  quiet = hiding("quiet", truth[2], row => others.any(other => other.cells[row] is :missing))
  expect worst_shift(others + [Column { ..quiet, is_predictor: false }], truth, edit rng) < 0.04
}
