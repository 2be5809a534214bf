// Completed tables have the relations that the table had before its values were lost.

import impute { Column, Options }
import random { Rng }
import ../test/support/analyses { correlation }
import ../test/support/samples { fill, hiding, noisy, shuffled }
import ./helpers { values_of }

const rows = 4000

// Fills the columns, in a random order, and returns the most that any two columns' correlation has
// moved from the truth in the average table.
fn worst_shift(columns: [Column], truth: [List<F64>], edit rng: Rng) -> F64 {
  tables = fill(shuffled(columns, edit rng), Options { tables: 2 }).tables
    .map(completed => columns.map(column => values_of(completed, column.name)))

  var worst = 0.0
  for a in 0..columns.size {
    for b in 0..a {
      found = tables.sum(values => correlation(values[a], values[b])) / F64(tables.size)
      worst = max(worst, (found - correlation(truth[a], truth[b])).abs())
    }
  }

  worst
}

test "a column that's not a predictor follows the others' filled values, in any order of columns" {
  var rng = random.new(each(0..12))
  cause = List.filled_by(rows, _ => rng.normal())
  truth = List.filled_by(3, _ => noisy(cause, 0.8, edit rng))
  others = List.filled_by(2, at => hiding("{at}", truth[at], _ => rng.chance(0.2)))

  // It's missing wherever they are, since their gaps can't follow it.
  quiet = hiding("quiet", truth[2], row => others.any(other => other.cells[row] is :missing))
  expect worst_shift(others + [Column { ..quiet, is_predictor: false }], truth, edit rng) < 0.04
}

// How a third column depends on x and y.
type Relative = other_units | second_reading | band | total

fn relative_values(relative: Relative, x: [F64], y: [F64], edit rng: Rng) -> List<F64> {
  match relative {
    :other_units => y.map(value => 32.0 - 1.8 * value)
    :second_reading => noisy(y, 0.2, edit rng)
    :band => y.map(value => value.floor())
    :total => List.filled_by(rows, row => x[row] + y[row])
  }
}

// When that column is missing.
type Loss = with_y | with_y_and_alone | with_either | alone

test "relations are kept when closely related columns are missing in the same rows" {
  set_time_limit(120s)
  (relative, loss, x_loss) = (each(Relative.all), each(Loss.all), each(0.0, 0.2, 0.5))
  var rng = random.new(1)
  x = List.filled_by(rows, _ => rng.normal())
  y = noisy(x, 1.0, edit rng)
  third = relative_values(relative, x, y, edit rng)

  lacks_x = x.map(_ => rng.chance(x_loss))
  lacks_y = y.map(_ => rng.chance(0.35))
  columns = [
    hiding("x", x, row => lacks_x[row]),
    hiding("y", y, row => lacks_y[row]),
    hiding("third", third, row => match loss {
      :with_y => lacks_y[row]
      :with_y_and_alone => lacks_y[row] or rng.chance(0.3)
      :with_either => lacks_x[row] or lacks_y[row]
      :alone => rng.chance(0.45)
    }),
  ]

  expect worst_shift(columns, [x, y, third], edit rng) < 0.04
}

test "relations are kept between the waves of a study that people drop out of" {
  var rng = random.new(1)
  var waves = [List.filled_by(rows, _ => rng.normal())].list()
  for at in 0..9 { waves.push(noisy(waves[at], 0.3, edit rng)) }

  last_wave = List.filled_by(rows, _ => rng.below(15))
  columns = List.filled_by(10, at => hiding("wave {at}", waves[at], row => at > last_wave[row]))
  expect worst_shift(columns, waves, edit rng) < 0.04
}

test "a gap follows whether another column applies, however that column is lost" {
  (loss, is_first) = (each(Loss.with_y, Loss.with_y_and_alone, Loss.alone), each(true, false))
  var rng = random.new(1)
  applies = List.filled_by(rows, _ => rng.chance(0.6))
  y = applies.map(does => rng.float() + (if does { 10.0 } else { 0.0 }))
  lacks_y = y.map(_ => rng.chance(0.3))
  other = hiding("other", noisy(y, 1.0, edit rng), row => {
    not applies[row] or (loss != :alone and lacks_y[row]) or (loss != :with_y and rng.chance(0.6))
  }).inapplicable_where(row => not applies[row])

  columns = [hiding("y", y, row => lacks_y[row] and applies[row]), other].list()
  imputation = fill(if is_first { columns } else { columns.reversed() }, Options { tables: 1 })
  for row, value in values_of(imputation.tables[0], "y") { expect (value > 5.0) == applies[row] }
}
