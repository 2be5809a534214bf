// Answers come out right when some people dropped out of a study before its first score.

import impute { Column, Pooled }
import random { Rng }
import ./support/analyses { Finding, findings, mean }
import ./support/samples {
  chances, fill_study, hiding, hiding_answers, noisy, normals, shuffled, uniform, whole,
}
import ./support/studies { Report, few_tables }

// Returns the mean of the second score.
fn dropouts(edit rng: Rng) -> List<Pooled> {
  first = normals(10_000, edit rng)
  is_marked = chances(10_000, 0.6, edit rng)
  is_empty = chances(10_000, 0.3, edit rng)
  second = hiding("second", noisy(first, 1.0, edit rng), row => {
    is_marked[row] or is_empty[row] or rng.chance(if first[row] > 0.0 { 0.6 } else { 0.1 })
  }).inapplicable_where(row => is_marked[row])

  imputation = fill_study([hiding("first", first, row => is_empty[row]), second], edit rng)
  [imputation.pool(completed => mean(completed, "second", _ => true))]
}

// Up to three later scores follow a first one, and are lost by its value. Each applies to some or
// all of the rows, and may be a yes or no. Who answers nothing may depend on an age that's known.
fn any_dropouts(edit rng: Rng) -> List<Finding> {
  size = rng.between(1000, 3000)
  age = normals(size, edit rng)
  first = noisy(age.map(x => 0.5 * x), 1.0, edit rng)
  (share, has_age) = (uniform(0.1, 0.5, edit rng), rng.chance(0.5))
  is_empty = age.map(x => rng.chance(if has_age and x > 0.0 { 1.3 * share } else { share }))

  var columns: List<Column> = [hiding("first", first, row => is_empty[row])]
  if has_age { columns.push(whole("age", age)) }

  has_labels = rng.chance(0.3)
  for at in 0..rng.between(1, 3) {
    is_marked =
      chances(size, if rng.chance(0.3) { 0.0 } else { uniform(0.0, 0.7, edit rng) }, edit rng)
    loss = uniform(0.3, 0.6, edit rng)
    is_blank = List.filled_by(size, row => {
      is_marked[row] or is_empty[row] or rng.chance(if first[row] > 0.0 { loss } else { 0.1 })
    })

    values = noisy(first, uniform(0.3, 1.5, edit rng), edit rng)
    column = if has_labels {
      hiding_answers("later {at}", values.map(x => x > 0.0), row => is_blank[row])
    } else {
      hiding("later {at}", values, row => is_blank[row])
    }

    columns.push(column.inapplicable_where(row => is_marked[row]))
  }

  answers = fill_study(shuffled(columns, edit rng), edit rng, few_tables).pool_each(completed => [
    mean(completed, "first", _ => true),
    mean(completed, "later 0", _ => true),
  ])

  findings(answers, [0.0, if has_labels { 0.5 } else { 0.0 }])
}

fn main() -> u8 {
  var report = Report.new()
  report.check_case("dropouts", 0.0, 0.02, (edit rng) => dropouts(edit rng))
  report.check_kind("any dropouts", (edit rng) => any_dropouts(edit rng))
  report.exit_code()
}
