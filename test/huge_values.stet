// Answers about the other rows come out right when a huge value is kept back.

import impute { Column, Pooled }
import random { Rng }
import ./support/analyses { Finding, findings, mean, slope }
import ./support/samples { chances, fill_study, hiding, noisy, shuffled, uniform }
import ./support/studies { Report, few_tables }

// Returns the slope of pay on age among all but row 0, who earns this much.
fn one_high_earner(top_pay: F64, edit rng: Rng) -> List<Pooled> {
  ages = List.filled_by(300, row => if row == 0 { 30.0 } else { F64(rng.between(18, 70)) })
  var pays = noisy(ages.map(age => 20.0 + age / 2.0), 5.0, edit rng)
  pays[0] = top_pay

  columns = [
    hiding("age", ages, row => row > 0 and rng.chance(0.3)),
    hiding("pay", pays, row => row > 0 and row % 3 == 0).kept_back_where(row => row == 0),
  ]

  [fill_study(columns, edit rng).pool(completed => slope(completed, "pay", "age", row => row > 0))]
}

// The first rows, from one to a third of them, are unlike the rest. One or two columns have values
// there that are kept back, and may be of any size. Some ordinary values may be kept back too.
fn any_outliers(edit rng: Rng) -> List<Finding> {
  size = rng.between(300, 1200)
  odd_rows = [1, rng.between(2, 12), rng.between(13, size / 3)][rng.below(3)]
  x = List.filled_by(size, row => rng.normal() - (if row < odd_rows { 1.0 } else { 0.0 }))
  var columns: List<Column> = [hiding("x", x, _ => rng.chance(0.3))]

  for at in 0..rng.between(1, 2) {
    var values = noisy(x, uniform(0.5, 1.5, edit rng), edit rng)
    huge = rng.normal().sign() * [8.0, 100.0, 1e9, 1e300][rng.below(4)]
    for edit value in values[..odd_rows] { value = huge * uniform(1.0, 2.0, edit rng) }

    (loss, keeps) =
      (if rng.chance(0.3) { 0.0 } else { 0.3 }, if rng.chance(0.7) { 0.0 } else { 0.2 })
    is_kept = chances(size, keeps, edit rng)
    columns.push(
      hiding("y {at}", values, row => row >= odd_rows and rng.chance(loss))
        .kept_back_where(row => row < odd_rows or is_kept[row])
    )
  }

  if rng.chance(0.5) {
    columns.push(hiding("other", noisy(x, 1.0, edit rng), _ => rng.chance(0.2)))
  }

  answers = fill_study(shuffled(columns, edit rng), edit rng, few_tables).pool_each(completed => [
    slope(completed, "y 0", "x", row => row >= odd_rows),
    mean(completed, "x", row => row >= odd_rows),
  ])

  findings(answers, [1.0, 0.0])
}

fn main() -> u8 {
  var report = Report.new()
  report.check_case("a pay of 5000", 0.5, 0.015, (edit rng) => one_high_earner(5000.0, edit rng))
  report.check_case("a pay of 400", 0.5, 0.015, (edit rng) => one_high_earner(400.0, edit rng))
  report.check_kind("any outliers", (edit rng) => any_outliers(edit rng))
  report.exit_code()
}
