// Fills a large survey, in which every column has gaps, and checks the pooled means.

import impute { Column, Options, Table }
import random

const rows = 100_000

fn main() {
  var rng = random.new(1)
  wealth = List.filled_by(rows, _ => rng.normal())
  var columns = List.filled_by(9, at => {
    values = wealth.map(x => if rng.chance(0.2) { none } else { some(F64(at) + x + rng.normal()) })
    Column.numbers("answer {at}", values)
  })

  bands =
    wealth.map(x => if rng.chance(0.2) { none } else { some("band {(x + rng.normal()).sign()}") })
  columns.push(Column.labels("band", bands))

  imputation = impute.fill(Table.new(columns), edit rng, Options { tables: 4, rounds: 3 })
  for at in 0..9 {
    pooled = imputation.pool(completed => impute.mean(completed.column("answer {at}").numbers()))
    if not pooled.value.is_near(F64(at), 0.02) { panic("a pooled mean is far from the truth") }
    if pooled.share_from_gaps == 0.0 { panic("the gaps added no doubt") }
  }
}
