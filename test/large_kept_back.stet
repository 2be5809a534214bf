// Fills a large survey with one list of rows kept back in every column, and checks the donors.

import impute { Column, Options, Table }
import random

const rows = 100_000

fn is_kept(row: Int) -> Bool { row % 3 == 0 }

fn main() {
  var rng = random.new(1)
  wealth = List.filled_by(rows, _ => rng.normal())
  var columns = List.filled_by(9, at => {
    values = wealth.map(x => if rng.chance(0.2) { none } else { some(F64(at) + x + rng.normal()) })
    Column.numbers("answer {at}", values).kept_back_where(is_kept)
  })

  bands = wealth.map(x => if rng.chance(0.2) { none } else { some("{(x + rng.normal()).sign()}") })
  columns.push(Column.labels("band", bands).kept_back_where(is_kept))

  imputation = impute.fill(Table.new(columns), edit rng, Options { tables: 4, rounds: 3 })
  for completed in imputation.tables {
    for column in completed.columns {
      if column.donors.any(donor => donor is some(row) and is_kept(row)) {
        panic("a kept-back value was lent")
      }
    }
  }

  for at in 0..9 {
    pooled = imputation.pool(completed => impute.mean(completed.column("answer {at}").numbers()))
    if not pooled.value.is_near(F64(at), 0.02) { panic("a pooled mean is far from the truth") }
  }
}
