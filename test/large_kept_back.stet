// Fills a large survey with one list of rows kept back in every column, and checks the donors.

import impute { Options, Table }
import random
import ./support/samples { wealth_survey }

const rows = 100_000

fn is_kept(row: Int) -> Bool { row % 3 == 0 }

fn main() {
  var rng = random.new(1)
  columns = wealth_survey(rows, edit rng).map(column => column.kept_back_where(is_kept))
  imputation = impute.fill(Table.new(columns), edit rng, Options { tables: 4, rounds: 3 })
  for completed in imputation.tables {
    for column in completed.columns {
      if column.donors.any(donor => donor is some(row) and is_kept(row)) {
        panic("a kept-back value was lent")
      }
    }
  }

  for at in 0..9 {
    pooled = imputation.pool(completed => impute.mean(completed.column("answer {at}").numbers()))
    if not pooled.value.is_near(F64(at), 0.02) { panic("a pooled mean is far from the truth") }
  }
}
