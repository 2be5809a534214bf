// Fills a large survey that has many inapplicable cells, and checks its blanks and pooled means.

import impute { Options }
import random
import ./support/samples { fill_study, marked_survey }

const rows = 100_000

fn main() {
  var rng = random.new(1)
  columns = marked_survey(rows, 10, 0.4, edit rng)
  imputation = fill_study(columns, edit rng, Options { tables: 4, rounds: 3 })
  for column in columns {
    for completed in imputation.tables {
      for row, number in completed.column(column.name).numbers() {
        if (number is none) != (column.cells[row] is :inapplicable) {
          panic("the blanks aren't just the inapplicable cells")
        }
      }
    }

    pooled = imputation.pool(completed => impute.mean(completed.column(column.name).numbers()))
    if not pooled.value.is_near(0.0, 0.02) { panic("a pooled mean is far from the truth") }
  }
}
