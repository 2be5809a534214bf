// Fills a large survey, in which every column has gaps, and checks the pooled means.

import impute { Options, Table }
import random
import ./support/samples { wealth_survey }

const rows = 100_000

fn main() {
  var rng = random.new(1)
  columns = wealth_survey(rows, edit rng)
  imputation = impute.fill(Table.new(columns), edit rng, Options { tables: 4, rounds: 3 })
  for at in 0..9 {
    pooled = imputation.pool(completed => impute.mean(completed.column("answer {at}").numbers()))
    if not pooled.value.is_near(F64(at), 0.02) { panic("a pooled mean is far from the truth") }
    if pooled.share_from_gaps == 0.0 { panic("the gaps added no doubt") }
  }
}
