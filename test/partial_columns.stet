// Answers come out right when a column applies to only some of the rows.

import impute { Column, Pooled }
import random { Rng }
import ./support/studies { Report, fill, hiding, hiding_answers, noisy, normals, slope, whole }

// Returns the slope of pay on y, and that of y on x among the rows that have no pay.
fn half_paid(spread: F64, has_rule: Bool, edit rng: Rng) -> List<Pooled> {
  x = normals(2000, edit rng)
  y = noisy(x, 1.0, edit rng)
  pay = hiding("pay", noisy(y, spread, edit rng), row => row >= 1000)

  var columns: List<Column> = [whole("x", x), hiding("y", y, _ => rng.chance(0.3))]
  if has_rule {
    columns.push(pay.applies_when("job", :labels(["yes"])))
    columns.push(hiding_answers("job", List.filled_by(2000, row => row < 1000), _ => false))
  } else {
    columns.push(pay.inapplicable_where(row => row >= 1000))
  }

  fill(columns, edit rng).pool_each(completed => [
    slope(completed, "pay", "y", row => row < 1000),
    slope(completed, "y", "x", row => row >= 1000),
  ])
}

fn main() -> u8 {
  var report = Report.new()
  report.check_case("marked pay", 1.0, 0.02, (edit rng) => half_paid(1.0, false, edit rng))
  report.check_case("close pay", 1.0, 0.02, (edit rng) => half_paid(0.3, false, edit rng))
  report.check_case("skipped pay", 1.0, 0.02, (edit rng) => half_paid(1.0, true, edit rng))
  report.exit_code()
}
