// Answers about the other rows come out right when a huge value is kept back.

import impute { Pooled }
import random { Rng }
import ./support/studies { Report, fill, hiding, noisy, slope }

// Returns the slope of pay on age among all but row 0, who earns this much.
fn one_high_earner(top_pay: F64, edit rng: Rng) -> List<Pooled> {
  ages = List.filled_by(300, row => if row == 0 { 30.0 } else { F64(rng.between(18, 70)) })
  var pays = noisy(ages.map(age => 20.0 + age / 2.0), 5.0, edit rng)
  pays[0] = top_pay

  columns = [
    hiding("age", ages, row => row > 0 and rng.chance(0.3)),
    hiding("pay", pays, row => row > 0 and row % 3 == 0).kept_back_where(row => row == 0),
  ]

  [fill(columns, edit rng).pool(completed => slope(completed, "pay", "age", row => row > 0))]
}

fn main() -> u8 {
  var report = Report.new()
  report.check_case("a pay of 5000", 0.5, 0.015, (edit rng) => one_high_earner(5000.0, edit rng))
  report.check_case("a pay of 400", 0.5, 0.015, (edit rng) => one_high_earner(400.0, edit rng))
  report.exit_code()
}
