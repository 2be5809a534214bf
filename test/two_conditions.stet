// Answers come out right when a skip rule has more than one condition.

import impute { Pooled }
import random { Rng }
import ./support/studies { Report, chances, fill, hiding_answers, mean, noisy, whole }

// Returns the share of women among those of childbearing age, the older and the younger.
fn pregnancies(edit rng: Rng) -> List<Pooled> {
  ages = List.filled_by(2000, _ => F64(rng.between(0, 79)))
  is_female = chances(2000, 0.5, edit rng)
  is_asked = List.filled_by(2000, row => is_female[row] and 15.0 <= ages[row] <= 49.0)
  columns = [
    whole("age", ages),
    hiding_answers("female", is_female, _ => rng.chance(0.3)),
    whole("weight", noisy(is_female.map(is_so => if is_so { 70.0 } else { 76.0 }), 12.0, edit rng)),
    hiding_answers("pregnant", chances(2000, 0.1, edit rng), row => not is_asked[row])
      .inapplicable_where(row => not is_asked[row])
      .applies_when("female", :labels(["yes"]))
      .applies_when("age", :range(15, 49)),
  ]

  fill(columns, edit rng).pool_each(completed => [
    mean(completed, "female", row => 15.0 <= ages[row] <= 49.0),
    mean(completed, "female", row => ages[row] > 49.0),
    mean(completed, "female", row => ages[row] < 15.0),
  ])
}

fn main() -> u8 {
  var report = Report.new()
  report.check_case("pregnancies", 0.5, 0.015, (edit rng) => pregnancies(edit rng))
  report.exit_code()
}
