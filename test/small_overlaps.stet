// Answers come out right when columns are seldom observed together.

import impute { Column, Pooled }
import random { Rng }
import ./support/analyses { Finding, findings, slope }
import ./support/samples { fill_study, hiding, hiding_answers, noisy, normals, shuffled, uniform }
import ./support/studies { Report, few_tables }

// Returns the slope of y on x. After the overlap, odd rows have only x, and even rows only y.
fn two_instruments(size: Size, overlap: Int, edit rng: Rng) -> List<Pooled> {
  x = normals(size, edit rng)
  columns = [
    hiding("x", x, row => row >= overlap and row % 2 == 0),
    hiding("y", noisy(x, 1.0, edit rng), row => row >= overlap and row % 2 == 1),
  ]

  [fill_study(columns, edit rng).pool(completed => slope(completed, "y", "x", _ => true))]
}

// A test says yes or no, and a score is higher by some amount where it says yes.
fn any_test_and_score(edit rng: Rng) -> List<Finding> {
  (size, overlap) = (rng.between(1500, 3000), rng.between(100, 300))
  answers = List.filled_by(size, _ => rng.chance(0.4))
  difference = uniform(0.5, 3.0, edit rng)
  scores = noisy(answers.map(is_yes => if is_yes { difference } else { 0.0 }), 1.0, edit rng)
  columns: List<Column> = [
    hiding_answers("test", answers, row => row >= overlap and row % 2 == 0),
    hiding("score", scores, row => row >= overlap and row % 2 == 1),
  ]

  imputation = fill_study(shuffled(columns, edit rng), edit rng, few_tables)
  findings(
    [imputation.pool(completed => slope(completed, "score", "test", _ => true))],
    [difference],
  )
}

fn main() -> u8 {
  var report = Report.new()
  report.check_case("200 of 4,000", 1.0, 0.04, (edit rng) => two_instruments(4000, 200, edit rng))
  report.check_case("100 of 2,000", 1.0, 0.04, (edit rng) => two_instruments(2000, 100, edit rng))
  report.check_kind("any test and score", (edit rng) => any_test_and_score(edit rng))
  report.exit_code()
}
