// Answers come out right when columns are seldom observed together, in designs that are drawn at
// random. The fixed ones are in small_overlaps.stet, so that each script is quick.

import impute { Column }
import random { Rng }
import ./support/analyses { Finding, findings, slope }
import ./support/samples { fill_study, hiding, hiding_answers, noisy, normals, shuffled, uniform }
import ./support/studies { Report, few_tables }

// Each row has one of two or three instruments, and about 100 to 300 rows have a second one as
// well. That may depend on the first one's reading. There may be another column, with gaps of its
// own.
fn any_instruments(edit rng: Rng) -> List<Finding> {
  (size, count) = (rng.between(1500, 3000), rng.between(2, 3))
  x = normals(size, edit rng)
  var readings: List<List<F64>> = [x]
  for _ in 1..count {
    readings.push(noisy(x, uniform(0.3, 1.5, edit rng), edit rng))
  }

  share = F64(count - 1) * uniform(100.0, 300.0, edit rng) / F64(size)
  tilt = if rng.chance(0.5) { 0.0 } else { uniform(-0.6, 0.6, edit rng) }
  has_next = List.filled_by(
    size,
    row => rng.chance(share * (1.0 + tilt * readings[row % count][row].sign())),
  )
  var columns = List.filled_by(count, at => hiding("{at}", readings[at], row => {
    row % count != at and not (has_next[row] and (row + 1) % count == at)
  }))

  if rng.chance(0.5) {
    loss = uniform(0.0, 0.7, edit rng)
    columns.push(hiding("other", noisy(x, 2.0, edit rng), _ => rng.chance(loss)))
  }

  imputation = fill_study(shuffled(columns, edit rng), edit rng, few_tables)
  findings([imputation.pool(completed => slope(completed, "1", "0", _ => true))], [1.0])
}

// A test says yes or no, and a score is higher by some amount where it says yes.
fn any_test_and_score(edit rng: Rng) -> List<Finding> {
  (size, overlap) = (rng.between(1500, 3000), rng.between(100, 300))
  answers = List.filled_by(size, _ => rng.chance(0.4))
  difference = uniform(0.5, 3.0, edit rng)
  scores = noisy(answers.map(is_yes => if is_yes { difference } else { 0.0 }), 1.0, edit rng)
  columns: List<Column> = [
    hiding_answers("test", answers, row => row >= overlap and row % 2 == 0),
    hiding("score", scores, row => row >= overlap and row % 2 == 1),
  ]

  imputation = fill_study(shuffled(columns, edit rng), edit rng, few_tables)
  findings(
    [imputation.pool(completed => slope(completed, "score", "test", _ => true))],
    [difference],
  )
}

fn main() -> u8 {
  var report = Report.new()
  report.check_kind("any instruments", (edit rng) => any_instruments(edit rng))
  report.check_kind("any test and score", (edit rng) => any_test_and_score(edit rng))
  report.exit_code()
}
