// Answers come out right when any few instruments are seldom used on the same row.

import random { Rng }
import ./support/analyses { Finding, findings, slope }
import ./support/samples { fill_study, hiding, noisy, normals, shuffled, uniform }
import ./support/studies { Report, few_tables }

// Each row has one of two or three instruments, and about 100 to 300 rows have a second one as
// well. That may depend on the first one's reading. There may be another column, with gaps of its
// own.
fn any_instruments(edit rng: Rng) -> List<Finding> {
  (size, count) = (rng.between(1500, 3000), rng.between(2, 3))
  x = normals(size, edit rng)
  var readings: List<List<F64>> = [x]
  for _ in 1..count {
    readings.push(noisy(x, uniform(0.3, 1.5, edit rng), edit rng))
  }

  share = F64(count - 1) * uniform(100.0, 300.0, edit rng) / F64(size)
  tilt = if rng.chance(0.5) { 0.0 } else { uniform(-0.6, 0.6, edit rng) }
  has_next = List.filled_by(
    size,
    row => rng.chance(share * (1.0 + tilt * readings[row % count][row].sign())),
  )
  var columns = List.filled_by(count, at => hiding("{at}", readings[at], row => {
    row % count != at and not (has_next[row] and (row + 1) % count == at)
  }))

  if rng.chance(0.5) {
    loss = uniform(0.0, 0.7, edit rng)
    columns.push(hiding("other", noisy(x, 2.0, edit rng), _ => rng.chance(loss)))
  }

  imputation = fill_study(shuffled(columns, edit rng), edit rng, few_tables)
  findings([imputation.pool(completed => slope(completed, "1", "0", _ => true))], [1.0])
}

fn main() -> u8 {
  var report = Report.new()
  report.check_kind("any instruments", (edit rng) => any_instruments(edit rng))
  report.exit_code()
}
