// Answers come out right when some people answered nothing.

import impute { Pooled }
import random { Rng }
import ./support/studies { Report, chances, fill, hiding, hiding_answers, mean, noisy, normals }

// Returns the share with a job.
fn employment(has_marks: Bool, edit rng: Rng) -> List<Pooled> {
  has_job = chances(2000, 0.6, edit rng)
  is_empty = chances(2000, 0.3, edit rng)
  job = hiding_answers("job", has_job, row => is_empty[row] or (has_job[row] and rng.chance(0.4)))
  pay = hiding(
    "pay",
    noisy(List.filled(2000, 40.0), 5.0, edit rng),
    row => is_empty[row] or not has_job[row],
  )
    .inapplicable_where(row => has_marks and not is_empty[row] and not has_job[row])
    .applies_when("job", :labels(["yes"]))

  [fill([job, pay], edit rng).pool(completed => mean(completed, "job", _ => true))]
}

// Returns the mean of the second score.
fn dropouts(edit rng: Rng) -> List<Pooled> {
  first = normals(10_000, edit rng)
  is_marked = chances(10_000, 0.6, edit rng)
  is_empty = chances(10_000, 0.3, edit rng)
  second = hiding("second", noisy(first, 1.0, edit rng), row => {
    is_marked[row] or is_empty[row] or rng.chance(if first[row] > 0.0 { 0.6 } else { 0.1 })
  }).inapplicable_where(row => is_marked[row])

  imputation = fill([hiding("first", first, row => is_empty[row]), second], edit rng)
  [imputation.pool(completed => mean(completed, "second", _ => true))]
}

fn main() -> u8 {
  var report = Report.new()
  report.check_case("marked pay", 0.6, 0.01, (edit rng) => employment(true, edit rng))
  report.check_case("missing pay", 0.6, 0.01, (edit rng) => employment(false, edit rng))
  report.check_case("dropouts", 0.0, 0.02, (edit rng) => dropouts(edit rng))
  report.exit_code()
}
