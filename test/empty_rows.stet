// Answers come out right when some people answered nothing.

import impute { Column, Pooled }
import math
import random { Rng }
import ./support/analyses { Finding, findings, mean }
import ./support/samples {
  chances, fill_study, hiding, hiding_answers, noisy, normals, shuffled, uniform,
}
import ./support/studies { Report, few_tables }

// Returns the share with a job.
fn employment(has_marks: Bool, edit rng: Rng) -> List<Pooled> {
  has_job = chances(2000, 0.6, edit rng)
  is_empty = chances(2000, 0.3, edit rng)
  job = hiding_answers("job", has_job, row => is_empty[row] or (has_job[row] and rng.chance(0.4)))
  pay = hiding(
    "pay",
    noisy(List.filled(2000, 40.0), 5.0, edit rng),
    row => is_empty[row] or not has_job[row],
  )
    .inapplicable_where(row => has_marks and not is_empty[row] and not has_job[row])
    .applies_when("job", :labels(["yes"]))

  [fill_study([job, pay], edit rng).pool(completed => mean(completed, "job", _ => true))]
}

// Pay applies to those who have a job, or to those whose hours are above 0. That answer is lost by
// the pay's value, and where a pay is marked.
fn any_questionnaire(edit rng: Rng) -> List<Finding> {
  size = rng.between(1000, 3000)
  hours = normals(size, edit rng)
  wage = normals(size, edit rng)
  pay = List.filled_by(size, row => hours[row] + wage[row])
  is_empty = chances(size, uniform(0.1, 0.5, edit rng), edit rng)
  (has_marks, has_labels) = (rng.chance(0.5), rng.chance(0.5))
  losses = List.filled_by(3, _ => uniform(0.0, 0.5, edit rng))
  is_lost = List.filled_by(
    size,
    row => is_empty[row]
      or rng.chance(
        if hours[row] >= 0.0 {
          losses[Int(pay[row] > 0.8)]
        } else if has_marks {
          losses[2]
        } else {
          0.0
        }
      ),
  )

  asked = hiding("pay", pay, row => is_empty[row] or hours[row] < 0.0)
    .inapplicable_where(row => has_marks and not is_empty[row] and hours[row] < 0.0)

  var columns: List<Column> = if has_labels {
    [
      hiding_answers("work", hours.map(x => x >= 0.0), row => is_lost[row]),
      asked.applies_when("work", :labels(["yes"])),
    ]
  } else {
    [hiding("work", hours, row => is_lost[row]), asked.applies_when("work", :range(0, none))]
  }

  for at in 0..rng.below(3) {
    columns.push(
      hiding("other {at}", noisy(hours, 1.0, edit rng), row => is_empty[row] or rng.chance(0.1))
    )
  }

  answers = fill_study(shuffled(columns, edit rng), edit rng, few_tables)
    .pool_each(completed => [mean(completed, "work", _ => true), mean(completed, "pay", _ => true)])

  findings(answers, [if has_labels { 0.5 } else { 0.0 }, (2.0 / math.pi).sqrt()])
}

fn main() -> u8 {
  var report = Report.new()
  report.check_case("marked pay", 0.6, 0.01, (edit rng) => employment(true, edit rng))
  report.check_case("missing pay", 0.6, 0.01, (edit rng) => employment(false, edit rng))
  report.check_kind("any questionnaire", (edit rng) => any_questionnaire(edit rng))
  report.exit_code()
}
