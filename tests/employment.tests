// Pooled answers from a survey that asks about pay only if someone has a job.

import impute { Cell, Column, Completed, Estimate, Options }
import random { Rng }
import ../test/support/samples { fill, whole }
import ./helpers { expect_truth }

const true_share = 0.736
const true_pay = 40.37

// A random 15% lose both job and pay, and another 20% of the pays are lost. With `marks`, a pay is
// marked inapplicable where the job is known to be no. Every other blank is given as missing.
fn survey(marks: Bool, edit rng: Rng) -> List<Column> {
  var ages = List<F64>(), jobs = List<Cell>(), pays = List<Cell>()
  for _ in 0..300 {
    age = F64(rng.between(18, 70))
    has_job = rng.chance(if age < 60.0 { 0.85 } else { 0.3 })
    loses_both = rng.chance(0.15)
    ages.push(age)
    jobs.push(
      if loses_both {
        :missing
      } else {
        :label(if has_job { "yes" } else { "no" })
      }
    )
    pays.push(
      if loses_both {
        :missing
      } else if not has_job {
        if marks { :inapplicable } else { :missing }
      } else if rng.chance(0.2) {
        :missing
      } else {
        :number(20.0 + age / 2.0 + 5.0 * rng.normal())
      }
    )
  }

  [
    Column { name: "pay", cells: pays }.applies_when("job", :labels(["yes"])),
    Column { name: "job", cells: jobs },
    whole("age", ages),
  ]
}

fn share_and_pay(completed: Completed) -> List<Estimate> {
  has_job = completed.column("job").labels().map(job => some(if job == "yes" { 1.0 } else { 0.0 }))
  [impute.mean(has_job), impute.mean(completed.column("pay").numbers())]
}

test "the share with a job and the mean pay come out right, and so do their intervals" {
  set_time_limit(120s)
  (marks, options) = each((false, Options {}), (true, Options { tables: 8, rounds: 2 }))
  var rng = random.new(7)
  studies = List.filled_by(
    600,
    seed => fill(survey(marks, edit rng), options, seed).pool_each(share_and_pay),
  )
  expect_truth(studies.map(pooled => pooled[0]), true_share, 0.01)
  expect_truth(studies.map(pooled => pooled[1]), true_pay, 0.2)
}
