// Fills a large survey that has a chain of skip rules, and checks the rules and the pooled answers.

import impute { Column, Options, Table }
import random

const rows = 100_000

fn is_working_age(age: F64) -> Bool { 16.0 <= age <= 69.0 }

fn main() {
  var rng = random.new(1)
  ages = List.filled_by(rows, _ => F64(rng.between(0, 85)))
  has_job = ages.map(age => is_working_age(age) and rng.chance(0.7))

  // Whoever loses an answer also loses those that it decides.
  loses_age = ages.map(_ => rng.chance(0.1))
  loses_job = loses_age.map(is_lost => is_lost or rng.chance(0.1))
  given_ages = List<F64?>.filled_by(rows, row => if loses_age[row] { none } else { ages[row] })
  given_jobs = List<Text?>.filled_by(rows, row => {
    if loses_job[row] or not is_working_age(ages[row]) { none } else { "{has_job[row]}" }
  })

  var columns = List.filled_by(8, at => {
    values = List<F64?>.filled_by(rows, row => {
      is_given = has_job[row] and not loses_job[row] and rng.chance(0.8)
      if is_given { ages[row] + 10.0 * rng.normal() } else { none }
    })

    Column.numbers("answer {at}", values).applies_when("job", :labels(["true"]))
  })

  columns.push(Column.labels("job", given_jobs).applies_when("age", :range(16, 69)))
  columns.push(Column.numbers("age", given_ages))

  imputation = impute.fill(Table.new(columns), edit rng, Options { tables: 4, rounds: 3 })
  for completed in imputation.tables {
    (jobs, answers) = (completed.column("job").labels(), completed.column("answer 0").numbers())
    for row, age in completed.column("age").numbers() {
      is_asked = age is some(years) and is_working_age(years)
      if (jobs[row] is not none) != is_asked { panic("a job doesn't follow its rule") }
      if (answers[row] is not none) != (jobs[row] == "true") {
        panic("an answer doesn't follow its rule")
      }
    }
  }

  for at in 0..8 {
    pooled = imputation.pool(completed => impute.mean(completed.column("answer {at}").numbers()))
    if not pooled.value.is_near(42.5, 0.4) { panic("a pooled mean is far from the truth") }
  }
}
