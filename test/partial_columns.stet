// Answers come out right when a column applies to only some of the rows.

import impute { Column, Pooled }
import random { Rng }
import ./support/analyses { Finding, findings, slope }
import ./support/samples {
  fill_study, hiding, hiding_answers, noisy, normals, shuffled, uniform, whole,
}
import ./support/studies { Report, few_tables }

// Returns the slope of pay on y, and that of y on x among the rows that have no pay.
fn half_paid(spread: F64, has_rule: Bool, edit rng: Rng) -> List<Pooled> {
  x = normals(2000, edit rng)
  y = noisy(x, 1.0, edit rng)
  pay = hiding("pay", noisy(y, spread, edit rng), row => row >= 1000)

  var columns: List<Column> = [whole("x", x), hiding("y", y, _ => rng.chance(0.3))]
  if has_rule {
    columns.push(pay.applies_when("job", :labels(["yes"])))
    columns.push(hiding_answers("job", List.filled_by(2000, row => row < 1000), _ => false))
  } else {
    columns.push(pay.inapplicable_where(row => row >= 1000))
  }

  fill_study(columns, edit rng).pool_each(completed => [
    slope(completed, "pay", "y", row => row < 1000),
    slope(completed, "y", "x", row => row >= 1000),
  ])
}

// Up to three columns follow y, each in rows of its own, and up to four more say nothing about it.
// The first is marked, or is skipped by a job that may be lost with it. Its rows may also have
// their own slope of y on x.
fn any_design(edit rng: Rng) -> List<Finding> {
  size = rng.between(1000, 3000)
  x = normals(size, edit rng)
  share = uniform(0.15, 0.85, edit rng)
  is_paid = x.map(_ => rng.chance(share))
  (has_rule, pay_loss) = (rng.chance(0.5), if rng.chance(0.5) { 0.0 } else { 0.15 })

  // With two slopes, a lost job would follow the product of x and y, which isn't in the table.
  loses_job = has_rule and pay_loss > 0.0
  paid_slope = if loses_job or rng.chance(0.5) { 1.0 } else { uniform(-1.0, 2.0, edit rng) }
  y = List.filled_by(
    size,
    row => (if is_paid[row] { paid_slope } else { 1.0 }) * x[row] + rng.normal(),
  )

  (low_loss, high_loss) = (uniform(0.15, 0.45, edit rng), uniform(0.15, 0.45, edit rng))
  var columns: List<Column> = [
    whole("x", x),
    hiding("y", y, row => rng.chance(if x[row] < 0.0 { low_loss } else { high_loss })),
  ]

  is_lost = x.map(_ => rng.chance(pay_loss))
  pay = hiding(
    "pay",
    noisy(y, uniform(0.3, 1.5, edit rng), edit rng),
    row => is_lost[row] or not is_paid[row],
  )
  if not has_rule {
    columns.push(pay.inapplicable_where(row => not is_paid[row]))
  } else {
    columns.push(pay.applies_when("job", :labels(["yes"])))
    columns.push(hiding_answers("job", is_paid, row => is_lost[row]))
  }

  for at in 0..rng.below(3) { columns.push(partial("follows y {at}", y, edit rng)) }
  for at in 0..rng.below(5) { columns.push(partial("follows x {at}", x, edit rng)) }

  answers = fill_study(shuffled(columns, edit rng), edit rng, few_tables).pool_each(completed => {
    pays = completed.column("pay").numbers()
    [
      slope(completed, "pay", "y", _ => true),
      slope(completed, "y", "x", row => pays[row] is not none),
      slope(completed, "y", "x", row => pays[row] is none),
    ]
  })

  findings(answers, [1.0, paid_slope, 1.0])
}

// Four columns follow y, and their blanks make up to 16 patterns.
fn many_patterns(edit rng: Rng) -> List<Finding> {
  x = normals(2000, edit rng)
  y = noisy(x, 1.0, edit rng)
  columns = [whole("x", x), hiding("y", y, _ => rng.chance(0.3))]
    + List.filled_by(4, at => partial("{at}", y, edit rng))
  answers = fill_study(columns, edit rng, few_tables).pool_each(completed => [
    slope(completed, "0", "y", _ => true),
    slope(completed, "y", "x", _ => true),
  ])

  findings(answers, [1.0, 1.0])
}

// Makes a column that follows these values, and is marked inapplicable in some rows.
fn partial(name: Str, values: [F64], edit rng: Rng) -> Column {
  share = uniform(0.2, 0.8, edit rng)
  is_blank = values.map(_ => rng.chance(share))
  hiding(name, noisy(values, 1.0, edit rng), row => is_blank[row])
    .inapplicable_where(row => is_blank[row])
}

fn main() -> u8 {
  var report = Report.new()
  report.check_case("marked pay", 1.0, 0.02, (edit rng) => half_paid(1.0, false, edit rng))
  report.check_case("close pay", 1.0, 0.02, (edit rng) => half_paid(0.3, false, edit rng))
  report.check_case("skipped pay", 1.0, 0.02, (edit rng) => half_paid(1.0, true, edit rng))
  report.check_kind("any design", (edit rng) => any_design(edit rng))
  report.check_kind("many patterns", (edit rng) => many_patterns(edit rng))
  report.exit_code()
}
