// Combines the estimates from several completed tables, by Rubin's rules.

import ./student

// What an analysis found in one completed table, as if nothing had been missing.
pub data Estimate {
  value: F64,
  // The square of the standard error.
  variance: F64,
  // Such as the number of rows minus the number of coefficients. Leave it out for a large sample.
  degrees_of_freedom: F64 = F64.infinity(),
}

pub type PoolError =
  | too_few_estimates
  | invalid_estimate(Int)
  | uneven_estimates(Int)
  | too_few_values
  | variance_not_finite

pub PoolError is Shown {
  fn text(self) -> Text {
    match self {
      :too_few_estimates => "pooling needs estimates from at least two tables"
      :invalid_estimate(at) =>
        "the estimate from table {at} needs a finite value, a finite variance "
          + "that isn't negative, and positive degrees of freedom"
      :uneven_estimates(at) => "tables 0 and {at} gave different numbers of estimates"
      :too_few_values => "a mean needs at least two values"
      :variance_not_finite => "the variance of these numbers isn't finite"
    }
  }
}

// Estimates the mean of a simple random sample.
pub fn mean(values: [F64]) -> Estimate fails PoolError {
  if values.size < 2 { fail :too_few_values }
  value = average(values)
  variance = sample_variance(values, value) / F64(values.size)
  if not variance.is_finite() { fail :variance_not_finite }
  Estimate { value, variance, degrees_of_freedom: F64(values.size - 1) }
}

pub type Pooled {
  // The mean of the estimates.
  pub readonly value: F64,
  // The mean of their variances, which is the doubt that would remain with no gaps.
  pub readonly within_variance: F64,
  // How much the estimates vary from one table to the next.
  pub readonly between_variance: F64,
  // All of the doubt about `value`. With m tables, it's within + (1 + 1/m) * between.
  pub readonly variance: F64,
  // The share of `variance` that the gaps caused, from 0 to 1. Textbooks call it lambda.
  pub readonly share_from_gaps: F64,
  pub readonly degrees_of_freedom: F64,
}
  claim @variance.is_finite() and @variance >= @within_variance >= 0.0
  claim @between_variance >= 0.0 and @variance >= @within_variance + @between_variance
  claim 0.0 <= @share_from_gaps <= 1.0
  // The prover only follows rounding within a range.
  claim if 1e-50 <= @variance <= 1e50 {
    (@share_from_gaps - (1.0 - @within_variance / @variance)).abs() <= 1e-14
  }

// Gaps never make an analysis look more certain than it does in the average table.
pub spec fn keeps_doubt(pooled: Pooled, estimates: [Estimate]) -> Bool {
  pooled.variance >= pooled.within_variance
    and is_average(pooled.within_variance, estimates.map(estimate => estimate.variance))
}

// It's the plain average, or the nearest value if rounding takes that past all of them.
spec fn is_average(found: F64, values: [F64]) -> Bool {
  opaque

  plain = values.sum() / F64(values.size)
  found == plain
    or (values.has(found) and values.all(x => x <= found < plain))
    or (values.has(found) and values.all(x => plain < found <= x))
}

// The same, for each of several estimates that were made on every table.
pub spec fn each_keeps_doubt(results: [Pooled], by_table: [List<Estimate>]) -> Bool {
  (every estimates in by_table { estimates.size == results.size }) and every at, pooled in results {
    keeps_doubt(pooled, by_table.map(estimates => estimates[at]))
  }
}

// Pools one estimate from each completed table. If their degrees of freedom differ, the fewest
// count.
pub fn pool(estimates: [Estimate]) -> Pooled fails PoolError {
  // Pooling never looks more certain than the most certain of the analyses.
  claim if succeeds {
    estimates.any(estimate => result.variance >= estimate.variance)
  }

  claim if succeeds { keeps_doubt(result, estimates) }

  if estimates.size < 2 { fail :too_few_estimates }
  if estimates.find_where(estimate => not is_valid(estimate)) is some(at) {
    fail :invalid_estimate(at)
  }

  count = F64(estimates.size)
  values = estimates.map(estimate => estimate.value)
  value = average(values)
  within_variance = average_variance(estimates.map(estimate => estimate.variance))
  between_variance = sample_variance(values, value)
  from_gaps = between_variance + between_variance / count
  variance = within_variance + from_gaps
  if not variance.is_finite() { fail :variance_not_finite }

  prove within_variance >= 0.0
  prove from_gaps >= between_variance >= 0.0
  prove variance >= within_variance + between_variance

  share_from_gaps = share(from_gaps, within_variance)
  fewest =
    estimates.map(estimate => estimate.degrees_of_freedom).min() else panic("there are estimates")
  degrees_of_freedom = pooled_degrees(share_from_gaps, count, fewest)
  Pooled { value, within_variance, between_variance, variance, share_from_gaps, degrees_of_freedom }
}

// Pools every table's first estimate, then every table's second, and so on.
pub fn pool_each(by_table: [List<Estimate>]) -> List<Pooled> fails PoolError {
  claim if succeeds { each_keeps_doubt(result, by_table) }

  count = by_table.first()?.size else fail :too_few_estimates
  if by_table.find_where(estimates => estimates.size != count) is some(at) {
    fail :uneven_estimates(at)
  }

  List.filled_by(count, at => pool(by_table.map(estimates => estimates[at])))
}

fn is_valid(estimate: Estimate) -> Bool {
  estimate.value.is_finite()
    and estimate.variance.is_finite()
    and estimate.variance >= 0.0
    and estimate.degrees_of_freedom > 0.0
}

// Returns the share of `rest + part` that `part` makes up, or 0 if both are 0.
fn share(part: F64, rest: F64) -> F64 {
  proved require part >= 0.0 and rest >= 0.0 and (rest + part).is_finite()

  claim 0.0 <= result <= 1.0
  claim if 1e-50 <= rest + part <= 1e50 { (result - (1.0 - rest / (rest + part))).abs() <= 1e-14 }

  if part > 0.0 { part / (rest + part) } else { 0.0 }
}

// Barnard and Rubin's degrees of freedom (1999). Their formula takes off up to two even if the gaps
// made no difference, and then the analysis keeps its own.
fn pooled_degrees(share_from_gaps: F64, count: F64, complete: F64) -> F64 {
  if share_from_gaps == 0.0 { return complete }
  from_tables = (count - 1.0) / (share_from_gaps * share_from_gaps)
  if not complete.is_finite() { return from_tables }
  from_rows = (complete + 1.0) / (complete + 3.0) * complete * (1.0 - share_from_gaps)
  1.0 / (1.0 / from_tables + 1.0 / from_rows)
}

pub fn Pooled.standard_error(self) -> F64 { @variance.sqrt() }

// Returns the low and high ends of a confidence interval, for a level such as 0.95.
pub fn Pooled.interval(self, level: F64 = 0.95) -> (F64, F64) {
  require 0.0 < level < 1.0

  if @variance == 0.0 { return (@value, @value) }
  margin = student.critical_value(1.0 - level, @degrees_of_freedom) * @standard_error()
  (@value - margin, @value + margin)
}

// Returns the two-sided p-value for the hypothesis that the true value is `expected`.
pub fn Pooled.p_value(self, expected: F64 = 0.0) -> F64 {
  require expected.is_finite()

  if @value == expected { return 1.0 }
  student.two_sided_tail((@value - expected) / @standard_error(), @degrees_of_freedom)
}

fn average_variance(variances: [F64]) -> F64 fails PoolError {
  proved require not variances.is_empty() and variances.all(x => x >= 0.0)

  claim if succeeds { is_average(result, variances) }
  claim if succeeds { variances.any(x => x <= result) }

  total = variances.sum()
  if not total.is_finite() { fail :variance_not_finite }

  // Rounding can take an average just outside its values, even if they're all equal.
  lowest = variances.min() else panic("there are estimates")
  highest = variances.max() else panic("there are estimates")
  (total / F64(variances.size)).clamp(lowest, highest)
}

// Measuring from the lowest value makes the average of equal values exact, so that tables that
// agree have no variance between them.
fn average(values: [F64]) -> F64 {
  require not values.is_empty()

  claim if values.all(x => x.is_finite()) { values.any(x => x <= result) }

  lowest = values.min() else panic("there are values")
  var excess = 0.0
  for x in values {
    invariant if values.all(value => value.is_finite()) { excess >= 0.0 }

    excess += x - lowest
  }

  lowest + excess / F64(values.size)
}

fn sample_variance(values: [F64], center: F64) -> F64 {
  require values.size >= 2

  claim result >= 0.0 or result.is_nan()

  var squares = 0.0
  for x in values {
    invariant squares >= 0.0 or squares.is_nan()

    squares += (x - center) * (x - center)
  }

  squares / F64(values.size - 1)
}
