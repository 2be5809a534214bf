// Analyses of completed tables, and of how often their pooled intervals hold the truth, for the
// tests in tests/ and the scripts in test/.

import impute { Completed, Estimate, Pooled }
import math

// Returns a column's numbers, or 1 for yes and 0 for no.
fn scores(completed: Completed, name: Str) -> List<F64?> {
  column = completed.column(name)
  List<F64?>.filled_by(column.donors.size, row => match column.cell(row) {
    :number(x) => x
    :label(label) => if label == "yes" { 1.0 } else { 0.0 }
    :inapplicable => none
    :missing => panic("a gap was left unfilled")
  })
}

// A mean, or the share who said yes, in the chosen rows where the column applies.
pub fn mean(completed: Completed, name: Str, is_chosen: fn(Int) -> Bool) -> Estimate {
  all = scores(completed, name)
  impute.mean(List.filled_by(all.size, row => if is_chosen(row) { all[row] } else { none }))
}

// The least-squares slope of y on x, in the chosen rows where both apply.
pub fn slope(completed: Completed, y: Str, x: Str, is_chosen: fn(Int) -> Bool) -> Estimate {
  pairs = where_both(scores(completed, x), scores(completed, y), is_chosen)
  (xs, ys) = (centered(pairs.0), centered(pairs.1))
  value = math.dot(xs, ys) / math.dot(xs, xs)
  degrees_of_freedom = F64(xs.size - 2)
  noise = math.sum_of_pairs(xs, ys, (a, b) => (b - value * a).powi(2)) / degrees_of_freedom
  Estimate { value, variance: noise / math.dot(xs, xs), degrees_of_freedom }
}

pub fn correlation(first: [F64], second: [F64]) -> F64 {
  (xs, ys) = (centered(first), centered(second))
  math.dot(xs, ys) / (math.dot(xs, xs) * math.dot(ys, ys)).sqrt()
}

// Returns two columns' numbers in the chosen rows where both apply.
pub fn where_both(
  first: [F64?],
  second: [F64?],
  is_chosen: fn(Int) -> Bool,
) -> (List<F64>, List<F64>) {
  var xs = List<F64>(), ys = List<F64>()
  for row, value in first {
    if is_chosen(row) and value is some(x) and second[row] is some(y) {
      xs.push(x)
      ys.push(y)
    }
  }

  (xs, ys)
}

pub fn centered(values: [F64]) -> List<F64> {
  center = math.sum(values) / F64(values.size)
  values.map(value => value - center)
}

// A pooled answer, and what it should be.
pub data Finding { pooled: Pooled, truth: F64 }

// Pairs each answer with its own truth.
pub fn findings(answers: [Pooled], truths: [F64]) -> List<Finding> {
  List.filled_by(answers.size, at => Finding { pooled: answers[at], truth: truths[at] })
}

// Returns the share of these 95% intervals that hold their truths.
pub fn coverage(found: [Finding]) -> F64 {
  hits = found.count(one => {
    (low, high) = one.pooled.interval()
    low <= one.truth <= high
  })

  F64(hits) / F64(found.size)
}

// The same, for studies that all have one truth.
pub fn coverage_of(studies: [Pooled], truth: F64) -> F64 {
  coverage(studies.map(pooled => Finding { pooled, truth }))
}
