// Simulates many studies, and judges their pooled answers. Tests aren't optimized, and would take
// too long over these, so they're scripts.

import impute { Cell, Column, Completed, Estimate, Imputation, Options, Pooled, Table }
import math
import random { Rng }

pub fn normals(size: Size, edit rng: Rng) -> List<F64> { List.filled_by(size, _ => rng.normal()) }

pub fn noisy(values: [F64], spread: F64, edit rng: Rng) -> List<F64> {
  values.map(value => value + spread * rng.normal())
}

pub fn chances(size: Size, chance: F64, edit rng: Rng) -> List<Bool> {
  List.filled_by(size, _ => rng.chance(chance))
}

// Makes a column of these values, with some of its rows missing.
pub fn hiding(name: Str, values: [F64], is_hidden: fn(Int) -> Bool) -> Column {
  Column {
    name,
    cells: List.filled_by(values.size, row => if is_hidden(row) {
      Cell.missing
    } else {
      :number(values[row])
    }),
  }
}

pub fn whole(name: Str, values: [F64]) -> Column { hiding(name, values, _ => false) }

// The same, for answers of yes or no.
pub fn hiding_answers(name: Str, answers: [Bool], is_hidden: fn(Int) -> Bool) -> Column {
  Column.labels(name, List<Text?>.filled_by(answers.size, row => if is_hidden(row) {
    none
  } else if answers[row] {
    "yes"
  } else {
    "no"
  }))
}

pub fn fill(columns: List<Column>, edit rng: Rng, options: Options = Options {}) -> Imputation {
  imputation = impute.fill(Table.new(columns), edit rng, options)
  if not imputation.unfilled.is_empty() { panic("a column was reported") }
  imputation
}

// Returns a column's numbers, or 1 for yes and 0 for no.
fn scores(completed: Completed, name: Str) -> List<F64?> {
  column = completed.column(name)
  List<F64?>.filled_by(column.donors.size, row => match column.cell(row) {
    :number(x) => x
    :label(label) => if label == "yes" { 1.0 } else { 0.0 }
    :missing | :inapplicable => none
  })
}

// A mean, or the share who said yes, in the chosen rows where the column applies.
pub fn mean(completed: Completed, name: Str, is_chosen: fn(Int) -> Bool) -> Estimate {
  all = scores(completed, name)
  impute.mean(List.filled_by(all.size, row => if is_chosen(row) { all[row] } else { none }))
}

// The least-squares slope of y on x, in the chosen rows where both apply.
pub fn slope(completed: Completed, y: Str, x: Str, is_chosen: fn(Int) -> Bool) -> Estimate {
  (all_xs, all_ys) = (scores(completed, x), scores(completed, y))
  rows = List
    .filled_by(all_xs.size, row => row)
    .filter(row => is_chosen(row) and all_xs[row] is not none and all_ys[row] is not none)

  xs = centered(rows.filter_map(row => all_xs[row]))
  ys = centered(rows.filter_map(row => all_ys[row]))
  value = math.dot(xs, ys) / math.dot(xs, xs)
  degrees_of_freedom = F64(xs.size - 2)
  noise = math.sum_of_pairs(xs, ys, (a, b) => (b - value * a).powi(2)) / degrees_of_freedom
  Estimate { value, variance: noise / math.dot(xs, xs), degrees_of_freedom }
}

fn centered(values: [F64]) -> List<F64> {
  center = math.sum(values) / F64(values.size)
  values.map(value => value - center)
}

fn holds(pooled: Pooled, truth: F64) -> Bool {
  (low, high) = pooled.interval()
  low <= truth <= high
}

// Prints each verdict, and remembers whether any was bad.
pub type Report { has_failed: Bool }

pub fn Report.new() -> Report { Report { has_failed: false } }

pub fn Report.exit_code(self) -> u8 {
  if @has_failed { 1 } else { 0 }
}

fn Report.add(edit self, is_right: Bool, finding: Str) {
  Console.print("{if is_right { "right" } else { "WRONG" }}: {finding}")
  if not is_right { @has_failed = true }
}

// Each study makes some estimates of one truth. For each of those, the average has to be near the
// truth, and at least 90% of the 95% intervals have to hold it.
pub fn Report.check_case<E>(
  edit self,
  name: Str,
  truth: F64,
  tolerance: F64,
  study: fn(edit Rng) -> List<Pooled> fails E,
) fails E {
  var rng = random.new(1)
  studies = List.filled_by(200, _ => study(edit rng))
  for at in 0..studies[0].size {
    average = studies.sum(pooled => pooled[at].value) / F64(studies.size)
    share = F64(studies.count(pooled => holds(pooled[at], truth))) / F64(studies.size)
    @add(
      average.is_near(truth, tolerance) and share >= 0.9,
      "{name}, estimate {at}, averages {average.to_fixed(3)}, and {share} of its intervals hold {truth}",
    )
  }
}

// A pooled answer, and what it should be.
pub data Finding { pooled: Pooled, truth: F64 }

pub fn findings(answers: [Pooled], truths: [F64]) -> List<Finding> {
  List.filled_by(answers.size, at => Finding { pooled: answers[at], truth: truths[at] })
}

// Intervals allow for there being few tables, and this leaves time for more studies.
pub const few_tables = Options { tables: 8 }

// Each study draws a design of its own. For each of their findings, about 95% of the intervals have
// to hold the truth, and the average error has to be a small part of a standard error.
pub fn Report.check_kind<E>(edit self, name: Str, study: fn(edit Rng) -> List<Finding> fails E)
    fails E {
  var rng = random.new(1)
  studies = List.filled_by(600, _ => study(edit rng))
  for at in 0..studies[0].size {
    found = studies.map(all => all[at])
    bias = found.sum(one => (one.pooled.value - one.truth) / one.pooled.standard_error())
      / F64(found.size)
    share = F64(found.count(one => holds(one.pooled, one.truth))) / F64(found.size)
    @add(
      bias.abs() <= 0.3 and 0.92 <= share <= 0.98,
      "{name}, estimate {at}, is {bias.to_fixed(2)} standard errors off, and {share.to_fixed(3)} of its intervals hold",
    )
  }
}

pub fn uniform(low: F64, high: F64, edit rng: Rng) -> F64 { low + (high - low) * rng.float() }

pub fn shuffled(take columns: List<Column>, edit rng: Rng) -> List<Column> {
  rng.shuffle(edit columns)
  columns
}
