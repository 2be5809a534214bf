// What a deciding gap learns from the columns that it decides, and what it doesn't.

import impute { Cell, Column, Completed, Estimate, Imputation, Options }
import random
import ../data/lists { indexes }
import ../test/support/samples { fill, hiding, whole }
import ./helpers { expect_truth, values_of }

const quick = Options { tables: 4, rounds: 3 }

fn column_by(name: Str, size: Size, cell: fn(Int) -> Cell) -> Column {
  Column { name, cells: List.filled_by(size, cell) }
}

// Hides a fifth of the labels.
fn with_gaps(name: Str, truth: [Text]) -> Column {
  column_by(name, truth.size, row => if row % 5 == 0 { :missing } else { :label(truth[row]) })
}

// Returns each table's share of the column's filled cells that pass a test.
fn shares(imputation: Imputation, name: Str, passes: fn(Int, Cell) -> Bool) -> List<F64> {
  imputation.tables.map(completed => {
    column = completed.column(name)
    filled = indexes(column.donors.size).filter(row => column.donors[row] is not none)
    F64(filled.count(row => passes(row, column.cell(row)))) / F64(filled.size)
  })
}

fn mean(values: [F64]) -> F64 { values.sum() / F64(values.size) }

test "observed values and marked cells predict the deciding column" {
  var rng = random.new(1)
  truth = List.filled_by(600, row => Text(["daily", "weekly", "never"][row % 3]))

  // The rule is enough where the answer is known, so marks may be left out there.
  marks_all = each(true, false)
  cigarettes = column_by("cigarettes", 600, row => match row % 3 {
    0 => :number(F64(rng.between(70, 140)))
    1 => :number(F64(rng.between(1, 10)))
    else => if marks_all or row % 5 == 0 { :inapplicable } else { :missing }
  }).applies_when("smoking", :labels(["daily", "weekly"]))

  imputation = fill([with_gaps("smoking", truth), cigarettes])
  expect shares(imputation, "smoking", (row, cell) => cell == :label(truth[row]))
    .all(share => share >= 0.95)
}

test "so does a cell that's marked where its rule holds" {
  truth = List.filled_by(600, row => Text(["paid", "volunteer", "none"][row % 3]))
  pay = column_by("pay", 600, row => match row % 3 {
    0 => :number(F64(row))
    1 => :inapplicable
    else => :missing
  }).applies_when("job", :labels(["paid", "volunteer"]))

  imputation = fill([with_gaps("job", truth), pay], quick)
  expect shares(imputation, "job", (row, cell) => row % 3 == 2 or cell == :label(truth[row]))
    .all(share => share == 1.0)
}

test "a cell that another condition skips says nothing about the deciding gap" {
  var rng = random.new(1)
  is_female = List.filled_by(6000, _ => rng.chance(0.5))
  ages = List.filled_by(
    6000,
    row => F64(if row % 5 == 0 { rng.between(50, 80) } else { rng.between(15, 80) }),
  )
  pregnant = column_by("pregnant", 6000, row => if is_female[row] and ages[row] < 50.0 {
    :label("{rng.chance(0.1)}")
  } else {
    :missing
  })
    .applies_when("sex", :labels(["f"]))
    .applies_when("age", :range(15, 49))

  heights = is_female.map(female => rng.normal() + (if female { 0.0 } else { 1.0 }))
  sex = with_gaps("sex", is_female.map(female => Text(if female { "f" } else { "m" })))
  imputation =
    fill([sex, whole("age", ages), whole("height", heights), pregnant], Options { rounds: 1 })
  expect mean(shares(imputation, "sex", (_, cell) => cell == :label("f"))).is_near(0.5, 0.03)
}

test "a decider of many columns follows its row, in whatever patterns they're lost and marked" {
  set_time_limit(120s)
  var rng = random.new(1)
  truth = List.filled_by(2000, _ => Text(if rng.chance(0.6) { "yes" } else { "no" }))
  hint = whole("hint", truth.map(job => rng.float() + (if job == "yes" { 2.0 } else { 0.0 })))

  // Without the hint, the marks have to give the answer.
  has_hint = each(true, false)
  var columns: List<Column> = [with_gaps("job", truth), Column { ..hint, is_predictor: has_hint }]
  for at in 0..12 {
    columns.push(
      column_by("answer {at}", 2000, row => if rng.chance(0.3) {
        :missing
      } else if truth[row] == "no" {
        if has_hint { :missing } else { :inapplicable }
      } else {
        :number(rng.normal())
      }).applies_when("job", :labels(["yes"]))
    )
  }

  imputation = fill(columns, quick)
  expect shares(imputation, "job", (row, cell) => cell == :label(truth[row]))
    .all(share => share == 1.0)
}

// A job is asked about from 16 to 69, and marked inapplicable at both ends. 30% of ages are lost.
fn census(edit rng: random.Rng) -> List<Column> {
  ages = List.filled_by(300, _ => F64(rng.between(0, 85)))
  jobs = column_by("job", 300, row => {
    if 16.0 <= ages[row] <= 69.0 { :label("{rng.chance(0.7)}") } else { :inapplicable }
  })

  [
    whole("savings", ages.map(age => age / 25.0 + rng.normal())),
    hiding("age", ages, _ => rng.chance(0.3)),
    jobs.applies_when("age", :range(16, 69)),
  ]
}

// The mean age, and the shares who are children and of working age.
fn age_profile(completed: Completed) -> List<Estimate> {
  ages = values_of(completed, "age")
  [
    impute.mean(completed.column("age").numbers()),
    impute.mean(ages.map(age => some(if age < 16.0 { 1.0 } else { 0.0 }))),
    impute.mean(ages.map(age => some(if 16.0 <= age <= 69.0 { 1.0 } else { 0.0 }))),
  ]
}

test "a marked cell sends a deciding number outside the range, past either end" {
  set_time_limit(120s)
  var rng = random.new(1)
  options = Options { tables: 10, rounds: 1 }
  studies =
    List.filled_by(600, seed => fill(census(edit rng), options, seed).pool_each(age_profile))
  expect_truth(studies.map(pooled => pooled[0]), 42.5, 0.3)
  expect_truth(studies.map(pooled => pooled[1]), 16.0 / 86.0, 0.01)
  expect_truth(studies.map(pooled => pooled[2]), 54.0 / 86.0, 0.01)
}

test "people who answered nothing get a job as often as those who answered have one" {
  job = column_by("job", 1200, row => match row {
    0..=199 => :label("yes")
    400..=799 => :label("no")
    else => :missing
  })

  pay = column_by("pay", 1200, row => if row < 400 {
    :number(F64(30 + row % 20))
  } else {
    :missing
  }).applies_when("job", :labels(["yes"]))

  tables =
    fill([job, Column { ..pay, is_predictor: each(true, false) }], seed: each(1, 2, 3)).tables
  jobs =
    tables.sum(completed => completed.column("job").labels()[800..].count(label => label == "yes"))
  expect 0.45 <= F64(jobs) / (20.0 * 400.0) <= 0.55
}

test "a mark gives the answer away where the rule's other condition holds" {
  is_female = List.filled_by(2400, row => row / 80 % 2 == 0)
  is_fertile = List.filled_by(2400, row => 15 <= row % 80 <= 49)
  columns = [
    column_by("age", 2400, row => :number(F64(row % 80))),
    column_by("score", 2400, row => :number(F64(row * 37 % 101))),
    column_by("sex", 2400, row => if row % 3 == 0 {
      :missing
    } else {
      :label(if is_female[row] { "f" } else { "m" })
    }),
    column_by("pregnant", 2400, row => if is_female[row] and is_fertile[row] {
      :label("no")
    } else {
      :inapplicable
    })
      .applies_when("sex", :labels(["f"]))
      .applies_when("age", :range(15, 49)),
  ]

  men = List.filled_by(800, i => 3 * i).filter(row => is_fertile[row] and not is_female[row])
  expect men.size == 175

  tables = fill(columns, seed: each(1, 2, 3)).tables
  wrong =
    tables.sum(completed => men.count(row => completed.column("sex").cell(row) == :label("f")))
  expect F64(wrong) / (20.0 * 175.0) < 0.02
}
