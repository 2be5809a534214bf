// What a caller can rely on for values that are kept back.

import impute { Column, Imputation, Options, Shortage, Table }
import random
import ../test/support/samples { fill, hiding, whole }
import ./helpers { cells_of, donors_of, pay_of, values_of, written }

const two_donors = Options { tables: 200, min_donors: 2 }

fn keeping(column: Column, rows: [Int]) -> Column { column.kept_back_where(row => rows.has(row)) }

// Fills a table in which every column has enough donors.
fn fill_all(columns: List<Column>) -> Imputation {
  imputation = fill(columns, two_donors)
  expect imputation.unfilled.is_empty()
  imputation
}

test "a kept-back value stays where it is, and is never lent" {
  pay = Column { ..written("pay", "30 40 5000 ? ?"), is_predictor: each(true, false) }
  imputation = fill_all([keeping(pay, [2])])
  expect donors_of(imputation, "pay", 2).is_empty()
  expect donors_of(imputation, "pay", each(3, 4)) == [0, 1]
  expect imputation.tables.all(completed => values_of(completed, "pay")[2] == 5000.0)
}

test "an equal value in another row is still lent" {
  imputation = fill_all([keeping(written("pay", "30 40 40 ?"), [2])])
  expect donors_of(imputation, "pay", 3) == [0, 1]
  expect imputation.tables.any(completed => values_of(completed, "pay")[3] == 40.0)
}

test "labels can be kept back, and a second choice adds to the first" {
  town = keeping(written("town", "a a b c ? ?"), [3])
  gap = each(4, 5)
  expect donors_of(fill_all([town]), "town", gap) == [0, 1, 2]

  imputation = fill_all([keeping(town, [2])])
  expect donors_of(imputation, "town", gap) == [0, 1]
  for completed in imputation.tables {
    expect completed.column("town").cells() == cells_of("a a b c a a")
  }
}

test "choosing a blank cell does nothing" {
  imputation = fill_all([keeping(written("pay", "30 40 50 ? -"), [2, 3, 4])])
  for completed in imputation.tables {
    pay = completed.column("pay")
    expect pay.donors[3] is some(0 | 1) and pay.cell(4) is :inapplicable
  }
}

test "the row's other columns still lend" {
  imputation =
    fill_all([written("age", "20 30 40 ?"), keeping(written("pay", "30 40 5000 ?"), [2])])
  expect donors_of(imputation, "pay", 3) == [0, 1]
  expect donors_of(imputation, "age", 3).has(2)
}

test "a kept-back value decides its row's other cells" {
  job = keeping(written("job", "yes yes yes no no ?"), [2, 3])
  imputation = fill_all([job, pay_of("30 40 ? ? ? ?")])
  expect donors_of(imputation, "job", 5) == [0, 1, 4]
  for completed in imputation.tables {
    pay = completed.column("pay")
    expect pay.donors[2] is some(0 | 1) and pay.cells()[3..5] == cells_of("- -")
  }
}

test "a kept-back value shows that its rule holds, and its deciding gap borrows from a donor" {
  job = keeping(written("job", "yes yes no no ?"), [0])
  imputation = fill_all([job, keeping(pay_of("30 40 ? ? 5000"), [4])])
  expect donors_of(imputation, "job", 4) == [1]
}

test "a table is refused if only a kept-back value would fit a deciding gap" {
  job = keeping(written("job", "yes no no ?"), [0])
  expect Table.new([job, pay_of("30 ? ? 40")]) fails :cannot_apply("pay", 3)
}

test "a kept-back value doesn't count as a donor" {
  pay = written("pay", "30 40 5000 ?")
  (rows, donors) = each(([1, 2].list(), 1), ([0, 1, 2].list(), 0))
  imputation = fill([keeping(pay, rows)], two_donors)
  expect imputation.unfilled == [Shortage { column: "pay", donors, gaps: 1 }]
  expect imputation.tables.all(completed => completed.column("pay").cells() == pay.cells)
}

test "a kept-back value still predicts the other columns, even if its own has no donors" {
  x = List.filled_by(200, row => F64(row))
  keeps_all = each(false, true)
  y = whole("y", x.map(value => 2.0 * value)).kept_back_where(row => keeps_all or row % 5 == 0)
  imputation = fill([hiding("x", x, row => row % 5 == 0), y])
  expect imputation.unfilled.is_empty()
  for completed in imputation.tables {
    for row, value in values_of(completed, "x") { expect (value - F64(row)).abs() <= 10.0 }
  }
}

fn usual_pay(age: F64) -> F64 { 20.0 + age / 2.0 }

// Returns how far a study's filled pays are from the usual ones, on average.
fn pay_error(seed: Int) -> F64 {
  var rng = random.new(seed)
  ages = List.filled_by(300, row => if row == 0 { 30.0 } else { F64(rng.between(18, 70)) })
  var pays = ages.map(age => usual_pay(age) + 5.0 * rng.normal())
  pays[0] = 5000.0

  pay = keeping(hiding("pay", pays, row => row > 0 and row % 3 == 0), [0])
  var errors = List<F64>()
  for completed in fill([whole("age", ages), pay], seed: seed).tables {
    filled = values_of(completed, "pay")
    for row in 3..300 by 3 { errors.push((filled[row] - usual_pay(ages[row])).abs()) }
  }

  errors.sum() / F64(errors.size)
}

test "one huge pay that's kept back doesn't spoil the match for the gaps" {
  expect List.filled_by(100, seed => pay_error(seed)).sum() / 100.0 < 4.5
}

// Returns y's donors in each table, when its row 1 has this value and is kept back.
fn donors_beside(kept: F64) -> List<List<Size?>> {
  var rng = random.new(1)
  x = List.filled_by(100, _ => rng.normal())
  var y = x.map(value => value + rng.normal())
  y[1] = kept

  imputation = fill([whole("x", x), keeping(hiding("y", y, row => row % 4 == 0), [1])])
  imputation.tables.map(completed => copy completed.column("y").donors)
}

test "a column's gaps get the same donors, however large its kept-back value is" {
  expect donors_beside(each(5000.0, -1e200, F64.max_value())) == donors_beside(0.0)
}

// Returns both columns' donors in each table, when both have gaps and y's row 1 is kept back.
fn all_donors_beside(kept: F64, seed: Int) -> List<List<Size?>> {
  var y = List.filled_by(100, row => F64(2 * row + 37 * row % 11))
  y[1] = kept

  columns = [
    hiding("x", row_numbers(100), row => row % 5 == 0),
    keeping(hiding("y", y, row => row % 7 == 0), [1]),
  ]

  fill(columns, seed: seed).tables
    .flat_map(completed => completed.columns.map(column => copy column.donors))
}

test "so do the other columns' gaps, however huge it is" {
  seed = each(1..=5)
  expect all_donors_beside(each(-1e200, 1e300), seed) == all_donors_beside(5000.0, seed)
}

// x is the row's number and y is twice that, apart from the rows where y is changed and kept back.
fn with_outliers(x: [F64], outliers: [(Int, F64)], lacks_x: fn(Int) -> Bool) -> Imputation {
  var y = x.map(value => 2.0 * value)
  for (row, value) in outliers { y[row] = value }
  fill([hiding("x", x, lacks_x), keeping(whole("y", y), outliers.map(((row, _)) => row))])
}

fn row_numbers(size: Size) -> List<F64> { List.filled_by(size, row => F64(row)) }

test "a huge kept-back value predicts its own row, and no other" {
  huge = each(5000.0, -1e200, F64.max_value())
  outliers = [(50, huge), (101, -huge), (151, huge)]
  for completed in with_outliers(row_numbers(200), outliers, row => row % 5 == 0).tables {
    for row, value in values_of(completed, "x") {
      expected = if row != 50 { F64(row) } else if huge > 0.0 { 199.0 } else { 0.0 }
      expect (value - expected).abs() <= 10.0
    }
  }
}

test "a group of huge values that are kept back predict each other's rows" {
  x = row_numbers(200) + row_numbers(40).map(value => 1000.0 + value)
  outliers = List.filled_by(40, i => (200 + i, 2.0 * x[200 + i]))
  for completed in with_outliers(x, outliers, row => row % 5 == 2).tables {
    for row, value in values_of(completed, "x") { expect (value - x[row]).abs() <= 10.0 }
  }
}

test "a row with a huge kept-back value still lends its other columns" {
  var rng = random.new(1)
  x = row_numbers(200)
  pays = List.filled_by(200, row => if row % 10 == 1 { 5000.0 } else { 40.0 + rng.normal() })
  pay = whole("pay", pays).kept_back_where(row => row % 10 == 1)
  imputation = fill([whole("x", x), hiding("y", x, row => row == 100), pay])
  expect donors_of(imputation, "y", 100).has(101)
}
