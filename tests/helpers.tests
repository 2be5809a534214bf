// Helpers that only the tests use. Those that the scripts use too are in test/support/.

import impute { Cell, Column, Completed, Imputation, Pooled }
import ../test/support/analyses { coverage_of }

pub fn values_of(completed: Completed, name: Str) -> List<F64> {
  completed.column(name).numbers().map(value => value else panic("no cell is inapplicable"))
}

// Returns the rows that a cell borrowed from in any of the tables.
pub fn donors_of(imputation: Imputation, name: Str, row: Int) -> List<Size> {
  Set.of(imputation.tables.filter_map(completed => completed.column(name).donors[row]))
    .keys()
    .sorted()
}

// Makes a column from words, where ? is missing, - is inapplicable, and the rest are values.
pub fn written(name: Str, words: Str) -> Column { Column { name, cells: cells_of(words) } }

pub fn cells_of(words: Str) -> List<Cell> {
  words.words().map(word => match word {
    "?" => Cell.missing
    "-" => :inapplicable
    else => if word.to_float() is some(x) { :number(x) } else { :label(word) }
  })
}

// A column of pay, which applies when job is yes.
pub fn pay_of(words: Str) -> Column { written("pay", words).applies_when("job", :labels(["yes"])) }

// Expects many studies to average near the truth, and their 95% intervals to hold it about as
// often.
pub fn expect_truth(studies: [Pooled], truth: F64, tolerance: F64) {
  expect (studies.sum(pooled => pooled.value) / F64(studies.size)).is_near(truth, tolerance)
  expect 0.92 <= coverage_of(studies, truth) <= 0.98
}
