import impute { Cell, Column, Completed, Imputation, Options, Pooled, Table }
import math
import random

pub fn fill(columns: List<Column>, options: Options = Options {}, seed: Int = 1) -> Imputation {
  var rng = random.new(seed)
  impute.fill(Table.new(columns), edit rng, options)
}

// Makes a column of these values, with some of its rows missing.
pub fn hiding(name: Str, values: [F64], is_hidden: fn(Int) -> Bool) -> Column {
  Column.numbers(name, List.filled_by(values.size, row => if is_hidden(row) {
    none
  } else {
    some(values[row])
  }))
}

pub fn whole(name: Str, values: [F64]) -> Column { hiding(name, values, _ => false) }

pub fn values_of(completed: Completed, name: Str) -> List<F64> {
  completed.column(name).numbers().map(value => value else panic("no cell is inapplicable"))
}

// Returns the rows that a cell borrowed from in any of the tables.
pub fn donors_of(imputation: Imputation, name: Str, row: Int) -> List<Size> {
  Set.of(imputation.tables.filter_map(completed => completed.column(name).donors[row]))
    .keys()
    .sorted()
}

pub fn centered(values: [F64]) -> List<F64> {
  mean = math.sum(values) / F64(values.size)
  values.map(value => value - mean)
}

// Makes a column from words, where ? is missing, - is inapplicable, and the rest are values.
pub fn written(name: Str, words: Str) -> Column { Column { name, cells: cells_of(words) } }

pub fn cells_of(words: Str) -> List<Cell> {
  words.words().map(word => match word {
    "?" => Cell.missing
    "-" => :inapplicable
    else => if word.to_float() is some(x) { :number(x) } else { :label(word) }
  })
}

// A column of pay, which applies when job is yes.
pub fn pay_of(words: Str) -> Column { written("pay", words).applies_when("job", :labels(["yes"])) }

// Expects many studies to average near the truth, and their 95% intervals to hold it about as
// often.
pub fn expect_truth(studies: [Pooled], truth: F64, tolerance: F64) {
  count = F64(studies.size)
  expect (studies.sum(pooled => pooled.value) / count).is_near(truth, tolerance)
  hits = studies.map(pooled => pooled.interval()).count(((low, high)) => low <= truth <= high)
  expect 0.92 <= F64(hits) / count <= 0.98
}
