// Makes up columns and fills them, for the tests in tests/ and the scripts in test/.

import impute { Cell, Column, Imputation, Options, Table }
import random { Rng }

pub fn normals(size: Size, edit rng: Rng) -> List<F64> { List.filled_by(size, _ => rng.normal()) }

pub fn noisy(values: [F64], spread: F64, edit rng: Rng) -> List<F64> {
  values.map(value => value + spread * rng.normal())
}

pub fn chances(size: Size, chance: F64, edit rng: Rng) -> List<Bool> {
  List.filled_by(size, _ => rng.chance(chance))
}

pub fn uniform(low: F64, high: F64, edit rng: Rng) -> F64 { low + (high - low) * rng.float() }

pub fn shuffled(take columns: List<Column>, edit rng: Rng) -> List<Column> {
  rng.shuffle(edit columns)
  columns
}

// Makes a column of these values, with some of its rows missing.
pub fn hiding(name: Str, values: [F64], is_hidden: fn(Int) -> Bool) -> Column {
  Column {
    name,
    cells: List.filled_by(values.size, row => if is_hidden(row) {
      Cell.missing
    } else {
      :number(values[row])
    }),
  }
}

pub fn whole(name: Str, values: [F64]) -> Column { hiding(name, values, _ => false) }

// The same, for answers of yes or no.
pub fn hiding_answers(name: Str, answers: [Bool], is_hidden: fn(Int) -> Bool) -> Column {
  Column.labels(name, List<Text?>.filled_by(answers.size, row => if is_hidden(row) {
    none
  } else if answers[row] {
    "yes"
  } else {
    "no"
  }))
}

pub fn fill(columns: List<Column>, options: Options = Options {}, seed: Int = 1) -> Imputation {
  var rng = random.new(seed)
  impute.fill(Table.new(columns), edit rng, options)
}

// Fills a study's table from the study's own random numbers. No column may be left unfilled.
pub fn fill_study(
  columns: List<Column>,
  edit rng: Rng,
  options: Options = Options {},
) -> Imputation {
  imputation = impute.fill(Table.new(columns), edit rng, options)
  if not imputation.unfilled.is_empty() { panic("a column was reported") }
  imputation
}

// Nine answers and a band that all follow a hidden wealth, each missing in a fifth of the rows. The
// true mean of "answer 3" is 3, and so on.
pub fn wealth_survey(rows: Size, edit rng: Rng) -> List<Column> {
  wealth = normals(rows, edit rng)
  var columns = List.filled_by(9, at => {
    values = wealth.map(x => if rng.chance(0.2) { none } else { some(F64(at) + x + rng.normal()) })
    Column.numbers("answer {at}", values)
  })

  bands =
    wealth.map(x => if rng.chance(0.2) { none } else { some("band {(x + rng.normal()).sign()}") })
  columns.push(Column.labels("band", bands))
  columns
}

// Answers that all follow a hidden number. In each column but the first, a cell is inapplicable
// with this chance, and a fifth of the other cells are missing. Every true mean is 0.
pub fn marked_survey(rows: Size, columns: Size, chance: F64, edit rng: Rng) -> List<Column> {
  hidden = normals(rows, edit rng)
  List.filled_by(columns, at => {
    cells = hidden.map(x => if at > 0 and rng.chance(chance) {
      Cell.inapplicable
    } else if rng.chance(0.2) {
      :missing
    } else {
      :number(x + rng.normal())
    })

    Column { name: "answer {at}", cells }
  })
}
