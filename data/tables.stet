// The table that a caller passes in, with its two kinds of blank.

import ./conditions { Answers, Condition }
import ./routing { Routing }
import ./rules

// A missing cell has a value that nobody knows. An inapplicable one has no value to know, like the
// salary of someone without a job.
pub type Cell = number(F64) | label(Text) | missing | inapplicable

pub fn Cell.has_value(self) -> Bool {
  claim result == (self is not :missing and self is not :inapplicable)

  self is :number(_) | :label(_)
}

// A column holds numbers or labels, but not both.
pub data Column {
  name: Text,
  cells: List<Cell>,
  // Turn this off for a column that says nothing about the others, such as a serial number.
  is_predictor: Bool = true,
  // A cell applies only in the rows where all of these hold.
  skip_rule: List<Condition> = [],
  // The rows whose values are never lent. A row that has no value isn't affected.
  kept_back: Set<Int> = Set(),
}

// Why a table can't be built, or a column can't be read. Rows count from 0.
pub type TableError =
  | duplicate_name(Text)
  | wrong_size(column: Text, size: Int, expected: Int)
  | not_finite(column: Text, row: Int)
  | not_a_number(column: Text, row: Int)
  | not_a_label(column: Text, row: Int)
  | not_blank(column: Text, row: Int)
  | no_such_column(Text)
  | unfilled(Text)
  | no_such_decider(column: Text, decider: Text)
  | circular_rule(Text)
  | no_labels(Text)
  | invalid_range(Text)
  | decider_has_numbers(column: Text, decider: Text)
  | decider_has_labels(column: Text, decider: Text)
  | cannot_apply(column: Text, row: Int)

pub TableError is Shown {
  fn text(self) -> Text {
    match self {
      :duplicate_name(name) => "two columns are named {name}"
      :wrong_size(column, size, expected) => "{column} has {size} rows instead of {expected}"
      :not_finite(column, row) => "row {row} of {column} isn't finite"
      :not_a_number(column, row) => "row {row} of {column} has a label instead of a number"
      :not_a_label(column, row) => "row {row} of {column} has a number instead of a label"
      :not_blank(column, row) => "row {row} of {column} has a value, so it can't be inapplicable"
      :no_such_column(name) => "no column is named {name}"
      :unfilled(column) =>
        "{column} still has gaps, because it or a column that decides it had too few donors"
      :no_such_decider(column, decider) =>
        "{column}'s skip rule names {decider}, which isn't a column"
      :circular_rule(column) => "{column}'s skip rule is part of a circle"
      :no_labels(column) => "{column}'s skip rule has an empty list of labels"
      :invalid_range(column) => "{column}'s skip rule needs finite ends, with the low one first"
      :decider_has_numbers(column, decider) =>
        "{column}'s skip rule gives labels, but {decider} holds numbers"
      :decider_has_labels(column, decider) =>
        "{column}'s skip rule gives a range, but {decider} holds labels"
      :cannot_apply(column, row) =>
        "row {row} of {column} has a value, but no choice of donors makes it apply"
    }
  }
}

// Makes a column of numbers, in which each none is missing.
pub fn Column.numbers(name: Str, values: [F64?]) -> Column {
  claim result.name == name and result.is_predictor and result.cells.size == values.size
  claim result.skip_rule.is_empty() and result.kept_back.is_empty()
  claim every row, value in values {
    if value is some(x) {
      identical(result.cells[row], Cell.number(x))
    } else {
      result.cells[row] is :missing
    }
  }

  Column {
    name,
    cells: values.map(value => if value is some(x) { Cell.number(x) } else { :missing }),
  }
}

// Makes a column of categories that have no order, in which each none is missing.
pub fn Column.labels(name: Str, values: [Text?]) -> Column {
  claim result.name == name and result.is_predictor and result.cells.size == values.size
  claim result.skip_rule.is_empty() and result.kept_back.is_empty()
  claim every row, value in values {
    if value is some(text) {
      result.cells[row] is :label(label) and label == text
    } else {
      result.cells[row] is :missing
    }
  }

  Column {
    name,
    cells: values.map(value => if value is some(x) { Cell.label(x) } else { :missing }),
  }
}

// Returns the column with the chosen rows marked inapplicable. It fails if one of them has a value,
// since either the value or the choice is then a mistake.
pub fn Column.inapplicable_where(take self, is_chosen: fn(Int) -> Bool) -> Column fails TableError {
  claim fails == any row, cell in old @cells { is_chosen(row) and cell.has_value() }
  claim if succeeds {
    identical(result, Column { ..old self, cells: result.cells })
  }

  claim if succeeds {
    result.cells.size == (old @cells).size and every row, cell in old @cells {
      if is_chosen(row) {
        result.cells[row] is :inapplicable
      } else {
        identical(result.cells[row], cell)
      }
    }
  }

  for row in 0..@cells.size {
    if not is_chosen(row) { continue }
    if @cells[row].has_value() { fail :not_blank(@name, row) }
    @cells[row] = :inapplicable
  }

  self
}

// Returns the column with the chosen rows' values kept back, as well as any that already were. It
// passes over blank cells, so that one choice of rows can serve several columns.
pub fn Column.kept_back_where(take self, is_chosen: fn(Int) -> Bool) -> Column {
  claim identical(result, Column { ..old self, kept_back: result.kept_back })
  claim every row: Int {
    result.kept_back.has(row)
      == ((old @kept_back).has(row)
        or (0 <= row < result.cells.size and is_chosen(row) and result.cells[row].has_value()))
  }

  for row, cell in @cells {
    if is_chosen(row) and cell.has_value() { @kept_back.add(row) }
  }

  self
}

pub fn Column.is_kept_back(self, row: Int) -> Bool {
  require 0 <= row < @cells.size

  @kept_back.has(row) and @cells[row].has_value()
}

// Returns the column with one more condition in its skip rule.
pub fn Column.applies_when(take self, decider: Str, take answers: Answers) -> Column {
  claim identical(result, Column { ..old self, skip_rule: result.skip_rule })
  claim identical(result.skip_rule, old @skip_rule + [Condition { decider, answers: old answers }])

  @skip_rule.push(Condition { decider, answers })
  self
}

// Returns the rows that can lend their value.
pub fn donor_rows(column: Column) -> List<Size> {
  claim result.size == rules.donor_count(column)
  claim every row in result { rules.may_lend(column, row) }

  var rows = List<Size>()
  for row, cell in column.cells {
    if cell.has_value() and not column.kept_back.has(row) { rows.push(row) }
  }

  rows
}

// Returns the rows that need a value.
pub fn gap_rows(cells: [Cell], is_skipped: [Bool]) -> List<Size> {
  require is_skipped.size == cells.size

  claim result.size == rules.gap_count(cells, is_skipped)
  claim every row in result {
    row < cells.size and cells[row] is :missing and not is_skipped[row]
  }

  claim every row, cell in cells {
    if cell is :missing and not is_skipped[row] { result.has(row) }
  }

  var rows = List<Size>()
  for row, cell in cells {
    if cell is :missing and not is_skipped[row] { rows.push(row) }
  }

  rows
}

// Columns that have the same size and different names, and whose skip rules can be followed.
pub type Table {
  pub readonly columns: List<Column>,
  pub readonly row_count: Size,
  routing: Routing,
}
  claim every column in @columns { column.cells.size == @row_count }
  claim have_different_names(@columns)
  claim @routing.describes(@columns)

pub fn Table.new(take columns: List<Column>) -> Table fails TableError {
  spec is_well_formed = have_different_names(old columns) and every column in old columns {
    column.cells.size == (old columns)[0].cells.size and are_valid(column.cells)
  }

  claim if succeeds { is_well_formed }
  claim if is_well_formed and (old columns).all(column => column.skip_rule.is_empty()) { succeeds }
  claim if succeeds { identical(result.columns, old columns) }

  row_count = columns.first()?.cells.size else 0
  var names = Set<Text>()
  for at, column in columns {
    invariant every name: Text {
      names.has(name) == any earlier in 0..at { columns[earlier].name == name }
    }

    if names.has(column.name) { fail :duplicate_name(column.name) }
    names.add(column.name)
    if column.cells.size != row_count {
      fail :wrong_size(column.name, column.cells.size, row_count)
    }

    check_cells(column)
  }

  Table { routing: Routing.new(columns), columns, row_count }
}

// This isn't a method or a public field, since the package's callers have no use for it.
pub fn routing_of(input: Table) -> read Routing {
  claim result.describes(input.columns)

  input.routing
}

pub spec fn have_different_names(columns: [Column]) -> Bool {
  every at, column in columns {
    every earlier in 0..at { columns[earlier].name != column.name }
  }
}

// Apart from blanks, the cells are either all labels or all finite numbers.
pub spec fn are_valid(cells: [Cell]) -> Bool {
  (every cell in cells {
    if cell.has_value() { cell is :label(_) }
  })
    or every cell in cells {
      if cell.has_value() { cell is :number(x) and x.is_finite() }
    }
}

// A column's first value decides its kind. A NaN is refused, as it could mean either kind of blank.
fn check_cells(column: Column) fails TableError {
  claim succeeds == are_valid(column.cells)

  has_labels = column.cells.first_where(cell => cell.has_value()) is some(:label(_))
  for row, cell in column.cells {
    match cell {
      :number(_) if has_labels => fail :not_a_label(column.name, row)
      :number(x) => if not x.is_finite() { fail :not_finite(column.name, row) }
      :label(_) => if not has_labels { fail :not_a_number(column.name, row) }
      :missing | :inapplicable => {}
    }
  }
}
