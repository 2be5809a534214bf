// Completed tables. They store no values of their own, but share the original cells and record a
// donor row for each gap. So a value can't be invented, and twenty tables cost little memory.

import ./rules
import ./tables { Cell, Column, TableError }

pub type CompletedColumn {
  // The column as it was passed in, with its gaps.
  pub readonly original: Frozen<Column>,
  // For each row, the row whose value it borrowed, or none if it wasn't filled.
  pub readonly donors: List<Size?>,
  // For each row, whether it was missing and the column's skip rule made it inapplicable.
  pub readonly is_skipped: List<Bool>,
}
  claim @donors.size == @original.cells.size and @is_skipped.size == @original.cells.size
  claim every row, donor in @donors {
    if donor is some(from) { can_borrow(@original, row, from) }
  }

// Only a gap borrows, and only from a cell that was observed and isn't kept back.
pub spec fn can_borrow(column: Column, row: Int, donor: Int) -> Bool {
  0 <= row < column.cells.size and column.cells[row] is :missing and rules.may_lend(column, donor)
}

// Returns a column in which nothing is filled yet.
pub fn start(take original: Frozen<Column>, take is_skipped: List<Bool>) -> CompletedColumn {
  require is_skipped.size == original.cells.size

  donors = List<Size?>.filled(original.cells.size, none)
  CompletedColumn { original, donors, is_skipped }
}

// Gives a gap the value of the row `donor`, or with none, makes it inapplicable.
pub fn assign(edit column: CompletedColumn, gap: Size, donor: Size?) {
  proved require gap < column.original.cells.size and column.original.cells[gap] is :missing
  proved require if donor is some(from) { can_borrow(column.original, gap, from) }

  column.donors[gap] = donor
  column.is_skipped[gap] = donor is none
}

pub fn CompletedColumn.name(self) -> Str { @original.name }

const skipped_cell = Cell.inapplicable

// Returns a row's cell after filling.
pub fn CompletedColumn.cell(self, row: Int) -> read Cell {
  require 0 <= row < @donors.size

  if @is_skipped[row] { skipped_cell } else { @original.cells[@donors[row] else row] }
}

// Returns every cell after filling. Only a column that was left unfilled has missing ones.
pub fn CompletedColumn.cells(self) -> List<Cell> {
  claim result.size == @donors.size
  claim every row, cell in result { identical(cell, @cell(row)) }

  List.filled_by(@donors.size, row => copy @cell(row))
}

// Returns each row's number, or none where it's inapplicable. It fails if the column was left
// unfilled, so that an analysis can't drop those rows by accident.
pub fn CompletedColumn.numbers(self) -> List<F64?> fails TableError {
  claim fails == any row in 0..@donors.size { @cell(row) is :missing | :label(_) }
  claim if succeeds {
    result.size == @donors.size and every row, value in result {
      if value is some(x) {
        identical(@cell(row), Cell.number(x))
      } else {
        @cell(row) is :inapplicable
      }
    }
  }

  var values = List<F64?>()
  for row in 0..@donors.size {
    match @cell(row) {
      :number(x) => values.push(x)
      :inapplicable => values.push(none)
      :label(_) => fail :not_a_number(@name(), row)
      :missing => fail :unfilled(@name())
    }
  }

  values
}

// Like `numbers`, for a column of labels.
pub fn CompletedColumn.labels(self) -> List<Text?> fails TableError {
  claim fails == any row in 0..@donors.size { @cell(row) is :missing | :number(_) }
  claim if succeeds {
    result.size == @donors.size and every row, value in result {
      if value is some(text) {
        @cell(row) is :label(label) and label == text
      } else {
        @cell(row) is :inapplicable
      }
    }
  }

  var values = List<Text?>()
  for row in 0..@donors.size {
    match @cell(row) {
      :label(label) => values.push(label)
      :inapplicable => values.push(none)
      :number(_) => fail :not_a_label(@name(), row)
      :missing => fail :unfilled(@name())
    }
  }

  values
}

// One way of filling a table's gaps. Its columns and rows are in their original order.
pub data Completed { columns: List<CompletedColumn> }

pub fn Completed.column(self, name: Str) -> read CompletedColumn fails TableError {
  claim succeeds == @columns.any(column => column.name() == name)
  claim if succeeds {
    result.name() == name and @columns.any(column => identical(column, result))
  }

  @columns.first_where(column => column.name() == name) else fail :no_such_column(name)
}
