// A function that takes a closure is only proved for the closures that this package gives it. These
// look their answers up in a list, which can be any list, so they stand for a caller's own.

import ./impute { Cell, Column, TableError }

pub fn mark_any_rows(column: Column, is_chosen: [Bool]) -> Column fails TableError {
  require is_chosen.size == column.cells.size

  claim fails == any row, cell in column.cells { is_chosen[row] and cell.has_value() }
  claim if succeeds {
    result.cells.size == column.cells.size and every row, cell in column.cells {
      identical(result.cells[row], if is_chosen[row] { Cell.inapplicable } else { cell })
    }
  }

  column.inapplicable_where(row => is_chosen[row])
}
