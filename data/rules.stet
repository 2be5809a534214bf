// What filling promises. These definitions are only for claims, and are never compiled.

import ../filling/planning { Shortage }
import ./completed { Completed, CompletedColumn }
import ./tables { Column, Table }

pub spec fn observed_count(column: Column) -> Int { column.cells.count(cell => cell.has_value()) }

pub spec fn missing_count(column: Column) -> Int { column.cells.count(cell => cell is :missing) }

pub spec fn completes(output: Completed, input: Table, min_donors: Int) -> Bool {
  output.columns.size == input.columns.size and every at, column in input.columns {
    completes_column(output.columns[at], column, min_donors)
  }
}

// If there are enough donors, each gap has a donor row, and the value that was observed there.
// Every other cell is as it was, and has no donor.
pub spec fn completes_column(after: CompletedColumn, before: Column, min_donors: Int) -> Bool {
  after.name() == before.name
    and after.donors.size == before.cells.size
    and every row, cell in before.cells {
      if cell is :missing and observed_count(before) >= min_donors {
        after.donors[row] is some(donor)
          and donor < before.cells.size
          and before.cells[donor].has_value()
          and identical(after.cell(row), before.cells[donor])
      } else {
        after.donors[row] is none and identical(after.cell(row), cell)
      }
    }
}

// The shortages are those of the columns that have gaps and too few donors, and no others.
pub spec fn reports(shortages: [Shortage], input: Table, min_donors: Int) -> Bool {
  (every column in input.columns {
    if is_short(column, min_donors) {
      any shortage in shortages { describes(shortage, column) }
    }
  })
    and every shortage in shortages {
      any column in input.columns { is_short(column, min_donors) and describes(shortage, column) }
    }
}

spec fn is_short(column: Column, min_donors: Int) -> Bool {
  missing_count(column) > 0 and observed_count(column) < min_donors
}

spec fn describes(shortage: Shortage, column: Column) -> Bool {
  shortage.column == column.name
    and shortage.donors == observed_count(column)
    and shortage.gaps == missing_count(column)
}
