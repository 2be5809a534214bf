// What filling promises. These definitions are only for claims, and are never compiled.

import ../filling/planning { Plan, Shortage }
import ./completed { Completed, CompletedColumn }
import ./tables { Cell, Column, Table }

pub spec fn observed_count(column: Column) -> Int { column.cells.count(cell => cell.has_value()) }

pub spec fn missing_count(column: Column) -> Int { column.cells.count(cell => cell is :missing) }

pub spec fn gap_count(cells: [Cell], is_skipped: [Bool]) -> Int {
  range_list(0, cells.size).count(row => cells[row] is :missing and not is_skipped[row])
}

pub spec fn completes(output: Completed, input: Table, min_donors: Int) -> Bool {
  output.columns.size == input.columns.size and every at, column in input.columns {
    completes_column(output.columns[at], column, min_donors)
  }
}

// If there are enough donors, each gap has a donor row, and the value that was observed there.
// Every other cell is as it was, and has no donor.
pub spec fn completes_column(after: CompletedColumn, before: Column, min_donors: Int) -> Bool {
  after.name() == before.name
    and after.donors.size == before.cells.size
    and every row, cell in before.cells {
      if cell is :missing and observed_count(before) >= min_donors {
        after.donors[row] is some(donor)
          and donor < before.cells.size
          and before.cells[donor].has_value()
          and identical(after.cell(row), before.cells[donor])
      } else {
        after.donors[row] is none and identical(after.cell(row), cell)
      }
    }
}

// There's one shortage for each column that has gaps and too few donors, in the columns' order.
pub spec fn reports(shortages: [Shortage], columns: [Column], min_donors: Int) -> Bool {
  short = columns.filter(column => is_short(column, min_donors))
  shortages.size == short.size and every at, column in short { describes(shortages[at], column) }
}

pub spec fn has_no_repeats(shortages: [Shortage]) -> Bool {
  every at, shortage in shortages {
    every earlier in 0..at { shortages[earlier].column != shortage.column }
  }
}

spec fn is_short(column: Column, min_donors: Int) -> Bool {
  missing_count(column) > 0 and observed_count(column) < min_donors
}

spec fn describes(shortage: Shortage, column: Column) -> Bool {
  shortage.column == column.name
    and shortage.donors == observed_count(column)
    and shortage.gaps == missing_count(column)
}

// If each plan gives the right shortage for its column, then together they give the right report.
pub proof fn plans_report(plans: [Plan], columns: [Column], min_donors: Int) {
  require plans.size == columns.size, tables.have_different_names(columns)
  require every at, column in columns {
    if plans[at].shortage is some(shortage) {
      is_short(column, min_donors) and describes(shortage, column)
    } else {
      not is_short(column, min_donors)
    }
  }

  spec shortages = plans.filter_map(plan => plan.shortage)

  claim reports(shortages, columns, min_donors)
  claim has_no_repeats(shortages)

  if plans.size > 0 {
    plans_report(plans[..plans.size - 1], columns[..columns.size - 1], min_donors)
  }
}
