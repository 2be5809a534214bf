// A function that takes a closure is only proved for the closures that this package gives it. These
// look their answers up in a list, which can be any list, so they stand for a caller's own.

import ./impute { Cell, Column, Completed, Estimate, Imputation, Pooled, TableError }
import ./pooling/rubin

pub fn mark_any_rows(column: Column, is_chosen: [Bool]) -> Column fails TableError {
  require is_chosen.size == column.cells.size

  claim fails == any row, cell in column.cells { is_chosen[row] and cell.has_value() }
  claim if succeeds {
    result.cells.size == column.cells.size and every row, cell in column.cells {
      identical(result.cells[row], if is_chosen[row] { Cell.inapplicable } else { cell })
    }
  }

  column.inapplicable_where(row => is_chosen[row])
}

pub fn keep_back_any_rows(column: Column, is_chosen: [Bool]) -> Column {
  require is_chosen.size == column.cells.size

  claim identical(result, Column { ..column, kept_back: result.kept_back })
  claim every row, cell in column.cells {
    result.is_kept_back(row) == (column.is_kept_back(row) or (is_chosen[row] and cell.has_value()))
  }

  column.kept_back_where(row => is_chosen[row])
}

// What an analysis returns for one table. It fails on a table that has no finding.
pub data Finding<T: Owned> { completed: Completed, answer: T }
pub data NoFinding {}

fn look_up<T: Owned + Copy>(findings: [Finding<T>], completed: Completed) -> T fails NoFinding {
  finding = findings.first_where(each => each.completed == completed) else fail NoFinding {}
  finding.answer
}

pub fn pool_any_analysis(imputation: Imputation, findings: [Finding<Estimate>]) -> Pooled {
  claim if succeeds {
    rubin.keeps_doubt(result, imputation.tables.map(completed => look_up(findings, completed)))
  }

  imputation.pool(completed => look_up(findings, completed))
}

pub fn pool_each_of_any_analysis(
  imputation: Imputation,
  findings: [Finding<List<Estimate>>],
) -> List<Pooled> {
  claim if succeeds {
    rubin.each_keeps_doubt(result, imputation.tables.map(completed => look_up(findings, completed)))
  }

  imputation.pool_each(completed => look_up(findings, completed))
}
