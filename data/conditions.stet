// The parts of a skip rule, which says when a question is asked.

import ./rules
import ./tables { Cell, Column, TableError }

// The answers that make a question apply. A range includes its ends, and none leaves one open.
pub type Answers = labels(List<Text>) | range(low: F64?, high: F64?)

// It holds in the rows where the deciding column has one of these answers.
pub data Condition { decider: Text, answers: Answers }

// Whether a condition fails on this deciding cell. A missing one leaves that open.
pub fn rejects(answers: Answers, cell: Cell) -> Bool {
  claim result == rules.fails_on(answers, cell)

  match cell {
    :missing => false
    :inapplicable => true
    :label(label) => not (answers is :labels(labels) and labels.has(label))
    :number(x) => not (answers is :range(low, high) and (low else x) <= x <= (high else x))
  }
}

// Refuses answers that must be a mistake, since they could skip a whole column unnoticed.
pub fn check(answers: Answers, column: Str, decider: Column) fails TableError {
  match answers {
    :labels(labels) => {
      if labels.is_empty() { fail :no_labels(column) }
      if decider.cells.any(cell => cell is :number(_)) {
        fail :decider_has_numbers(column, decider.name)
      }
    }
    :range(low, high) => {
      (from, to) = (low else -F64.max_value(), high else F64.max_value())
      if not (from.is_finite() and to.is_finite() and from <= to) { fail :invalid_range(column) }
      if decider.cells.any(cell => cell is :label(_)) {
        fail :decider_has_labels(column, decider.name)
      }
    }
  }
}
