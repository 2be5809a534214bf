// Regressions read these lists again and again, and mostly wait for memory as they do. So their
// size is a measure of speed that doesn't depend on the clock.

import random
import sim
import ../data/tables { Cell, Column, Table }
import ../test/support/samples { hiding, marked_survey }
import ./planning { Options }

const rows = 1000

fn plans_for(columns: List<Column>) -> List<Plan> {
  input = Table.new(columns)
  planning.plan_table(input, planning.find_shortages(input, 2), Options {})
}

fn bytes_for(plans: [Plan]) -> Int {
  sim.bytes_allocated(() => { _ = Predictors.new(plans) })
}

test "a column's inapplicable cells take no more room than one number for each row" {
  (columns, chance) = each((10, 0.4), (25, 0.4), (10, 0.1))
  var rng = random.new(1)
  plain = bytes_for(plans_for(marked_survey(rows, columns, 0.0, edit rng)))
  marked = bytes_for(plans_for(marked_survey(rows, columns, chance, edit rng)))
  expect marked - plain <= 8 * rows * (columns - 1)
}

// A column is asked only if the first `conditions` of the two deciders are positive.
data Question {
  has_labels: Bool,
  has_marks: Bool,
  keeps_back: Bool,
  is_predictor: Bool,
  conditions: ConditionCount,
}

type ConditionCount = Int where 0 <= it <= 2

fn Question.column(self, name: Str, size: Size) -> Column {
  cells = List.filled_by(size, row => match row % 5 {
    0 => Cell.missing
    1 if @has_marks => :inapplicable
    _ if @has_labels => :label("{row % 3}")
    else => :number(F64(row))
  })

  var column = Column { name, cells, is_predictor: @is_predictor }
  for at in 0..@conditions {
    column = column.applies_when("decider {at}", :range(1, none))
  }

  column.kept_back_where(row => @keeps_back and row < 20)
}

fn plans_asking(questions: [Question], size: Size) -> List<Plan> {
  deciders = List.filled_by(2, at => hiding("decider {at}", List.filled(size, 1.0), row => row < 9))
  plans_for(deciders + List.filled_by(questions.size, at => questions[at].column("{at}", size)))
}

test "in any table, a row takes eight bytes for a number and one for a yes or no" (
  questions: [Question; 3],
) {
  (plans, longer) = (plans_asking(questions, rows), plans_asking(questions, 2 * rows))
  numbers = plans.sum(plan => plan.inputs.size)
  facts = plans.sum(plan => Int(plan.blanks is not none) + plan.conditions_met.size)

  // Each has a latest and a settled value.
  expect bytes_for(longer) - bytes_for(plans) <= rows * 2 * (8 * numbers + facts)
}
