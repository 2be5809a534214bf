// Regressions read these lists again and again, and mostly wait for memory as they do. So their
// size is a measure of speed that doesn't depend on the clock.

import random
import sim
import ../data/tables { Column, Table }
import ../test/support/samples { marked_survey }
import ./planning { Options }

const rows = 1000

fn plans_for(columns: List<Column>) -> List<Plan> {
  input = Table.new(columns)
  planning.plan_table(input, planning.find_shortages(input, 2), Options {})
}

fn bytes_for(plans: [Plan]) -> Int {
  sim.bytes_allocated(() => { _ = Predictors.new(plans) })
}

test "a column's inapplicable cells take no more room than one number for each row" {
  (columns, chance) = each((10, 0.4), (25, 0.4), (10, 0.1))
  var rng = random.new(1)
  plain = bytes_for(plans_for(marked_survey(rows, columns, 0.0, edit rng)))
  marked = bytes_for(plans_for(marked_survey(rows, columns, chance, edit rng)))
  expect marked - plain <= 8 * rows * (columns - 1)
}
