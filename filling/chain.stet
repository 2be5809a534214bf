// Makes one completed table, by predicting each incomplete column from the others in turn.

import random { Rng }
import ../data/completed { Completed, CompletedColumn }
import ./categories
import ./matching
import ./planning { Options, Plan }
import ./predictors { Predictors }
import ./regression

pub fn complete(plans: [Plan], options: Options, stream: Rng) -> Completed {
  claim result.columns.size == plans.size
  claim every at, column in result.columns { follows(column, plans[at]) }

  var rng = copy stream
  picks = run(plans, options, edit rng)
  Completed { columns: List.filled_by(plans.size, at => complete_column(plans[at], picks[at])) }
}

// The regressions only choose among a plan's donors, so no slip in them can break these claims.
fn complete_column(plan: Plan, picks: [Int]) -> CompletedColumn {
  require picks.size == plan.gaps.size or not plan.is_filled()

  claim follows(result, plan)

  var column = completed.start(plan.column)
  if plan.is_filled() {
    completed.assign(edit column, plan.gaps, picks.map(pick => plan.donors[pick]))
  }

  column
}

pub spec fn follows(column: CompletedColumn, plan: Plan) -> Bool {
  identical(column.original, plan.column) and every row, cell in column.original.cells {
    (column.donors[row] is not none) == (cell is :missing and plan.has_enough_donors)
  }
}

// Returns each column's picks, which have an index into its plan's donors for each of its gaps.
fn run(plans: [Plan], options: Options, edit rng: Rng) -> List<List<Int>> {
  var picks = List.filled(plans.size, List<Int>())
  var current = Predictors { columns: plans.map(plan => copy plan.inputs) }

  // Nothing follows a column that predicts nothing, so it goes last, and sees the final values.
  order = plans.sorted_indexes((a, b) => not a.inputs.is_empty() and b.inputs.is_empty())

  // Round 0 picks donors at random, so that the first regressions have a value for every cell.
  for round in 0..=options.rounds {
    for at in order {
      plan = plans[at]
      if not plan.is_filled() { continue }
      picks[at] = if round == 0 {
        plan.gaps.map(_ => rng.below(plan.donors.size))
      } else {
        pick_donors(plan, at, current, options.neighbors, edit rng)
      }

      for i, pick in picks[at] { current.borrow(at, plan.gaps[i], plan.donors[pick]) }
    }
  }

  picks
}

fn pick_donors(
  plan: Plan,
  column: Int,
  current: Predictors,
  neighbors: Int,
  edit rng: Rng,
) -> List<Int> {
  match plan.target {
    :numbers(values) => {
      terms = current.terms_for(column, plan.donors, plan.gaps)
      predictions = regression.predict(terms, values, plan.gaps.size, edit rng)
      matching.pick_donors(predictions, neighbors, edit rng)
    }
    :labels(groups) => categories.pick_donors(
      groups,
      plan.gaps.size,
      neighbors,
      edit rng,
      (donors, gaps) => {
        current.terms_for(column, donors.map(i => plan.donors[i]), gaps.map(i => plan.gaps[i]))
      },
    )
  }
}
