// Makes one completed table, by predicting each incomplete column from the others in turn.

import random { Rng }
import ../data/completed { Completed }
import ./categories
import ./matching
import ./planning { Options, Plan }
import ./predictors { Predictors }
import ./regression

pub fn complete(plans: [Plan], options: Options, stream: Rng) -> Completed {
  var rng = copy stream
  picks = run(plans, options, edit rng)
  var columns = plans.map(plan => completed.start(plan.column))
  for at, plan in plans {
    if not plan.is_filled() { continue }
    completed.assign(edit columns[at], plan.gaps, picks[at].map(pick => plan.donors[pick]))
  }

  Completed { columns }
}

// Returns each column's picks, which have an index into its plan's donors for each of its gaps.
fn run(plans: [Plan], options: Options, edit rng: Rng) -> List<List<Int>> {
  var picks = List.filled(plans.size, List<Int>())
  var current = Predictors { columns: plans.map(plan => copy plan.inputs) }

  // Round 0 picks donors at random, so that the first regressions have a value for every cell.
  for round in 0..=options.rounds {
    for at, plan in plans {
      if not plan.is_filled() { continue }
      picks[at] = if round == 0 {
        plan.gaps.map(_ => rng.below(plan.donors.size))
      } else {
        pick_donors(plan, at, current, options.neighbors, edit rng)
      }

      for i, pick in picks[at] { current.borrow(at, plan.gaps[i], plan.donors[pick]) }
    }
  }

  picks
}

fn pick_donors(
  plan: Plan,
  column: Int,
  current: Predictors,
  neighbors: Int,
  edit rng: Rng,
) -> List<Int> {
  match plan.target {
    :numbers(values) => {
      terms = current.terms_for(column, plan.donors, plan.gaps)
      predictions = regression.predict(terms, values, plan.gaps.size, edit rng)
      matching.pick_donors(predictions, neighbors, edit rng)
    }
    :labels(groups) => categories.pick_donors(
      groups,
      plan.gaps.size,
      neighbors,
      edit rng,
      (donors, gaps) => {
        current.terms_for(column, donors.map(i => plan.donors[i]), gaps.map(i => plan.gaps[i]))
      },
    )
  }
}
