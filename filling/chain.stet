// Makes one completed table.

import random { Rng }
import ../data/completed { Completed }
import ./planning { Plan }

pub fn complete(plans: [Plan], take rng: Rng) -> Completed {
  var columns = plans.map(plan => completed.start(plan.column))
  for at, plan in plans {
    if not plan.is_filled() { continue }
    donors = plan.gaps.map(_ => plan.donors[rng.below(plan.donors.size)])
    completed.assign(edit columns[at], plan.gaps, donors)
  }

  Completed { columns }
}
