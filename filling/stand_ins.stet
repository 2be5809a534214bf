// Lets a step learn from some of its column's other gaps, as if they were donors.
//
// A column that a step ignores may explain why other rows lost this one. The donors alone are then
// a biased sample. Those other gaps make up the rest of it, since they're filled with that column's
// help, so they stand in for the donors that were lost.

import random { Rng }
import ../data/demands { whole_pool }
import ../data/lists { indexes }
import ./batches { Lender }
import ./completing { Pick }
import ./deciding { Situation }
import ./planning { Plan, Pool }
import ./scheduling { Step }

// Returns the gaps that may stand in: those where an ignored column is known, and those where an
// observed value narrows the pool, even if its column isn't a predictor.
pub fn find(step: Step, situations: [Situation], plans: [Plan]) -> List<Int> {
  rows = plans[step.column].gaps
  var stands_in = List.filled_by(rows.size, gap => {
    pool = situations[gap].pool
    (pool != whole_pool and pool != step.pool)
      or step.evidence.ignored_values.any(
        other => plans[other].column.cells[rows[gap]] is not :missing
      )
  })

  for gap in step.gaps { stands_in[gap] = false }
  indexes(rows.size).filter(gap => stands_in[gap])
}

// Returns a step's stand-ins as they're filled now. It leaves out those that are skipped, or that
// borrowed a value which wouldn't fit the step's gaps.
pub fn as_filled(step: Step, plan: Plan, picks: [Pick], is_skipped: [Bool]) -> List<Lender> {
  fitting = plan.pools[step.pool].rows
  var found = List<Lender>()
  for gap in step.stand_ins {
    row = plan.gaps[gap]
    Pick { pool, donor } = picks[gap]
    if is_skipped[row] { continue }

    from = plan.pools[pool].rows[donor]
    at = if pool == step.pool { donor } else { fitting.partition_point(other => other < from) }
    if fitting.get(at) == from { found.push(Lender { row, donor: at }) }
  }

  found
}

// Returns a pool's donors together with these stand-ins. Those only repeat the donors' values, so a
// sample that's twice the pool's size will do.
pub fn with_donors(stand_ins: [Lender], pool: Pool, edit rng: Rng) -> List<Lender> {
  var lenders = List.filled_by(pool.rows.size, donor => pool.lender(donor))
  lenders.extend(stand_ins)
  if stand_ins.size > pool.rows.size { rng.sample(lenders, 2 * pool.rows.size) } else { lenders }
}
