// Picks the donors for one completed table, by predicting each incomplete column from the others in
// turn.

import random { Rng }
import ../data/completed { CompletedColumn }
import ../data/routing { Routing }
import ./completing { Pick, complete_column }
import ./overlaps
import ./picking { Picker, StandIn }
import ./planning { Options, Plan }
import ./predictors { Predictors }
import ./scheduling { Family, Step }

// Returns a pick for each of each column's gaps. It keeps `columns` up to date only as far as it
// needs them to tell which gaps apply.
pub fn run(
  plans: [Plan],
  routing: Routing,
  families: [Family],
  options: Options,
  stream: Rng,
) -> List<List<Pick>> {
  var rng = copy stream
  var columns = plans.map(plan => completed.start(plan.column, plan.is_skipped))
  var picks = plans.map(plan => List.filled(plan.gaps.size, Pick {}))
  var current = Predictors.new(plans)
  has_strangers = families.any(family => family.steps.any(step => step.overlap is not none))
  stages = overlaps.stages(options.rounds, has_strangers)

  // Round 0 picks donors at random, so that the first regressions have a value for every cell.
  for round in 0..=stages.size {
    for family in families {
      // These are taken before the family's rows change, so that they agree with what's settled.
      // There's nothing to learn from round 0's picks, and a warm-up wants observed values.
      stand_ins = family.steps.map(step => if round <= 1 or stages[round - 1] is :warming_up {
        List<StandIn>()
      } else {
        stand_ins_for(step, plans[step.column], picks[step.column], columns[step.column])
      })

      for column in family.columns {
        plan = plans[column]
        for at, step in family.steps {
          if step.column != column { continue }
          gaps = if plan.column.skip_rule.is_empty() {
            step.gaps
          } else {
            step.gaps.filter(gap => not columns[column].is_skipped[plan.gaps[gap]])
          }

          if gaps.is_empty() { continue }

          pool = plan.pools[step.pool]
          new_picks = if round == 0 {
            gaps.map(_ => rng.below(pool.rows.size))
          } else {
            picker = Picker {
              step,
              current,
              stage: stages[round - 1],
              neighbors: options.neighbors,
            }

            picker.pick(gaps.map(gap => plan.gaps[gap]), pool, stand_ins[at], edit rng)
          }

          for i, gap in gaps {
            picks[column][gap] = Pick { pool: step.pool, donor: new_picks[i] }
            current.borrow(column, plan.gaps[gap], pool.rows[new_picks[i]])
          }
        }

        if not plan.decides.is_empty() {
          for at in [Size(column)] + plan.decides {
            columns[at] = complete_column(plans[at], picks[at], routing.links[at], columns)
            current.skip(at, plans[at], columns[at].is_skipped)
          }
        }

        for settling in family.settlings {
          if settling.after == column { current.settle(settling.column, settling.rows) }
        }
      }
    }
  }

  picks
}

// Leaves out those that are skipped, or that borrowed a value which wouldn't fit the step's gaps.
fn stand_ins_for(step: Step, plan: Plan, picks: [Pick], column: CompletedColumn) -> List<StandIn> {
  fitting = plan.pools[step.pool].rows
  var found = List<StandIn>()
  for gap in step.stand_ins {
    row = plan.gaps[gap]
    Pick { pool, donor } = picks[gap]
    if column.is_skipped[row] { continue }

    from = plan.pools[pool].rows[donor]
    at = if pool == step.pool { donor } else { fitting.partition_point(other => other < from) }
    if fitting.get(at) == from { found.push(StandIn { row, donor: at }) }
  }

  found
}
