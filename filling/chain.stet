// Makes one completed table, by predicting each incomplete column from the others in turn.

import random { Rng }
import ../data/completed { Completed, CompletedColumn }
import ../data/conditions
import ../data/demands { whole_pool }
import ../data/routing { Link, Routing }
import ../data/rules
import ./overlaps
import ./picking { Picker, StandIn }
import ./planning { Options, Plan }
import ./predictors { Predictors }
import ./scheduling { Family, Step }

// A gap's donor, as one of its plan's pools and an index into that pool's rows.
type Pick { pool: Size = whole_pool, donor: Int = 0 }

pub fn complete(
  plans: [Plan],
  routing: Routing,
  families: [Family],
  options: Options,
  stream: Rng,
) -> Completed {
  require routing.links.size == plans.size

  claim result.columns.size == plans.size
  claim every at, column in result.columns {
    follows(column, plans[at], routing.links[at], result.columns)
  }

  claim every at, plan in plans { keeps_observed(plan, routing.links[at], result.columns) }

  var rng = copy stream
  var columns = plans.map(plan => completed.start(plan.column, plan.is_skipped))
  picks = run(plans, routing, families, options, edit columns, edit rng)
  for i, at in routing.order {
    invariant columns.size == plans.size
    invariant every done in routing.order[..i] {
      follows(columns[done], plans[done], routing.links[done], columns)
    }

    columns[at] = complete_column(plans[at], picks[at], routing.links[at], columns)
  }

  for at, links in routing.links { check_observed(plans[at], links, columns) }
  Completed { columns }
}

// The regressions only choose among a plan's donors, so no slip in them can break these claims.
// The columns that decide this one have to be complete already.
fn complete_column(
  plan: Plan,
  picks: [Pick],
  links: [Link],
  columns: [CompletedColumn],
) -> CompletedColumn {
  claim follows(result, plan, links, columns)

  var column = completed.start(plan.column, plan.is_skipped)
  if not plan.is_filled() { return column }

  for gap, row in plan.gaps {
    invariant every each in 0..column.donors.size {
      if plan.gaps[..gap].has(each) {
        is_decided(column, each, links, columns)
      } else {
        is_untouched(column, each, plan)
      }
    }

    Pick { pool, donor } = picks[gap]
    from = if rule_fails(links, columns, row) { none } else { some(plan.pools[pool].rows[donor]) }
    completed.assign(edit column, row, from)
  }

  column
}

// The pools should see to this, but a table that broke it would pass for a real survey.
fn check_observed(plan: Plan, links: [Link], columns: [CompletedColumn]) {
  claim keeps_observed(plan, links, columns)

  if links.is_empty() { return }
  for row, cell in plan.column.cells {
    if cell.has_value() and rule_fails(links, columns, row) {
      panic("a deciding gap borrowed a value that doesn't fit")
    }
  }
}

fn rule_fails(links: [Link], columns: [CompletedColumn], row: Size) -> Bool {
  claim result == rules.rule_fails(links, columns, row)

  links.any(link => conditions.rejects(link.answers, columns[link.decider].cell(row)))
}

pub spec fn follows(
  column: CompletedColumn,
  plan: Plan,
  links: [Link],
  columns: [CompletedColumn],
) -> Bool {
  identical(column.original, plan.column) and every row in 0..column.donors.size {
    if plan.is_gap(row) and not plan.is_left_unfilled {
      is_decided(column, row, links, columns)
    } else {
      is_untouched(column, row, plan)
    }
  }
}

// The gap is skipped if its rule fails, and has a donor otherwise.
spec fn is_decided(
  column: CompletedColumn,
  row: Int,
  links: [Link],
  columns: [CompletedColumn],
) -> Bool {
  0 <= row < column.donors.size
    and column.is_skipped[row] == rules.rule_fails(links, columns, row)
    and column.is_skipped[row] == (column.donors[row] is none)
}

spec fn is_untouched(column: CompletedColumn, row: Int, plan: Plan) -> Bool {
  0 <= row < column.donors.size
    and row < plan.is_skipped.size
    and column.donors[row] is none
    and column.is_skipped[row] == plan.is_skipped[row]
}

pub spec fn keeps_observed(plan: Plan, links: [Link], columns: [CompletedColumn]) -> Bool {
  every row, cell in plan.column.cells {
    if cell.has_value() { not rules.rule_fails(links, columns, row) }
  }
}

// Returns a pick for each of each column's gaps. It keeps `columns` up to date only as far as it
// needs them to tell which gaps apply.
fn run(
  plans: [Plan],
  routing: Routing,
  families: [Family],
  options: Options,
  edit columns: [CompletedColumn],
  edit rng: Rng,
) -> List<List<Pick>> {
  claim columns.size == (old columns).size

  var picks = plans.map(plan => List.filled(plan.gaps.size, Pick {}))
  var current = Predictors.new(plans)
  has_strangers = families.any(family => family.steps.any(step => step.overlap is not none))
  stages = overlaps.stages(options.rounds, has_strangers)

  // Round 0 picks donors at random, so that the first regressions have a value for every cell.
  for round in 0..=stages.size {
    for family in families {
      // These are taken before the family's rows change, so that they agree with what's settled.
      // There's nothing to learn from round 0's picks, and a warm-up wants observed values.
      stand_ins = family.steps.map(step => if round <= 1 or stages[round - 1] is :warming_up {
        List<StandIn>()
      } else {
        stand_ins_for(step, plans[step.column], picks[step.column], columns[step.column])
      })

      for column in family.columns {
        plan = plans[column]
        for at, step in family.steps {
          if step.column != column { continue }
          gaps = if plan.column.skip_rule.is_empty() {
            step.gaps
          } else {
            step.gaps.filter(gap => not columns[column].is_skipped[plan.gaps[gap]])
          }

          if gaps.is_empty() { continue }

          pool = plan.pools[step.pool]
          new_picks = if round == 0 {
            gaps.map(_ => rng.below(pool.rows.size))
          } else {
            picker = Picker {
              step,
              current,
              stage: stages[round - 1],
              neighbors: options.neighbors,
            }

            picker.pick(gaps.map(gap => plan.gaps[gap]), pool, stand_ins[at], edit rng)
          }

          for i, gap in gaps {
            picks[column][gap] = Pick { pool: step.pool, donor: new_picks[i] }
            current.borrow(column, plan.gaps[gap], pool.rows[new_picks[i]])
          }
        }

        if not plan.decides.is_empty() {
          for at in [Size(column)] + plan.decides {
            columns[at] = complete_column(plans[at], picks[at], routing.links[at], columns)
            current.skip(at, plans[at], columns[at].is_skipped)
          }
        }

        for settling in family.settlings {
          if settling.after == column { current.settle(settling.column, settling.rows) }
        }
      }
    }
  }

  picks
}

// Leaves out those that are skipped, or that borrowed a value which wouldn't fit the step's gaps.
fn stand_ins_for(step: Step, plan: Plan, picks: [Pick], column: CompletedColumn) -> List<StandIn> {
  fitting = plan.pools[step.pool].rows
  var found = List<StandIn>()
  for gap in step.stand_ins {
    row = plan.gaps[gap]
    Pick { pool, donor } = picks[gap]
    if column.is_skipped[row] { continue }

    from = plan.pools[pool].rows[donor]
    at = if pool == step.pool { donor } else { fitting.partition_point(other => other < from) }
    if fitting.get(at) == from { found.push(StandIn { row, donor: at }) }
  }

  found
}
