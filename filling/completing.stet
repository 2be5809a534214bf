// Builds a completed table from the donors that were picked for its gaps.
//
// The proofs about filling stop here. They hold whatever the picks are, since a pick can only name
// one of its plan's donors. How well chain.stet picks them is only tested.

import ../data/completed { Completed, CompletedColumn }
import ../data/conditions
import ../data/demands { whole_pool }
import ../data/routing { Link, Routing }
import ../data/rules
import ./planning { Plan }

// A gap's donor, as one of its plan's pools and an index into that pool's rows.
pub data Pick { pool: Size = whole_pool, donor: Int = 0 }

// `picks` has a pick for each of each column's gaps.
pub fn complete(plans: [Plan], routing: Routing, picks: [List<Pick>]) -> Completed {
  require routing.links.size == plans.size

  claim result.columns.size == plans.size
  claim every at, column in result.columns {
    follows(column, plans[at], routing.links[at], result.columns)
  }

  claim every at, plan in plans { keeps_observed(plan, routing.links[at], result.columns) }

  var columns = plans.map(plan => completed.start(plan.column, plan.is_skipped))
  for i, at in routing.order {
    invariant columns.size == plans.size
    invariant every done in routing.order[..i] {
      follows(columns[done], plans[done], routing.links[done], columns)
    }

    columns[at] = complete_column(plans[at], picks[at], routing.links[at], columns)
  }

  for at, links in routing.links { check_observed(plans[at], links, columns) }
  Completed { columns }
}

// The columns that decide this one have to be complete already.
pub fn complete_column(
  plan: Plan,
  picks: [Pick],
  links: [Link],
  columns: [CompletedColumn],
) -> CompletedColumn {
  claim follows(result, plan, links, columns)

  var column = completed.start(plan.column, plan.is_skipped)
  if not plan.is_filled() { return column }

  for gap, row in plan.gaps {
    invariant every each in 0..column.donors.size {
      if plan.gaps[..gap].has(each) {
        is_decided(column, each, links, columns)
      } else {
        is_untouched(column, each, plan)
      }
    }

    Pick { pool, donor } = picks[gap]
    from = if rule_fails(links, columns, row) { none } else { some(plan.pools[pool].rows[donor]) }
    completed.assign(edit column, row, from)
  }

  column
}

// The pools should see to this, but a table that broke it would pass for a real survey.
fn check_observed(plan: Plan, links: [Link], columns: [CompletedColumn]) {
  claim keeps_observed(plan, links, columns)

  if links.is_empty() { return }
  for row, cell in plan.column.cells {
    if cell.has_value() and rule_fails(links, columns, row) {
      panic("a deciding gap borrowed a value that doesn't fit")
    }
  }
}

fn rule_fails(links: [Link], columns: [CompletedColumn], row: Size) -> Bool {
  claim result == rules.rule_fails(links, columns, row)

  links.any(link => conditions.rejects(link.answers, columns[link.decider].cell(row)))
}

pub spec fn follows(
  column: CompletedColumn,
  plan: Plan,
  links: [Link],
  columns: [CompletedColumn],
) -> Bool {
  identical(column.original, plan.column) and every row in 0..column.donors.size {
    if plan.is_gap(row) and not plan.is_left_unfilled {
      is_decided(column, row, links, columns)
    } else {
      is_untouched(column, row, plan)
    }
  }
}

// The gap is skipped if its rule fails, and has a donor otherwise.
spec fn is_decided(
  column: CompletedColumn,
  row: Int,
  links: [Link],
  columns: [CompletedColumn],
) -> Bool {
  0 <= row < column.donors.size
    and column.is_skipped[row] == rules.rule_fails(links, columns, row)
    and column.is_skipped[row] == (column.donors[row] is none)
}

spec fn is_untouched(column: CompletedColumn, row: Int, plan: Plan) -> Bool {
  0 <= row < column.donors.size
    and row < plan.is_skipped.size
    and column.donors[row] is none
    and column.is_skipped[row] == plan.is_skipped[row]
}

pub spec fn keeps_observed(plan: Plan, links: [Link], columns: [CompletedColumn]) -> Bool {
  every row, cell in plan.column.cells {
    if cell.has_value() { not rules.rule_fails(links, columns, row) }
  }
}
