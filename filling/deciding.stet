// Works out what a deciding gap may learn from the columns that it decides.
//
// A missing cell says nothing about whether its rule holds. But it looks like a cell that applies,
// or like one that's skipped, and a regression would take either for the deciding column's answer.

import ../data/conditions
import ../data/routing { Routing }
import ./planning { Plan }

// Gaps can share a regression if they borrow from one pool, and the same columns are silent. The
// others that are in doubt are marked inapplicable in their rows.
pub data Situation { pool: Size, silent: List<Int>, has_marks: Bool = false }

// Each pattern of marked cells costs a regression. Past this many for each decided column, a gap
// goes by just the first of its row's marks.
const patterns_per_column = 3

// Returns the situation of each of a column's gaps.
pub fn situations(column: Int, plans: [Plan], routing: Routing) -> List<Situation> {
  plan = plans[column]
  var found = List.filled(plan.gaps.size, Situation { pool: 0, silent: [] })
  if plan.decides.is_empty() { return found }

  doubts = plan.pools.map(pool => left_in_doubt(column, pool.rows, plans, routing))
  var patterns = Map<(Size, List<Int>), List<Int>>()
  for gap, row in plan.gaps {
    pool = routing.demands[column].pool_for(row)
    marked = doubts[pool].filter(other => plans[other].column.cells[row] is :inapplicable)
    patterns.get_or_insert((pool, marked), []).push(gap)
  }

  for rank, pattern in patterns.entry_list().sorted_by(entry => -entry.value.size) {
    (pool, marked) = pattern.key
    heard = if rank < patterns_per_column * plan.decides.size {
      marked[..]
    } else {
      marked.first_items(1)
    }

    silent = doubts[pool].filter(other => not heard.has(other))
    for gap in pattern.value {
      found[gap] = Situation { pool, silent, has_marks: not marked.is_empty() }
    }
  }

  found
}

// Returns the predictors that some of these donors would make inapplicable. None of them is
// observed in the row of a gap that may borrow from them all.
fn left_in_doubt(column: Int, donors: [Size], plans: [Plan], routing: Routing) -> List<Int> {
  cells = plans[column].column.cells
  var found = List<Int>()
  for other in plans[column].decides {
    is_in_doubt = routing.links[other].any(link => if link.decider == column {
      donors.any(row => conditions.rejects(link.answers, cells[row]))
    } else {
      found.has(link.decider)
    })

    if is_in_doubt { found.push(other) }
  }

  found.filter(other => plans[other].predicts())
}

// A condition, as its deciding column and an index into that plan's `fits`.
pub data Fit { column: Size, index: Size }

// A blank says nothing about this column in a row where another of its conditions fails. So this
// returns those other conditions, for each rule that has some which aren't ignored.
pub fn other_conditions(
  column: Int,
  ignored: [Int],
  plans: [Plan],
  routing: Routing,
) -> List<List<Fit>> {
  var found = List<List<Fit>>()
  for decided in plans[column].decides {
    links = routing.links[decided]
    others = links.filter(link => not ignored.has(link.decider))
    if links.size == 1 or others.is_empty() { continue }

    found.push_unique(others.map(link => {
      index = routing.answers_asked_jointly_of(link.decider).find(link.answers)
        else panic("this rule has several conditions")

      Fit { column: link.decider, index }
    }))
  }

  found
}
