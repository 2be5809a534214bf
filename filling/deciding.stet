// Works out what a deciding gap may learn from the columns that it decides.
//
// A missing cell says nothing about whether its rule holds. But it looks like a cell that applies,
// or like one that's skipped, and a regression would take either for the deciding column's answer.

import ../data/conditions
import ../data/demands { whole_pool }
import ../data/routing { Routing }
import ./planning { Plan }

// What some of a column's gaps are predicted from. Of each other column, a regression can read the
// values, the blanks (whether each cell is inapplicable, for any reason) and the marks (whether the
// caller said so).
pub data Evidence {
  // The columns whose values aren't read, since they'd only repeat a guess in these gaps' rows.
  ignored_values: List<Int>,
  // Those of them that another one decides, so that their blanks are a guess too.
  ignored_blanks: List<Int>,
  // The columns whose marks are read. They're the decided ones whose values aren't ignored.
  heeded_marks: List<Size>,
  // What else has to hold, for each of the decided columns to apply.
  other_conditions: List<List<JointCondition>>,
  // Whether these gaps' rows have a mark, which some of their pool's values would explain.
  is_beside_mark: Bool,
}

// `unfilled` has the gaps' own column, and those of its family that their rows have yet to fill.
pub fn evidence(
  column: Int,
  unfilled: [Int],
  situation: Situation,
  plans: [Plan],
  routing: Routing,
) -> Evidence {
  ignored_values = unfilled + situation.ignored_values.filter(other => not unfilled.has(other))
  Evidence {
    ignored_blanks: ignored_values.filter(other => decides_any(ignored_values, [other], plans)),
    heeded_marks: plans[column].decides.filter(other => not ignored_values.has(other)),
    other_conditions: other_conditions(column, ignored_values, plans, routing),
    is_beside_mark: situation.is_beside_mark,
    ignored_values,
  }
}

pub fn decides_any(deciders: [Int], others: [Int], plans: [Plan]) -> Bool {
  deciders.any(column => plans[column].decides.any(other => others.has(other)))
}

// What the skip rules say about one gap. Gaps can share a regression only if it's the same for
// them.
pub data Situation {
  pool: Size = whole_pool,
  // The decided columns that the gap leaves in doubt, apart from those whose marks it goes by.
  ignored_values: List<Int> = [],
  is_beside_mark: Bool = false,
}

// Each pattern of marked cells costs a regression. Past this many for each decided column, a gap
// goes by just the first of its row's marks.
const patterns_per_column = 3

// Returns the situation of each of a column's gaps.
pub fn situations(column: Int, plans: [Plan], routing: Routing) -> List<Situation> {
  plan = plans[column]
  var found = List.filled(plan.gaps.size, Situation {})
  if plan.decides.is_empty() { return found }

  doubts = plan.pools.map(pool => left_in_doubt(column, pool.rows, plans, routing))
  var patterns = Map<(Size, List<Int>), List<Int>>()
  for gap, row in plan.gaps {
    pool = routing.demands[column].pool_for(row)
    marked = doubts[pool].filter(other => plans[other].column.cells[row] is :inapplicable)
    patterns.get_or_insert((pool, marked), []).push(gap)
  }

  for rank, pattern in patterns.entry_list().sorted_by(entry => -entry.value.size) {
    (pool, marked) = pattern.key
    heeded = if rank < patterns_per_column * plan.decides.size {
      marked[..]
    } else {
      marked.first_items(1)
    }

    ignored_values = doubts[pool].filter(other => not heeded.has(other))
    for gap in pattern.value {
      found[gap] = Situation { pool, ignored_values, is_beside_mark: not marked.is_empty() }
    }
  }

  found
}

// Returns the predictors that some of these donors would make inapplicable. None of them is
// observed in the row of a gap that may borrow from them all.
fn left_in_doubt(column: Int, donors: [Size], plans: [Plan], routing: Routing) -> List<Int> {
  cells = plans[column].column.cells
  var found = List<Int>()
  for other in plans[column].decides {
    is_in_doubt = routing.links[other].any(link => if link.decider == column {
      donors.any(row => conditions.rejects(link.answers, cells[row]))
    } else {
      found.has(link.decider)
    })

    if is_in_doubt { found.push(other) }
  }

  found.filter(other => plans[other].predicts())
}

// One of a rule's several conditions, as its deciding column and an index into that plan's
// `conditions_met`.
pub data JointCondition { decider: Size, index: Size }

// A blank says nothing about this column in a row where another of its conditions fails. So this
// returns those other conditions, for each rule that has some which aren't ignored.
fn other_conditions(
  column: Int,
  ignored: [Int],
  plans: [Plan],
  routing: Routing,
) -> List<List<JointCondition>> {
  var found = List<List<JointCondition>>()
  for decided in plans[column].decides {
    links = routing.links[decided]
    others = links.filter(link => not ignored.has(link.decider))
    if links.size == 1 or others.is_empty() { continue }

    found.push_unique(others.map(link => {
      index = routing.answers_asked_jointly_of(link.decider).find(link.answers)
        else panic("this rule has several conditions")

      JointCondition { decider: link.decider, index }
    }))
  }

  found
}
