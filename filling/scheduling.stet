// Decides which gaps a round predicts from which columns, and in what order.
//
// If closely related cells of a row are missing, like a total and its part, and each were predicted
// from the other, they'd only confirm each other's guesses. What was observed in the row would have
// no say. So the first is predicted without the second, which then follows it. The same goes for
// a deciding column and those that it decides.

import math
import ../data/routing { Routing }
import ./deciding { Evidence, Situation, decides_any }
import ./overlaps
import ./planning { Plan }
import ./stand_ins
import ./terms

// Some related columns, and the steps that fill them.
pub data Family { columns: List<Int>, steps: List<Step>, settlings: List<Settling> }

// Some of a column's gaps, whose rows have no more to fill in the family once `after` is filled.
pub data Settling { after: Int, column: Int, rows: List<Size> }

// One prediction, for some of a column's gaps.
pub data Step {
  column: Int,
  // Indexes into the gaps of the column's plan.
  gaps: List<Int>,
  // Which of the plan's pools they borrow from.
  pool: Size,
  evidence: Evidence,
  // The column's other gaps that these ones learn from, as they were last filled.
  stand_ins: List<Int> = [],
  // If these gaps are predicted from strangers, whether each row has one of those.
  overlap: List<Bool>?,
}

// Two columns that are less correlated than this forget 99% of their first guesses in ten rounds.
const close_correlation = 0.8

// Each step costs a regression, and a large family's rows can lack its columns in very many ways.
const steps_per_column = 3

// A column whose values predict nothing goes last and alone, since nothing follows it and it has to
// see the final values. If it decides other gaps, it goes as late as it can before them.
pub fn families(plans: [Plan], routing: Routing) -> List<Family> {
  var leading = List<Int>(), last = List<Int>()
  for column, plan in plans {
    if not plan.is_filled() { continue }
    if plan.predicts() or decides_gaps(column, plans) {
      leading.push(column)
    } else {
      last.push(column)
    }
  }

  groups = connect(leading, (a, b) => are_related(plans[a], plans[b]))
  joined = connect(groups, (a, b) => decides_any(a, b, plans) or decides_any(b, a, plans))
    .sorted_by(members => members.flatten().any(column => plans[column].inputs.is_empty()))

  joined.map(members => family(members, plans, routing))
    + last.map(column => family([[column]], plans, routing))
}

// Puts items together if they're linked, directly or through others.
fn connect<T: Owned + Copy + Equal>(items: [T], are_linked: fn(T, T) -> Bool) -> List<List<T>> {
  var sets = List<List<T>>()
  for item in items {
    linked = sets.filter(set => set.any(other => are_linked(item, other)))
    sets.retain(set => not linked.has(set))
    sets.push(linked.flatten() + [item])
  }

  sets
}

fn decides_gaps(column: Int, plans: [Plan]) -> Bool {
  plans[column].decides.any(other => plans[other].is_filled())
}

// Each of the groups has related columns, and skip rules join them.
fn family(groups: [List<Int>], plans: [Plan], routing: Routing) -> Family {
  order = fill_order(groups, plans, routing)
  batches = rows_by_ignored(order, groups, plans)
  var steps = List<Step>()
  for column in order {
    situations = deciding.situations(column, plans, routing)
    strangers = overlaps.strangers(column, plans)
    for tail, rows in batches {
      if tail[0] != column { continue }
      batch = rows.map(row => Int(plans[column].gaps.partition_point(gap => gap < row)))
      for situation, gaps in batch.group_by(gap => copy situations[gap]) {
        evidence = deciding.evidence(column, tail, situation, plans, routing)
        heeded = strangers.filter(other => not evidence.ignored_values.has(other))
        overlap = overlaps.rows_with(heeded, plans)
        step = Step { column, gaps, pool: situation.pool, evidence, overlap }
        steps.push(Step { ..step, stand_ins: stand_ins.find(step, situations, plans) })
      }
    }
  }

  Family { columns: order, steps, settlings: settlings(order, plans) }
}

// Regressions learn from a row as soon as it's done. If they waited for the whole family, two
// columns would each follow the other's last round. Each table would then average two separate
// chains, and the tables would agree too well.
fn settlings(order: [Int], plans: [Plan]) -> List<Settling> {
  var last_lacked = Map<Size, Int>()
  for column in order {
    for row in plans[column].gaps { last_lacked[row] = column }
  }

  order.flat_map(column => {
    plans[column].gaps
      .group_by(row => last_lacked.get(row) else panic("each gap's row is listed"))
      .map((after, rows) => Settling { after, column, rows })
  })
}

fn fill_order(groups: [List<Int>], plans: [Plan], routing: Routing) -> List<Int> {
  // In this order, rows that dropped out of a study at different times can share their steps.
  columns = groups.flat_map(group => group.sorted_by(column => plans[column].gaps.size))
  quiet = columns.filter(column => plans[column].inputs.is_empty())

  var order = List<Int>()
  for column in columns.sorted_by(
    column => quiet.has(column) or decides_any(quiet, [column], plans)
  ) {
    for other in routing.order {
      if plans[other].decides.has(Size(column)) and columns.has(other) { order.push_unique(other) }
    }

    order.push_unique(column)
  }

  order
}

// Groups the gaps by what they ignore: their own column, and then the later ones that their row
// lacks. The commonest patterns go first. If the steps run out, a gap ignores just its own column.
fn rows_by_ignored(order: [Int], groups: [List<Int>], plans: [Plan]) -> Map<List<Int>, List<Size>> {
  var batches = Map<List<Int>, List<Size>>()
  for column in order { batches[[column]] = [] }

  for (lacked, rows) in patterns(order, groups, plans) {
    tails = List.filled_by(lacked.size, at => copy lacked[at..])
    new_steps = tails.count(tail => not batches.has(tail))
    has_room = batches.size + new_steps <= steps_per_column * order.size
    for tail in tails {
      ignored = if has_room { tail[..] } else { tail[..1] }
      batches.get_or_insert(ignored, []).extend(rows)
    }
  }

  batches
}

// Returns each set of these columns that some rows lack, along with those rows, commonest first.
fn patterns(columns: [Int], groups: [List<Int>], plans: [Plan]) -> List<(List<Int>, List<Size>)> {
  var lacked_by_row = Map<Size, List<Int>>()
  for column in columns {
    for row in plans[column].gaps { lacked_by_row.get_or_insert(row, []).push(column) }
  }

  var rows_by_lacked = Map<List<Int>, List<Size>>()
  for row, lacked in lacked_by_row { rows_by_lacked.get_or_insert(lacked, []).push(row) }

  // Where no decider is missing, nothing joins the groups, and apart they have far fewer patterns.
  var rows_by_part = Map<List<Int>, List<Size>>()
  for lacked, rows in rows_by_lacked {
    is_joined = decides_any(lacked, lacked, plans)
    for _, part in lacked.group_by(column => if is_joined {
      none
    } else {
      groups.find_where(group => group.has(column))
    }) {
      rows_by_part.get_or_insert(part, []).extend(rows)
    }
  }

  rows_by_part.map((lacked, rows) => (copy lacked, copy rows)).sorted_by(((_, rows)) => -rows.size)
}

// A derived column may not be close to any one of its sources, but it's missing when they are.
fn are_related(a: Plan, b: Plan) -> Bool {
  is_lost_with(a, b) or is_lost_with(b, a) or are_close(a, b)
}

fn is_lost_with(plan: Plan, other: Plan) -> Bool {
  known_share(plan, other.gaps) < known_share(plan, other.donors) / 2.0
}

// One odd value can hide any correlation, so those that are kept back are left out.
fn are_close(plan: Plan, other: Plan) -> Bool {
  rows = plan.donors.filter(row => is_known(other, row) and not other.column.is_kept_back(row))
  own = plan.inputs.filter_map(values => terms.standardize(rows.map(row => values[row])))
  others = other.inputs.filter_map(values => terms.standardize(rows.map(row => values[row])))
  own.any(a => others.any(b => math.dot(a.donors, b.donors).abs() > close_correlation))
}

fn known_share(plan: Plan, rows: [Size]) -> F64 {
  F64(rows.count(row => is_known(plan, row))) / F64(rows.size)
}

fn is_known(plan: Plan, row: Size) -> Bool { not plan.is_gap(row) }
