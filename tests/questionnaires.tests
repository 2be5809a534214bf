// Random questionnaires, against a slow model of the skip rules that shares no code with them.

import impute { Answers, Cell, Column, Condition, Options, Shortage, Table }
import random { Rng }
import ../test/support/samples { fill }

fn position(columns: [Column], name: Str) -> Int {
  columns.find_where(column => column.name == name) else panic("every decider exists")
}

fn fits(answers: Answers, cell: Cell) -> Bool {
  match answers {
    :labels(labels) => labels.any(label => cell == :label(label))
    :range(low, high) => cell is :number(x) and x >= (low else -1e9) and x <= (high else 1e9)
  }
}

// Whether a column's rule holds in a row of cells, and the rules above it do too.
fn holds(columns: [Column], at: Int, cells: [Cell]) -> Bool {
  columns[at].skip_rule.all(condition => {
    decider = position(columns, condition.decider)
    fits(condition.answers, cells[decider]) and holds(columns, decider, cells)
  })
}

// Whether it fails, whatever the row's missing cells turn out to be.
fn has_failed(columns: [Column], at: Int, cells: [Cell]) -> Bool {
  columns[at].skip_rule.any(condition => {
    decider = position(columns, condition.decider)
    if cells[decider] is :missing {
      has_failed(columns, decider, cells)
    } else {
      not fits(condition.answers, cells[decider])
    }
  })
}

fn row_of(columns: [Column], row: Int) -> List<Cell> {
  columns.map(column => copy column.cells[row])
}

fn lenders(column: Column) -> List<Int> {
  positions(column.cells.size)
    .filter(row => column.cells[row].has_value() and not column.kept_back.has(row))
}

// Tries every choice of donors for the row's missing cells.
fn can_hold(columns: [Column], row: Int) -> Bool {
  var choices: List<List<Cell>> = [[]]
  for column in columns {
    var options: List<Cell> = [column.cells[row]]
    if column.cells[row] is :missing {
      for donor in lenders(column) { options.push_unique(column.cells[donor]) }
    }

    choices = choices.flat_map(cells => options.map(cell => cells + [cell]))
  }

  choices.any(
    cells => positions(columns.size)
      .all(at => not columns[at].cells[row].has_value() or holds(columns, at, cells))
  )
}

fn positions(count: Size) -> List<Int> { List.filled_by(count, at => at) }

fn is_gap(columns: [Column], at: Int, row: Int) -> Bool {
  columns[at].cells[row] is :missing and not has_failed(columns, at, row_of(columns, row))
}

fn report(columns: [Column], at: Int, min_donors: Int) -> Shortage? {
  column = columns[at]
  donors = lenders(column).size
  gaps = positions(column.cells.size).count(row => is_gap(columns, at, row))
  if gaps == 0 { return none }
  if donors < min_donors { return Shortage { column: column.name, donors, gaps } }

  for other, decider in columns {
    is_named = column.skip_rule.any(condition => condition.decider == decider.name)
    if is_named and report(columns, other, min_donors) is not none {
      return Shortage { column: column.name, donors, gaps, unfilled_decider: decider.name }
    }
  }

  none
}

fn invent_answers(has_labels: Bool, edit rng: Rng) -> Answers {
  if has_labels {
    return :labels(List.filled_by(rng.between(1, 5), _ => "{rng.below(4)}"))
  }

  low = rng.below(2)
  high = F64(low + rng.below(3))
  :range(if rng.chance(0.3) { none } else { F64(low) }, if rng.chance(0.3) { none } else { high })
}

// People answer by the rules, apart from a rare slip, and then some of the cells are lost.
fn invent_survey(edit rng: Rng, most_rows: Int = 24, slip: F64 = 0.02) -> List<Column> {
  size = rng.between(1, most_rows)
  has_labels = List.filled_by(rng.between(2, 5), _ => rng.chance(0.5))
  var columns = List.filled_by(has_labels.size, at => {
    skip_rule = List.filled_by(if at == 0 { 0 } else { rng.below(3) }, _ => {
      decider = rng.below(at)
      Condition { decider: "c{decider}", answers: invent_answers(has_labels[decider], edit rng) }
    })

    Column { name: "c{at}", cells: [], is_predictor: rng.chance(0.8), skip_rule }
  })

  losses = columns.map(_ => 0.7 * rng.float())
  for _ in 0..size {
    var cells = List<Cell>()
    for at in 0..columns.size {
      value = rng.below(3)
      is_asked = (holds(columns, at, cells) and rng.chance(0.95)) or rng.chance(slip)
      cells.push(
        if not is_asked {
          :inapplicable
        } else if has_labels[at] {
          :label("{value}")
        } else {
          :number(F64(value))
        }
      )
    }

    for at, cell in cells {
      is_lost = rng.chance(if cell.has_value() { losses[at] } else { 0.7 })
      columns[at].cells.push(if is_lost { :missing } else { cell })
    }
  }

  rng.shuffle(edit columns)
  columns
}

fn expect_model(columns: List<Column>, min_donors: impute.Count, seed: Int) {
  imputation = fill(columns, Options { tables: 3, rounds: 2, min_donors }, seed)
  reports = positions(columns.size).map(at => report(columns, at, min_donors))
  expect imputation.unfilled == reports.filter_map(shortage => copy shortage)

  for completed in imputation.tables {
    for at, column in columns {
      after = completed.columns[at]
      for row, given in column.cells {
        cells = completed.columns.map(other => copy other.cell(row))
        if cells[at].has_value() { expect not has_failed(columns, at, cells) }

        if not is_gap(columns, at, row) {
          expect after.donors[row] is none
          expect cells[at] == (if given is :missing { :inapplicable } else { given })
        } else if reports[at] is not none {
          expect after.donors[row] is none and cells[at] is :missing
        } else if has_failed(columns, at, cells) {
          expect after.donors[row] is none and cells[at] is :inapplicable
        } else {
          expect after.donors[row] is some(donor)
            and cells[at] == column.cells[donor]
            and lenders(column).has(donor)
          expect cells[at].has_value()
        }
      }
    }
  }
}

// Lists any rows as kept back, as a caller who builds a column by hand may: blank ones, and one
// past each end.
fn keep_some_back(edit column: Column, edit rng: Rng) {
  share = [0.0, 0.2, 0.5, 1.0][rng.below(4)] * rng.float().sqrt()
  for row in -1..=column.cells.size {
    if rng.chance(share) { column.kept_back.add(row) }
  }
}

// Returns whether the survey was accepted.
fn try_survey(seed: Int, keeps_back: Bool = false) -> Bool {
  var rng = random.new(seed)
  var columns = invent_survey(edit rng)
  if keeps_back {
    for edit column in columns { keep_some_back(edit column, edit rng) }
  }

  _ = Table.new(columns) catch e {
    expect e is :cannot_apply(name, row)
      and columns[position(columns, name)].cells[row].has_value()
      and not can_hold(columns, row)

    return false
  }

  expect positions(columns[0].cells.size).all(row => can_hold(columns, row))
  expect_model(columns, rng.between(1, 4), seed)
  true
}

test "any questionnaire is refused, or completed by its rules" (seed: Int) {
  _ = try_survey(seed, keeps_back: each(false, true))
}

test "of a thousand questionnaires, plenty are accepted and plenty refused" {
  set_time_limit(120s)
  expect 600 < positions(1000).count(seed => try_survey(seed)) < 900
}

test "the same goes for a thousand that keep values back" {
  set_time_limit(120s)
  expect 500 < positions(1000).count(seed => try_survey(seed, keeps_back: true)) < 900
}

test "questionnaires with enough rows to be divided into strata are completed by their rules" {
  set_time_limit(120s)
  var accepted = 0
  for seed in 0..150 {
    var rng = random.new(seed)
    var columns = invent_survey(edit rng, most_rows: 200, slip: 0.0)
    for edit column in columns { keep_some_back(edit column, edit rng) }
    _ = Table.new(columns) catch :cannot_apply(_, _) { continue }
    expect_model(columns, 2, seed)
    accepted += 1
  }

  expect accepted > 100
}

test "a questionnaire gets the same tables from the same random numbers" {
  options = Options { tables: 3, min_donors: 2 }
  for seed in 0..300 {
    var rng = random.new(seed)
    columns = invent_survey(edit rng)
    _ = Table.new(columns) catch :cannot_apply(_, _) { continue }
    expect fill(columns, options, seed).tables == fill(columns, options, seed).tables
  }
}
