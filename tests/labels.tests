// Filled labels follow the other columns.

import impute { Cell, Column, Options }
import random
import ../test/support/samples { fill, hiding, whole }

const rows = 600

fn with_gaps(truth: [Text]) -> Column {
  known = List.filled_by(rows, row => if row % 5 == 0 { none } else { some(truth[row]) })
  Column.labels("kind", known)
}

// Hides a fifth of the labels, and returns the share of those that come back right.
fn accuracy(others: List<Column>, truth: [Text]) -> F64 {
  imputation = fill(others + [with_gaps(truth)], Options { tables: 1, rounds: 2 })
  filled = imputation.tables[0].column("kind").labels()
  right = List.filled_by(rows / 5, i => i * 5).count(row => filled[row] == truth[row])
  F64(right) / F64(rows / 5)
}

test "a middle label is told from those on both sides, whichever is seen first" {
  first = each(0..3)
  var rng = random.new(1)
  levels = List.filled_by(rows, row => (row + first) % 3)
  x = whole("x", levels.map(level => F64(level) + rng.float()))
  unrelated = whole("unrelated", levels.map(_ => rng.normal()))
  expect accuracy([x, unrelated], levels.map(level => "level {level}")) > 0.9
}

test "labels that no single score could order are told apart" {
  var rng = random.new(each(0..5))
  places = List.filled_by(rows, _ => rng.below(4))
  east = whole("east", places.map(place => F64(place % 2) + 0.1 * rng.normal()))
  north = whole("north", places.map(place => F64(place / 2) + 0.1 * rng.normal()))
  expect accuracy([east, north], places.map(place => "corner {place}")) > 0.9
}

test "labels predict labels" {
  towns = Column.labels("town", List.filled_by(rows, row => some("town {row % 12}")))
  expect accuracy([towns], List.filled_by(rows, row => "county {row % 6}")) == 1.0
}

test "labels are compared exactly, and an empty one isn't a blank" {
  spellings: List<Text> = ["", "a", "A", " a", "é", "e\u{301}"]
  labels = List.filled_by(rows, row => spellings[row % 6])
  expect accuracy([Column.labels("twin", labels.map(label => some(label)))], labels) == 1.0
}

test "a column can have one label, or a different one in every row" {
  x = whole("x", List.filled_by(rows, row => F64(row)))
  expect accuracy([x], List.filled_by(rows, _ => Text("same"))) == 1.0
  expect accuracy([x], List.filled_by(rows, row => "name {row}")) == 0.0
}

test "a gap takes its label from as many of its neighbors as the options say" {
  neighbors = each(1..9)

  // Row 0 is the gap, and the nearest `near_count` donors have one label.
  near_count = each(max(neighbors - 1, 1), neighbors)
  x = List.filled_by(40, row => if row == 0 {
    -1e6
  } else if row <= near_count {
    F64(row)
  } else {
    F64(1000 + row)
  })

  known = List<Text?>.filled_by(40, row => if row == 0 {
    none
  } else if row <= near_count {
    some("near")
  } else {
    some("far")
  })

  imputation = fill([whole("x", x), Column.labels("kind", known)], Options {
    tables: 100,
    rounds: 1,
    neighbors,
  })

  reaches_far = imputation.tables.any(completed => completed.column("kind").labels()[0] == "far")
  expect reaches_far == (neighbors > near_count)
}

test "someone whose pay is inapplicable isn't given a job" {
  var rng = random.new(1)
  jobs = List.filled_by(rows, _ => rng.below(12))  // Job 0 is having none.
  ages = jobs.map(_ => F64(rng.between(20, 64)))
  pay = List.filled_by(rows, row => 3.0 * F64(jobs[row]) + 0.6 * ages[row] + 5.0 * rng.normal())
  imputation = fill(
    [
      whole("age", ages),
      hiding("pay", pay, row => jobs[row] == 0).inapplicable_where(row => jobs[row] == 0),
      with_gaps(jobs.map(job => "job {job}")),
    ],
    Options { rounds: 1 },
  )

  for completed in imputation.tables {
    for row, job in completed.column("kind").labels() {
      if jobs[row] == 0 { expect job == "job 0" }
    }
  }
}

// How another column shows that a row has a certain label.
type Sign = number | label | inapplicable

fn sign_cell(sign: Sign, is_shown: Bool) -> Cell {
  match sign {
    :number => :number(if is_shown { 1.0 } else { 0.0 })
    :label => :label("{is_shown}")
    :inapplicable => if is_shown { :inapplicable } else { :number(1.0) }
  }
}

test "labels that other columns give away come back right, whatever predicts the rest" {
  (sign, shown_count, label_count) = (each(Sign.all), each(1, 2, 3), each(5, 8, 20))
  var rng = random.new(each(0..3))
  kinds = List.filled_by(rows, _ => rng.below(label_count))
  var columns = List.filled_by(shown_count, shown => {
    Column { name: "sign {shown}", cells: kinds.map(kind => sign_cell(sign, kind == shown)) }
  })

  columns.push(whole("hint", kinds.map(kind => F64(kind % 4) + 2.0 * rng.normal())))
  columns.push(with_gaps(kinds.map(kind => "{kind}")))
  for completed in fill(columns, Options { tables: 5, rounds: 1 }).tables {
    for row, label in completed.column("kind").labels() {
      for shown in 0..shown_count { expect (label == "{shown}") == (kinds[row] == shown) }
    }
  }
}

test "someone whose pay is missing, and so applies, is given a job" {
  jobs = List.filled_by(rows, row => Text(if row % 5 == 1 { "none" } else { "shop" }))
  pay = hiding("pay", List.filled_by(rows, row => F64(row)), row => row % 5 < 2)
    .inapplicable_where(row => jobs[row] == "none")

  expect fill([with_gaps(jobs), pay], Options { tables: 1 }).tables[0].column("kind").labels()
    == jobs.map(job => some(job))
}
