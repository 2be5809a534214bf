// Skip rules keep the relations among the columns around them.

import impute { Cell, Column, Options }
import random { Rng }
import ../test/support/analyses { correlation, where_both }
import ../test/support/samples { fill, hiding, noisy, shuffled, whole }

const rows = 4000

fn correlation_where_both(first: [F64?], second: [F64?]) -> F64 {
  (xs, ys) = where_both(first, second, _ => true)
  correlation(xs, ys)
}

fn known(values: [F64]) -> List<F64?> { values.map(value => some(value)) }

// Leaves out the values in the rows where the deciding one is negative or inapplicable.
fn asked(values: [F64?], deciding: [F64?]) -> List<F64?> {
  List.filled_by(rows, row => if deciding[row] is some(x) and x >= 0.0 {
    values[row]
  } else {
    none
  })
}

fn losing(name: Str, values: [F64?], is_lost: fn(Int) -> Bool) -> Column {
  Column.numbers(name, List.filled_by(rows, row => if is_lost(row) { none } else { values[row] }))
}

// Fills the columns, in a random order, and checks the first few against the truth.
fn expect_relations(columns: [Column], truth: [List<F64?>], edit rng: Rng) {
  tables = fill(shuffled(columns, edit rng), Options { tables: 2, rounds: 5 }).tables
    .map(completed => columns[..truth.size].map(column => completed.column(column.name).numbers()))

  for a in 0..truth.size {
    blanks = tables.sum(values => F64(values[a].count(value => value is none))) / 2.0
    expect blanks.is_near(F64(truth[a].count(value => value is none)), 0.02 * F64(rows))
    for b in 0..a {
      found = tables.sum(values => correlation_where_both(values[a], values[b])) / 2.0
      expect found.is_near(correlation_where_both(truth[a], truth[b]), 0.05)
    }
  }
}

test "relations are kept down a chain that's lost together, even if its top isn't a predictor" {
  set_time_limit(120s)
  (is_predictor, loses_outcome) = (each(true, false), each(true, false))
  var rng = random.new(each(0..3))
  cause = List.filled_by(rows, _ => 0.7 + rng.normal())
  top = known(noisy(cause, 0.8, edit rng))
  middle = asked(known(noisy(cause, 0.8, edit rng)), top)
  bottom = asked(known(noisy(cause, 0.8, edit rng)), middle)
  outcome = known(noisy(cause, 0.8, edit rng))

  is_lost = cause.map(x => rng.chance(if x > 0.7 { 0.15 } else { 0.5 }))
  columns = [
    Column { ..losing("top", top, row => is_lost[row]), is_predictor },
    losing("middle", middle, row => is_lost[row]).applies_when("top", :range(0, none)),
    losing("bottom", bottom, row => is_lost[row] or rng.chance(0.2))
      .applies_when("middle", :range(0, none)),
    losing("outcome", outcome, row => (loses_outcome and is_lost[row]) or rng.chance(0.1)),
    whole("cause", cause),
  ]

  expect_relations(columns, [top, middle, bottom, outcome], edit rng)
}

test "a restated column still follows its row when one decider joins it to many others" {
  set_time_limit(120s)
  var rng = random.new(1)
  age = List.filled_by(rows, _ => some(2.0 + rng.normal()))
  x = List.filled_by(rows, _ => rng.normal())
  inches = asked(known(noisy(x, 0.5, edit rng)), age)
  lacks_height = x.map(_ => rng.chance(0.35))

  var answers: List<Column> = [
    losing("inches", inches, row => lacks_height[row]),
    losing("centimeters", inches.map(value => value.map(y => 2.54 * y)), row => lacks_height[row]),
  ]
  for at in 0..10 {
    answers.push(losing("{at}", asked(x.map(_ => some(rng.normal())), age), _ => rng.chance(0.3)))
  }

  columns = [whole("x", x)]
    + answers.map(column => column.applies_when("age", :range(0, none)))
    + [losing("age", age, row => row % 100 == 0)]

  expect_relations(columns, [known(x), inches], edit rng)
}

test "a gap follows whether a column applies, when that's known and the two are lost together" {
  var rng = random.new(1)
  ages = List.filled_by(rows, _ => F64(rng.between(0, 85)))
  works = ages.map(age => 16.0 <= age <= 69.0)
  is_lost = works.map(_ => rng.chance(0.3))
  commutes = works.map(does => rng.float() + (if does { 10.0 } else { 0.0 }))
  columns = [
    whole("age", ages),
    hiding("commute", commutes, row => is_lost[row] and works[row]),
    hiding("pay", ages, row => is_lost[row] or not works[row] or rng.chance(0.1))
      .applies_when("age", :range(16, 69)),
  ]

  for row, commute in fill(columns, Options { tables: 1 }).tables[0].column("commute").numbers() {
    expect (commute is some(minutes) and minutes > 5.0) == works[row]
  }
}
