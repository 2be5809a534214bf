// What a caller can rely on for a table with skip rules.

import impute { Column, Options, Shortage }
import ../test/support/samples { fill, hiding }
import ./helpers { cells_of, donors_of, pay_of, written }

const two_donors = Options { tables: 200, min_donors: 2 }

const job = written("job", "yes yes no no yes ? ?")
const pay = pay_of("30 40 ? ? ? ? 50")

test "a cell whose rule already fails isn't a gap, even in a column that's left unfilled" {
  imputation = fill([job, pay], Options { ..two_donors, min_donors: 4 })
  expect imputation.unfilled == [Shortage { column: "pay", donors: 3, gaps: 2 }]
  for completed in imputation.tables {
    expect completed.column("pay").cells() == cells_of("30 40 - - ? ? 50")
    expect completed.column("pay").original.value == pay
    expect not completed.column("job").labels().has(none)
    expect completed.column("job").labels()[6] == "yes"
  }
}

test "a column is left unfilled if the one that decides it is" {
  columns = [written("job", "yes ? ? ? ?"), pay_of("30 40 50 ? ?")]
  imputation = fill(columns, two_donors)
  expect imputation.unfilled == [
    Shortage { column: "job", donors: 1, gaps: 4 },
    Shortage { column: "pay", donors: 3, gaps: 2, unfilled_decider: "job" },
  ]

  expect "{imputation.unfilled[1]}"
    == "pay was left unfilled, with 3 donors for 2 gaps, because job was"
  for completed in imputation.tables {
    for column in columns { expect completed.column(column.name).cells() == column.cells }
  }
}

test "a report names the first unfilled decider in the table, unless donors were too few anyway" {
  any_number = impute.Answers.range(none, none)
  columns = [
    written("both", "1 2 ?").applies_when("sparse", any_number).applies_when("waits", any_number),
    written("waits", "1 2 ?").applies_when("sparse", any_number),
    written("sparse", "1 ? ?"),
    written("short", "1 ? ?").applies_when("sparse", any_number),
    written("whole", "1 2 -").applies_when("sparse", any_number),
    written("free", "1 ? ?").applies_when("whole", :range(1, 1)),
  ]

  expect fill(columns, two_donors).unfilled.map(report => (report.column, report.unfilled_decider))
    == [("both", "waits"), ("waits", "sparse"), ("sparse", none), ("short", none)]
}

fn pregnancies() -> List<Column> {
  [
    written("sex", "f f m f ? m"),
    written("age", "20 49 30 50 ? ?"),
    written("pregnant", "yes no ? ? no ?")
      .applies_when("sex", :labels(["f"]))
      .applies_when("age", :range(15, 49)),
  ]
}

test "a column whose missing cells are all skipped has no gaps, and isn't reported" {
  imputation = fill(pregnancies())
  expect imputation.unfilled.map(report => report.column) == ["sex", "age"]
  for completed in imputation.tables {
    expect completed.column("pregnant").labels() == ["yes", "no", none, none, "no", none]
  }
}

test "an observed value makes each of its deciding gaps fit" {
  imputation = fill(pregnancies(), two_donors)
  expect donors_of(imputation, "sex", 4) == [0, 1, 3]
  expect donors_of(imputation, "age", 4) == [0, 1, 2]
  for completed in imputation.tables {
    expect completed.column("pregnant").labels() == ["yes", "no", none, none, "no", none]
  }
}

test "among the donors that fit, a gap borrows from the nearest" {
  (gap, nearest) = each((15, [14, 16].list()), (35, [28, 29].list()))
  x = List.filled_by(40, row => F64(row))
  columns = [
    hiding("x", x, _ => false),
    hiding("age", x, row => row == gap),
    hiding("grade", x, row => row != gap).applies_when("age", :range(10, 29)),
  ]

  imputation = fill(columns, Options { tables: 50, neighbors: 2 })
  expect donors_of(imputation, "age", gap).map(row => Int(row)) == nearest
}

test "each table decides whether a gap applies, in any order, even with no predictors" {
  is_predictor = each(true, false)
  columns = [job, pay].map(column => Column { ..column, is_predictor })
  imputation = fill(if each(true, false) { columns } else { columns.reversed() }, two_donors)
  expect imputation.unfilled.is_empty()
  expect donors_of(imputation, "pay", 4) == [0, 1, 6]
  expect donors_of(imputation, "job", 6) == [0, 1, 4]

  var answers = Set<Text>()
  for completed in imputation.tables {
    after = completed.column("pay")
    expect after.cells()[2..4] == cells_of("- -") and after.donors[2..4].all(donor => donor is none)
    expect after.donors[4] is not none

    answer = completed.column("job").labels()[5] else panic("job always applies")
    expect (after.donors[5] is not none) == (answer == "yes")
    expect after.cell(5)
      == (if after.donors[5] is some(donor) { pay.cells[donor] } else { :inapplicable })
    answers.add(answer)
  }

  expect answers.size == 2
}

test "rules hold down a chain, and values fit all the way up it" {
  imputation = fill(
    [
      written("age", "10 15 16 40 70 ? ?"),
      written("job", "? ? yes no ? ? ?").applies_when("age", :range(16, 69)),
      pay_of("? ? 20 ? ? 35 ?"),
    ],
    two_donors,
  )

  expect imputation.unfilled.is_empty()
  expect donors_of(imputation, "age", 5) == [2, 3] and donors_of(imputation, "job", 5) == [2]
  expect donors_of(imputation, "age", 6) == [0, 1, 2, 3, 4]
    and donors_of(imputation, "job", 6) == [2, 3]
  for completed in imputation.tables {
    (jobs, pays) = (completed.column("job").labels(), completed.column("pay").numbers())
    expect jobs[..6] == [none, none, "yes", "no", none, "yes"]
    expect pays[..6] == [none, none, 20.0, none, none, 35.0]
    expect (jobs[6] is not none) == (completed.column("age").donors[6] is some(2 | 3))
    expect (pays[6] is not none) == (jobs[6] == "yes")
  }
}

test "a marked cell stays blank where its rule holds, and fails the rules that name it" {
  bonus = written("bonus", "1 2 ? ?").applies_when("pay", :range(none, none))
  for completed in fill(
    [written("job", "yes yes yes ?"), pay_of("30 40 - -"), bonus],
    two_donors,
  ).tables {
    expect completed.column("pay").cells() == cells_of("30 40 - -")
    expect completed.column("bonus").cells() == cells_of("1 2 - -")
  }
}

test "a cell counts as skipped if it was missing and its rule fails, but not if it was marked" {
  imputation = fill([written("job", "yes yes no no yes ?"), pay_of("30 40 ? - - ?")], two_donors)
  var answers = Set<Text>()
  for completed in imputation.tables {
    answer = completed.column("job").labels()[5] else panic("job always applies")
    expect completed.column("pay").is_skipped == [false, false, true, false, false, answer == "no"]
    answers.add(answer)
  }

  expect answers == Set.of(["yes", "no"])
}
