import random
import ../data/tables { Column, Table }
import ./planning { Options }

fn table_of(rows: [[u8?; 6]], is_predictor: [Bool; 6] = [true; 6]) -> Table {
  columns = List.filled_by(6, at => {
    column = Column.numbers("{at}", rows.map(row => row[at].map(value => F64(value))))
    Column { ..column, is_predictor: is_predictor[at] }
  })

  Table.new(columns)
}

fn plans_for(input: Table) -> List<Plan> {
  planning.plan_table(input, planning.find_shortages(input, 2), Options {})
}

fn families_for(input: Table) -> List<Family> {
  families(plans_for(input), tables.routing_of(input))
}

test "a round fills each gap once, and a guess that was ignored isn't used again" (
  rows: List<[u8?; 6]>,
  is_predictor: [Bool; 6],
) {
  input = table_of(rows, is_predictor)
  plans = plans_for(input)
  var filled = plans.map(_ => List<Size>())
  var stale = rows.map(_ => Set<Int>())
  for each_family in families_for(input) {
    for step in each_family.steps {
      expect step.evidence.ignored_values.has(step.column)
      for row in step.gaps.map(gap => plans[step.column].gaps[gap]) {
        expect stale[row].all(column => step.evidence.ignored_values.has(column))
        stale[row] = Set.of(step.evidence.ignored_values.filter(column => column != step.column))
        filled[step.column].push(row)
      }
    }

    expect stale.all(columns => columns.is_empty())
  }

  for column, plan in plans {
    expect filled[column].sorted() == plan.gaps.filter(_ => plan.is_filled())
  }
}

test "each gap is settled once, as soon as its family has filled its row" (rows: List<[u8?; 6]>) {
  input = table_of(rows)
  plans = plans_for(input)
  for Family { columns, settlings, .. } in families_for(input) {
    for column in columns {
      own = settlings.filter(settling => settling.column == column)
      expect own.flat_map(settling => copy settling.rows).sorted() == plans[column].gaps
    }

    for settling in settlings {
      for row in settling.rows {
        expect columns.last_where(column => rows[row][column] is none) == settling.after
      }
    }
  }
}

test "with too many patterns, the steps are limited and go to the commonest" {
  var rng = random.new(1)
  var rows = List<[u8?; 6]>.filled(2000, [none; 6])
  for edit row in rows[..1000] {
    for edit cell in row {
      if rng.chance(0.5) { cell = u8(rng.below(256)) }
    }
  }

  [only] = families_for(table_of(rows)) else panic("the columns are missing together")
  expect only.steps.size == 18
  expect only.steps.any(step => step.evidence.ignored_values.size == 6 and step.gaps.size >= 1000)
}

test "with too many patterns of marks, a decider's steps are limited too" {
  var rng = random.new(1)
  jobs = List<Text?>.filled_by(2000, row => if row < 1000 { none } else { "{row % 2 == 0}" })
  answers = List.filled_by(10, at => {
    Column.numbers("{at}", jobs.map(job => if job == "true" { some(rng.float()) } else { none }))
      .inapplicable_where(row => row < 1000 and rng.chance(0.5))
      .applies_when("job", :labels(["true"]))
  })

  [only] =
    families_for(Table.new(answers + [Column.labels("job", jobs)])) else panic("job joins them")
  expect only.columns[0] == 10
  expect only.steps.count(step => step.column == 10) <= 2 * (3 * 10) + 10
}

test "a kept-back value doesn't hide that two columns are close, whichever comes first" {
  a = Column.numbers("a", List<F64?>.filled_by(100, row => if row % 5 == 0 {
    none
  } else {
    F64(row)
  }))

  var b = Column.numbers("b", List<F64?>.filled_by(100, row => if row % 7 == 0 {
    none
  } else {
    F64(row)
  }))

  b.cells[1] = :number(5000.0)
  expect families_for(Table.new([a, b])).size == 2

  columns: List<Column> = [a, b.kept_back_where(row => row == 1)]
  input = Table.new(if each(true, false) { columns } else { columns.reversed() })
  expect families_for(input).size == 1
}
