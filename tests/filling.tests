// What a caller can rely on for any table.

import impute { Cell, Column, Estimate, Imputation, Options, Shortage, Table }
import random
import ../test/support/samples { fill, hiding }

// The numbers from 0, of which only the first `observed` are known.
fn counting(name: Str, observed: Int, size: Size) -> Column {
  hiding(name, List.filled_by(size, row => F64(row)), row => row >= observed)
}

test "a gap borrows an observed value, and its donor is recorded" {
  pay = Column.numbers("pay", [none, 7.5, none]).inapplicable_where(row => row == 2)
  town = Column.labels("town", [none, none, "Ely"]).inapplicable_where(row => row == 0)
  completed = fill([pay, town], Options { min_donors: 1 }).tables[0]
  expect completed.column("pay").numbers() == [7.5, 7.5, none]
  expect completed.column("pay").donors == [1, none, none]
  expect completed.column("town").labels() == [none, "Ely", "Ely"]
  expect completed.column("town").donors == [none, 2, none]

  expect completed.column("age") fails :no_such_column("age")
  expect completed.column("pay").labels() fails :not_a_label("pay", 0)
  expect completed.column("town").numbers() fails :not_a_number("town", 1)
}

test "nine donors are too few, and ten are enough" {
  imputation = fill([counting("nine", 9, 12), counting("ten", 10, 12), counting("empty", 0, 12)])
  expect imputation.unfilled == [
    Shortage { column: "nine", donors: 9, gaps: 3 },
    Shortage { column: "empty", donors: 0, gaps: 12 },
  ]

  expect "{imputation.unfilled[0]}" == "nine was left unfilled, with 9 donors for 3 gaps"
  expect imputation.tables.size == 20
  for completed in imputation.tables {
    expect completed.column("nine").cells() == counting("nine", 9, 12).cells
    expect completed.column("nine").numbers() fails :unfilled("nine")
    expect not completed.column("ten").numbers().has(none)
  }
}

test "a short column with no gaps isn't reported" {
  expect fill([counting("a", 2, 5).inapplicable_where(row => row >= 2)]).unfilled.is_empty()
}

test "a table with no columns is completed, and has nothing to report or pool" {
  imputation = fill([])
  expect imputation.tables.size == 20 and imputation.unfilled.is_empty()
  expect imputation.tables.all(completed => completed.columns.is_empty())
  expect imputation.pool_each(_ => List<Estimate>()).is_empty()
}

test "two columns that are never observed together are both filled" {
  values = List.filled_by(40, row => F64(row))
  imputation =
    fill([hiding("x", values, row => row % 2 == 0), hiding("y", values, row => row % 2 == 1)])
  expect imputation.unfilled.is_empty()
  for completed in imputation.tables {
    for column in completed.columns { expect column.cells().all(cell => cell.has_value()) }
  }
}

fn first_donors(imputation: Imputation) -> List<List<Size?>> {
  imputation.tables.map(completed => copy completed.columns[0].donors)
}

fn donors_for(seed: Int) -> List<List<Size?>> {
  first_donors(fill([counting("a", 20, 40), counting("b", 30, 40)], seed: seed))
}

test "the random numbers decide the tables, which differ from each other" {
  expect donors_for(1) == donors_for(1)
  expect Set.of(donors_for(1) + donors_for(2)).size == 40
}

test "two calls in a row use different random numbers, and so do all of their tables" {
  input = Table.new([counting("a", 20, 40)])
  var rng = random.new(1)
  first = impute.fill(input, edit rng, Options { tables: 300 })
  second = impute.fill(input, edit rng, Options { tables: 300 })
  expect Set.of(first_donors(first) + first_donors(second)).size == 600
}

test "different seeds give different tables" {
  options = Options { tables: 1, rounds: 1 }
  tables = List.filled_by(1000, seed => first_donors(fill([counting("a", 20, 40)], options, seed)))
  expect Set.of(tables).size == 1000
}

test "each further round draws the donors again" {
  tables = List.filled_by(60, at => {
    first_donors(fill([counting("a", 20, 40)], Options { tables: 1, rounds: at + 1 }))
  })

  expect Set.of(tables).size == 60
}

test "the defaults are those in the README" {
  expect Options {}
    == Options { tables: 20, rounds: 10, neighbors: 5, min_donors: 10, predictor_labels: 50 }
}

type Finite = F64 where it.is_finite()
type Entry = wild(Finite) | small(u8) | missing | inapplicable
type Few = Int where 1 <= it <= 4

fn to_cell(entry: Entry, has_labels: Bool) -> Cell {
  match entry {
    :wild(x) => if has_labels { :label("{x}") } else { :number(x) }
    :small(n) => if has_labels { :label("{n % 4}") } else { :number(F64(n % 4)) }
    :missing => :missing
    :inapplicable => :inapplicable
  }
}

test "any table is completed by the rules" (
  rows: List<[Entry; 4]>,
  has_labels: [Bool; 4],
  min_donors: Few,
  seed: Int,
) {
  columns = List.filled_by(4, at => {
    Column { name: "c{at}", cells: rows.map(row => to_cell(row[at], has_labels[at])) }
  })

  imputation = fill(columns, Options { tables: 2, min_donors }, seed)
  for column in columns {
    is_short = column.cells.count(cell => cell is :number(_) | :label(_)) < min_donors
    is_reported = imputation.unfilled.any(shortage => shortage.column == column.name)
    expect is_reported == (is_short and column.cells.has(:missing))

    for completed in imputation.tables {
      after = completed.column(column.name)
      for row, cell in column.cells {
        if cell is :missing and not is_short {
          expect after.donors[row] is some(donor) and after.cell(row) == column.cells[donor]
          expect after.cell(row) is :number(_) | :label(_)
        } else {
          expect after.cell(row) == cell and after.donors[row] is none
        }
      }
    }
  }
}

// Its numbers are mostly of one size, and the rest may be of any size and are often kept back.
fn rough_column(name: Str, size: Size, edit rng: random.Rng) -> Column {
  sizes = [0.0, 5e-324, 1e-200, 1.0, 1e9, 1e200, F64.max_value()]
  (usual, odd_share) = (sizes[rng.below(7)], 0.3 * rng.float())
  (loss, blank_share) = (rng.float(), 0.5 * rng.float())
  var column = Column { name, cells: [] }
  for row in 0..size {
    is_odd = rng.chance(odd_share)
    x = (if is_odd { sizes[rng.below(7)] } else { usual }) * (2.0 * rng.float() - 1.0)
    column.cells.push(
      if rng.chance(blank_share) {
        :inapplicable
      } else if rng.chance(loss) {
        :missing
      } else {
        :number(x)
      }
    )
    if rng.chance(if is_odd { 0.9 } else { 0.1 }) { column.kept_back.add(row) }
  }

  column
}

test "a sparse table is filled, whatever the sizes of the values that it keeps back" (seed: Int) {
  var rng = random.new(seed)
  size = rng.between(1, 200)
  columns = List.filled_by(rng.between(2, 4), at => rough_column("c{at}", size, edit rng))
  imputation = fill(columns, Options { tables: 1, rounds: 5, min_donors: 1 }, seed)
  for column in imputation.tables[0].columns {
    is_reported = imputation.unfilled.any(shortage => shortage.column == column.name())
    expect column.cells().has(:missing) == is_reported
  }
}

test "a table with every kind of column gets the same tables from the same random numbers" {
  var rng = random.new(1)
  x = List.filled_by(200, _ => rng.normal())
  y = x.map(value => value + rng.normal())
  bands = List<Text?>.filled_by(200, row => if row % 7 == 0 { none } else { "{y[row].floor()}" })
  columns = [
    Column { ..hiding("quiet", x, row => row % 6 == 0), is_predictor: false },
    hiding("x", x, row => row % 5 == 0).inapplicable_where(row => row % 20 == 0),
    hiding("y", y, row => row % 4 == 0),
    hiding("double", y.map(value => 2.0 * value), row => row % 4 == 0 or row % 9 == 0),
    Column.labels("band", bands),
    counting("sparse", 3, 200),
  ]

  expect fill(columns).tables == fill(columns).tables
}
