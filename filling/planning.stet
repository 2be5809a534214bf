// What's worked out once for each column, and then shared by all of the completed tables.

import ../data/rules
import ../data/tables { Column }
import ./encoding { Target }

pub type Count = Size where it >= 1

pub data Options {
  // How many completed tables to make.
  tables: Count = 20,
  // How many times each table's columns are predicted in turn.
  rounds: Count = 10,
  // How many of the nearest donors a gap chooses among, at least.
  neighbors: Count = 5,
  // A column with fewer observed values than this is reported and left unfilled.
  min_donors: Count = 10,
  // When a column of labels predicts others, this many of its commonest labels are told apart, and
  // the rest count as one. The work grows with the square of the number that are told apart.
  predictor_labels: Count = 50,
}

// A column that was left unfilled, with how many observed and missing cells it has.
pub data Shortage { column: Text, donors: Size, gaps: Size }

pub Shortage is Shown {
  fn text(self) -> Text {
    donors = @donors.with_noun("donor", "donors")
    "{@column} was left unfilled, with {donors} for {@gaps.with_noun("gap", "gaps")}"
  }
}

pub type Plan {
  pub readonly column: Frozen<Column>,
  pub readonly donors: List<Size>,
  pub readonly gaps: List<Size>,
  pub readonly has_enough_donors: Bool,
  pub readonly target: Target,
  // What the column offers for predicting others. One whose gaps stay open offers nothing.
  pub readonly inputs: List<List<F64>>,
  pub readonly inapplicable_input: List<F64>?,
}
  claim every row in @donors { row < @column.cells.size and @column.cells[row].has_value() }
  claim every row in @gaps { row < @column.cells.size and @column.cells[row] is :missing }
  claim every row, cell in @column.cells {
    if cell is :missing { @gaps.has(row) }
  }

pub fn Plan.new(column: Column, options: Options) -> Plan {
  claim identical(result.column.value, column)
  claim result.donors.size == rules.observed_count(column)
  claim result.gaps.size == rules.missing_count(column)
  claim result.has_enough_donors == (result.donors.size >= options.min_donors)

  donors = tables.donor_rows(column.cells)
  gaps = tables.gap_rows(column.cells)
  has_enough_donors = donors.size >= options.min_donors
  target = encoding.target(column.cells, donors)
  can_predict = column.is_predictor and (gaps.is_empty() or has_enough_donors)
  inputs = if can_predict { encoding.inputs(column.cells, options.predictor_labels) } else { [] }
  inapplicable_input = if can_predict { encoding.inapplicable_input(column.cells) } else { none }
  Plan {
    column: Frozen.of(column),
    donors,
    gaps,
    has_enough_donors,
    target,
    inputs,
    inapplicable_input,
  }
}

pub fn Plan.is_filled(self) -> Bool { not @gaps.is_empty() and @has_enough_donors }

pub fn Plan.is_left_unfilled(self) -> Bool { not @gaps.is_empty() and not @has_enough_donors }

pub fn Plan.shortage(self) -> Shortage? {
  if not @is_left_unfilled() { return none }
  Shortage { column: @column.name, donors: @donors.size, gaps: @gaps.size }
}
