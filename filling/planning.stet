// What's worked out once for each column, and then shared by all of the completed tables.

import ../data/tables { Column }

pub type Count = Size where it >= 1

pub data Options {
  // How many completed tables to make.
  tables: Count = 20,
  // A column with fewer observed values than this is reported and left unfilled.
  min_donors: Count = 10,
}

// A column that was left unfilled, with how many observed and missing cells it has.
pub data Shortage { column: Text, donors: Size, gaps: Size }

pub Shortage is Shown {
  fn text(self) -> Text {
    donors = @donors.with_noun("donor", "donors")
    "{@column} was left unfilled, with {donors} for {@gaps.with_noun("gap", "gaps")}"
  }
}

pub type Plan {
  pub readonly column: Frozen<Column>,
  pub readonly donors: List<Size>,
  pub readonly gaps: List<Size>,
  pub readonly has_enough_donors: Bool,
}

pub fn Plan.new(column: Column, options: Options) -> Plan {
  donors = tables.donor_rows(column.cells)
  gaps = tables.gap_rows(column.cells)
  has_enough_donors = donors.size >= options.min_donors
  Plan { column: Frozen.of(column), donors, gaps, has_enough_donors }
}

pub fn Plan.is_filled(self) -> Bool { not @gaps.is_empty() and @has_enough_donors }

pub fn Plan.is_left_unfilled(self) -> Bool { not @gaps.is_empty() and not @has_enough_donors }

pub fn Plan.shortage(self) -> Shortage? {
  if not @is_left_unfilled() { return none }
  Shortage { column: @column.name, donors: @donors.size, gaps: @gaps.size }
}
