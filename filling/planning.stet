// What's worked out once for each column, and then shared by all of the completed tables.

import ../data/rules
import ../data/tables { Column, Table }
import ./batches { Lender }
import ./encoding { Target }
import ./keeping { KeptBack }

pub type Count = Size where it >= 1

pub data Options {
  // How many completed tables to make.
  tables: Count = 20,
  // How many times each table's columns are predicted in turn.
  rounds: Count = 10,
  // How many of the nearest donors a gap chooses among, at least.
  neighbors: Count = 5,
  // A column with fewer values than this that it may lend is reported and left unfilled.
  min_donors: Count = 10,
  // When a column of labels predicts others, this many of its commonest labels are told apart, and
  // the rest count as one. The work grows with the square of the number that are told apart.
  predictor_labels: Count = 50,
}

// A column that was left unfilled, with how many donors and gaps it has.
pub data Shortage {
  column: Text,
  donors: Size,
  gaps: Size,
  // If it had enough donors itself, the first unfilled column that its skip rule names.
  unfilled_decider: Text? = none,
}

pub Shortage is Shown {
  fn text(self) -> Text {
    donors = @donors.with_noun("donor", "donors")
    cause = if @unfilled_decider is some(decider) { ", because {decider} was" } else { "" }
    "{@column} was left unfilled, with {donors} for {@gaps.with_noun("gap", "gaps")}{cause}"
  }
}

// Some of a column's donors, and what a regression learns from them.
pub data Pool {
  rows: List<Size>,
  target: Target,
  // If skip rules give ranges for this column, the band between their ends that each donor is in.
  bands: List<Int>,
}

pub fn Pool.lender(self, donor: Int) -> Lender { Lender { row: @rows[donor], donor } }

pub type Plan {
  pub readonly column: Frozen<Column>,
  // The missing cells that are inapplicable from the start, and so aren't gaps.
  pub readonly is_skipped: List<Bool>,
  pub readonly donors: List<Size>,
  pub readonly gaps: List<Size>,
  pub readonly is_left_unfilled: Bool,
  // The sets of donors that its gaps may borrow from, as its demands number them.
  pub readonly pools: List<Pool>,
  // The columns whose skip rules lead back to this one.
  pub readonly decides: List<Size>,
  // What the column offers for predicting others. One whose gaps stay open offers nothing.
  pub readonly inputs: List<List<F64>>,
  // If it's a predictor, the values that it keeps back. Its outliers are blanks in `inputs`.
  pub readonly kept_back: KeptBack?,
  // If it's a predictor, whether the caller marked each cell inapplicable, and whether each is
  // either marked or skipped. A list is none if it could never be true.
  pub readonly marks: List<Bool>?,
  pub readonly blanks: List<Bool>?,
  // For each condition that a rule with several of them puts on it, whether each row meets it.
  pub readonly conditions_met: List<List<Bool>>,
}
  claim @is_skipped.size == @column.cells.size
  claim every row in @donors { rules.may_lend(@column, row) }
  claim every pool in @pools { pool.rows.all(row => @donors.has(row)) }
  claim every row in @gaps {
    row < @column.cells.size and @column.cells[row] is :missing and not @is_skipped[row]
  }
  claim every row, cell in @column.cells {
    if cell is :missing and not @is_skipped[row] { @gaps.has(row) }
  }

// Returns each column's reason for being left unfilled, or none.
pub fn find_shortages(input: Table, min_donors: Int) -> List<Shortage?> {
  claim result.size == input.columns.size
  claim every at in 0..result.size { rules.reports_column(result, at, input, min_donors) }

  routing = tables.routing_of(input)
  var shortages = List<Shortage?>.filled(input.columns.size, none)
  for i, at in routing.order {
    invariant every done in 0..i {
      rules.reports_column(shortages, routing.order[done], input, min_donors)
    }

    invariant every later in i..routing.order.size { shortages[routing.order[later]] is none }

    column = input.columns[at]
    donors = tables.donor_rows(column).size
    gaps = tables.gap_rows(column.cells, routing.is_skipped[at]).size
    if gaps == 0 { continue }

    deciders = routing.links[at].map(link => link.decider)
    if donors < min_donors {
      shortages[at] = Shortage { column: column.name, donors, gaps }
    } else if deciders.filter(decider => shortages[decider] is not none).min() is some(first) {
      shortages[at] = Shortage {
        column: column.name,
        donors,
        gaps,
        unfilled_decider: input.columns[first].name,
      }
    }
  }

  shortages
}

// Returns a plan for each column.
pub fn plan_table(input: Table, shortages: [Shortage?], options: Options) -> List<Plan> {
  List.filled_by(input.columns.size, at => Plan.new(input, at, shortages[at] is not none, options))
}

fn Plan.new(input: Table, at: Size, is_left_unfilled: Bool, options: Options) -> Plan {
  require at < input.columns.size

  claim identical(result.column.value, input.columns[at])
  claim result.is_skipped == tables.routing_of(input).is_skipped[at]
  claim result.is_left_unfilled == is_left_unfilled

  column = input.columns[at]
  routing = tables.routing_of(input)
  is_skipped = routing.is_skipped[at]
  donors = tables.donor_rows(column)
  gaps = tables.gap_rows(column.cells, is_skipped)
  asked = routing.answers_asked_of(at)
  pools = routing.demands[at].pools.map(pool => {
    rows = pool.map(donor => donors[donor])
    bands = encoding.bands(column.cells, rows, asked)
    Pool { target: encoding.target(column.cells, donors, rows), rows, bands }
  })

  can_predict = column.is_predictor and not is_left_unfilled
  kept_back = if can_predict { keeping.find(column, donors) } else { none }
  inputs = if kept_back is some(kept) {
    encoding.inputs(keeping.without_outliers(column.cells, kept), options.predictor_labels)
  } else if can_predict {
    encoding.inputs(column.cells, options.predictor_labels)
  } else {
    []
  }

  marks = if can_predict { encoding.marks(column.cells) } else { none }
  can_be_blank = marks is not none or (can_predict and not column.skip_rule.is_empty())
  blanks = if can_be_blank { some(encoding.blanks(column.cells, is_skipped)) } else { none }

  Plan {
    column: Frozen.of(column),
    is_skipped,
    donors,
    gaps,
    is_left_unfilled,
    pools,
    decides: routing.decided_by(at),
    inputs,
    kept_back,
    marks,
    blanks,
    conditions_met: routing.answers_asked_jointly_of(at)
      .map(answers => encoding.has_answer(column.cells, answers)),
  }
}

pub fn Plan.is_filled(self) -> Bool { not @gaps.is_empty() and not @is_left_unfilled }

pub fn Plan.has_rule(self) -> Bool { not @column.skip_rule.is_empty() }

// Whether a guess in one of its gaps can change what the other columns are predicted from.
pub fn Plan.predicts(self) -> Bool {
  not @inputs.is_empty() or (@has_rule() and @blanks is not none)
}

pub fn Plan.is_gap(self, row: Size) -> Bool {
  @column.cells[row] is :missing and not @is_skipped[row]
}
