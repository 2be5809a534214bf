// The table as its regressions see it.

import ./batches { Batch }
import ./deciding { Evidence }
import ./keeping { KeptBack }
import ./planning { Plan }
import ./terms { Term, standardize }

// Each column's encoded inputs, with its gaps as they're filled so far.
pub data Predictors {
  // What gaps are predicted from. Only this has the outliers that are kept back.
  latest: List<List<List<F64>>>,
  // What regressions learn from. Halfway through a family of columns, a row's new values needn't
  // agree with its old ones, so they only arrive here once the row is done.
  settled: List<List<List<F64>>>,
  // For the columns with no skip rule, the indicators for being inapplicable. They're never
  // guesses, so they're never ignored.
  inapplicable: List<List<F64>>,
  // For each column with a skip rule, an indicator that follows the guesses that decide it.
  latest_blanks: List<List<F64>?>,
  settled_blanks: List<List<F64>?>,
  // For the same columns, an indicator for just the cells that the caller marked.
  marks: List<List<F64>?>,
  // Each plan's `conditions_met`, which follow its guesses too.
  latest_fits: List<List<List<Bool>>>,
  settled_fits: List<List<List<Bool>>>,
  kept_back: List<KeptBack?>,
}

pub fn Predictors.new(plans: [Plan]) -> Predictors {
  var latest = plans.map(plan => copy plan.inputs)
  for column, plan in plans {
    for (row, value) in plan.outlier_inputs { latest[column][0][row] = value }
  }

  blanks = plans.map(plan => copy plan.blank_input)
  fits = plans.map(plan => copy plan.conditions_met)
  Predictors {
    settled: plans.map(plan => copy plan.inputs),
    latest,
    inapplicable: plans.filter_map(plan => if plan.blank_input is none {
      copy plan.inapplicable_input
    } else {
      none
    }),
    settled_blanks: blanks,
    latest_blanks: blanks,
    marks: plans.map(plan => if plan.blank_input is none {
      none
    } else {
      copy plan.inapplicable_input
    }),
    settled_fits: fits,
    latest_fits: fits,
    kept_back: plans.map(plan => copy plan.kept_back),
  }
}

pub fn Predictors.borrow(edit self, column: Int, gap: Size, donor: Size) {
  for edit values in @latest[column] { values[gap] = values[donor] }
  for edit fits in @latest_fits[column] { fits[gap] = fits[donor] }
}

// Records which of a column's gaps its rule now skips. Those go back to a blank's values.
pub fn Predictors.skip(edit self, column: Int, plan: Plan, is_skipped: [Bool]) {
  for edit fits in @latest_fits[column] {
    for gap in plan.gaps {
      if is_skipped[gap] { fits[gap] = false }
    }
  }

  edit blanks = @latest_blanks[column] else return
  for gap in plan.gaps {
    blanks[gap] = if is_skipped[gap] { 1.0 } else { 0.0 }
    if not is_skipped[gap] { continue }
    for input, values in plan.inputs { @latest[column][input][gap] = values[gap] }
  }
}

pub fn Predictors.settle(edit self, column: Int, gaps: [Size]) {
  for input, values in @latest[column] {
    for gap in gaps { @settled[column][input][gap] = values[gap] }
  }

  for index, fits in @latest_fits[column] {
    for gap in gaps { @settled_fits[column][index][gap] = fits[gap] }
  }

  if @latest_blanks[column] is some(latest) and edit @settled_blanks[column] is some(settled) {
    for gap in gaps { settled[gap] = latest[gap] }
  }
}

// Returns the terms that the columns offer in these rows, apart from those that the step ignores.
pub fn Predictors.terms_for(self, evidence: Evidence, batch: Batch) -> List<Term> {
  var terms = @inapplicable.filter_map(values => {
    standardize(batch.at_lenders(values), batch.at_gaps(values))
  })

  for column, inputs in @latest {
    if evidence.ignored_values.has(column) { continue }

    // Outliers may teach a regression that has no other rows for them to drown.
    are_outliers =
      @kept_back[column] is some(kept) and batch.lenders.all(lender => kept.is_outlier[lender.row])
    for input, values in inputs {
      taught = if are_outliers { values[..] } else { @settled[column][input][..] }
      terms.push(standardize(batch.at_lenders(taught), batch.at_gaps(values)) else continue)
    }
  }

  for column, blanks in @latest_blanks {
    if not evidence.ignored_blanks.has(column)
        and blanks is some(values)
        and @settled_blanks[column] is some(settled) {
      terms.push(standardize(batch.at_lenders(settled), batch.at_gaps(values)) else continue)
    }
  }

  for column in evidence.heeded_marks {
    values = @marks[column] else continue
    terms.push(standardize(batch.at_lenders(values), batch.at_gaps(values)) else continue)
  }

  terms + @outlier_terms(evidence, batch)
}

// More rows than this would cost too many terms, and are enough to have a stratum of their own.
const most_outlier_terms = 9

// With its outlier as a blank, a donor would pass for an average row, and lend to average gaps. An
// indicator for just its row takes it out of the fit, and predicts it by its own value.
fn Predictors.outlier_terms(self, evidence: Evidence, batch: Batch) -> List<Term> {
  var blanked = Set<Size>()
  for column, kept_back in @kept_back {
    kept = kept_back else continue
    rows = batch.lenders.filter(lender => kept.is_outlier[lender.row]).map(lender => lender.row)
    if not evidence.ignored_values.has(column) and rows.size < batch.lenders.size {
      blanked.extend(rows)
    }
  }

  if blanked.is_empty() or blanked.size > most_outlier_terms { return [] }

  blanked.keys().filter_map(outlier => {
    standardize(
      batch.lenders.map(lender => F64(Int(lender.row == outlier))),
      List.filled(batch.gaps.size, 0.0),
    )
  })
}

// A gap beside a kept-back outlier borrows from that column's other outliers' rows, if there are
// enough of them. Otherwise it's predicted from its outlier by the usual rows' regression.
pub fn Predictors.outlier_batches(self, batch: Batch, fewest_lenders: Int) -> List<Batch> {
  if @kept_back.all(kept => kept is none) { return [] }

  lenders_by_column = batch.lenders.group_by(lender => @first_outlier(lender.row))
  var found = List<Batch>()
  for column, gaps in batch.gaps.group_by(gap => @first_outlier(gap.row)) {
    lenders = lenders_by_column.get(column) else continue
    if column is not none and lenders.size >= fewest_lenders { found.push(Batch { gaps, lenders }) }
  }

  found
}

// A row goes by just its first outlier, so that no row is in more than one further regression.
fn Predictors.first_outlier(self, row: Size) -> Int? {
  @kept_back.find_where(each => each is some(kept) and kept.is_outlier[row])
}

// Which of two sides each donor and each gap is on.
pub data Divide {
  donors: List<Bool>,
  gaps: List<Bool>,
  // Whether the sides should lend to each other unless they plainly differ.
  needs_proof: Bool = false,
}

// Returns the ways in which these rows might need different regressions: whether each column
// applies, unless the step ignores that, whether a rule's other conditions hold, and whether a
// value is kept back.
pub fn Predictors.divides_for(self, evidence: Evidence, batch: Batch) -> List<Divide> {
  var divides = @inapplicable.map(values => divide_by(values, values, batch))
  for column, blanks in @latest_blanks {
    if not evidence.ignored_blanks.has(column)
        and blanks is some(latest)
        and @settled_blanks[column] is some(settled) {
      divides.push(divide_by(settled, latest, batch))
    }
  }

  for others in evidence.other_conditions {
    divides.push(Divide {
      donors: batch.lenders.map(
        lender => others.all(other => @settled_fits[other.decider][other.index][lender.row])
      ),
      gaps: batch.gaps.map(
        gap => others.all(other => @latest_fits[other.decider][other.index][gap.row])
      ),
    })
  }

  for kept_back in @kept_back {
    kept = kept_back else continue
    divides.push(kept_divide(kept.is_outlier, batch))
    divides.push(kept_divide(kept.is_kept, batch))
  }

  divides
}

fn kept_divide(sides: [Bool], batch: Batch) -> Divide {
  Divide {
    donors: batch.lenders.map(lender => sides[lender.row]),
    gaps: batch.gaps.map(gap => sides[gap.row]),
    needs_proof: true,
  }
}

fn divide_by(settled: [F64], latest: [F64], batch: Batch) -> Divide {
  Divide {
    donors: batch.lenders.map(lender => settled[lender.row] == 1.0),
    gaps: batch.gaps.map(gap => latest[gap.row] == 1.0),
  }
}
