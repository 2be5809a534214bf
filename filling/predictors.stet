// The table as its regressions see it.

import ./batches { Batch }
import ./deciding { Evidence }
import ./keeping
import ./planning { Plan }
import ./strata { Divide }
import ./terms { Term, standardize }

// Each column's encoded inputs, with its gaps as they're filled so far.
pub data Predictors {
  // What gaps are predicted from. Only this has the outliers that are kept back.
  latest: List<List<List<F64>>>,
  // What regressions learn from. Halfway through a family of columns, a row's new values needn't
  // agree with its old ones, so they only arrive here once the row is done.
  settled: List<List<List<F64>>>,
  // For the columns with no skip rule, the indicators for being inapplicable. They're never
  // guesses, so they're never ignored.
  inapplicable: List<List<F64>>,
  // For each column with a skip rule, an indicator that follows the guesses that decide it.
  latest_blanks: List<List<F64>?>,
  settled_blanks: List<List<F64>?>,
  // For the same columns, an indicator for just the cells that the caller marked.
  marks: List<List<F64>?>,
  // Each plan's `conditions_met`, which follow its guesses too.
  latest_fits: List<List<List<Bool>>>,
  settled_fits: List<List<List<Bool>>>,
  plans: [Plan],
}

pub fn Predictors.new(plans: [Plan]) -> Predictors {
  latest = plans.map(plan => plan.inputs.map(input => keeping.with_outliers(input, plan.kept_back)))
  blanks = plans.map(plan => copy plan.blank_input)
  fits = plans.map(plan => copy plan.conditions_met)
  Predictors {
    settled: plans.map(plan => copy plan.inputs),
    latest,
    inapplicable: plans.filter_map(plan => if plan.blank_input is none {
      copy plan.inapplicable_input
    } else {
      none
    }),
    settled_blanks: blanks,
    latest_blanks: blanks,
    marks: plans.map(plan => if plan.blank_input is none {
      none
    } else {
      copy plan.inapplicable_input
    }),
    settled_fits: fits,
    latest_fits: fits,
    plans,
  }
}

pub fn Predictors.borrow(edit self, column: Int, gap: Size, donor: Size) {
  for edit values in @latest[column] { values[gap] = values[donor] }
  for edit fits in @latest_fits[column] { fits[gap] = fits[donor] }
}

// Records which of a column's gaps its rule now skips. Those go back to a blank's values.
pub fn Predictors.skip(edit self, column: Int, plan: Plan, is_skipped: [Bool]) {
  for edit fits in @latest_fits[column] {
    for gap in plan.gaps {
      if is_skipped[gap] { fits[gap] = false }
    }
  }

  edit blanks = @latest_blanks[column] else return
  for gap in plan.gaps {
    blanks[gap] = if is_skipped[gap] { 1.0 } else { 0.0 }
    if not is_skipped[gap] { continue }
    for input, values in plan.inputs { @latest[column][input][gap] = values[gap] }
  }
}

pub fn Predictors.settle(edit self, column: Int, gaps: [Size]) {
  for input, values in @latest[column] {
    for gap in gaps { @settled[column][input][gap] = values[gap] }
  }

  for index, fits in @latest_fits[column] {
    for gap in gaps { @settled_fits[column][index][gap] = fits[gap] }
  }

  if @latest_blanks[column] is some(latest) and edit @settled_blanks[column] is some(settled) {
    for gap in gaps { settled[gap] = latest[gap] }
  }
}

// Returns the terms that the columns offer in these rows, apart from those that the step ignores.
pub fn Predictors.terms_for(self, evidence: Evidence, batch: Batch) -> List<Term> {
  var terms = @inapplicable.filter_map(values => {
    standardize(batch.at_lenders(values), batch.at_gaps(values))
  })

  for column, inputs in @latest {
    if evidence.ignored_values.has(column) { continue }

    are_outliers = keeping.are_all_outliers(@plans[column].kept_back, batch)
    for input, values in inputs {
      taught = if are_outliers { values[..] } else { @settled[column][input][..] }
      terms.push(standardize(batch.at_lenders(taught), batch.at_gaps(values)) else continue)
    }
  }

  for column, blanks in @latest_blanks {
    if not evidence.ignored_blanks.has(column)
        and blanks is some(values)
        and @settled_blanks[column] is some(settled) {
      terms.push(standardize(batch.at_lenders(settled), batch.at_gaps(values)) else continue)
    }
  }

  for column in evidence.heeded_marks {
    values = @marks[column] else continue
    terms.push(standardize(batch.at_lenders(values), batch.at_gaps(values)) else continue)
  }

  terms + keeping.outlier_terms(@plans, evidence.ignored_values, batch)
}

// Returns the ways in which these rows might need different regressions: whether each column
// applies, unless the step ignores that, whether a rule's other conditions hold, and whether a
// value is kept back.
pub fn Predictors.divides_for(self, evidence: Evidence, batch: Batch) -> List<Divide> {
  var divides = @inapplicable.map(values => divide_by(values, values, batch))
  for column, blanks in @latest_blanks {
    if not evidence.ignored_blanks.has(column)
        and blanks is some(latest)
        and @settled_blanks[column] is some(settled) {
      divides.push(divide_by(settled, latest, batch))
    }
  }

  for others in evidence.other_conditions {
    divides.push(Divide {
      donors: batch.lenders.map(
        lender => others.all(other => @settled_fits[other.decider][other.index][lender.row])
      ),
      gaps: batch.gaps.map(
        gap => others.all(other => @latest_fits[other.decider][other.index][gap.row])
      ),
    })
  }

  divides + keeping.divides(@plans, batch)
}

fn divide_by(settled: [F64], latest: [F64], batch: Batch) -> Divide {
  Divide {
    donors: batch.lenders.map(lender => settled[lender.row] == 1.0),
    gaps: batch.gaps.map(gap => latest[gap.row] == 1.0),
  }
}
