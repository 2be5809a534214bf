// The table as its regressions see it, with its gaps as they're filled so far.

import ./batches { Batch }
import ./deciding { Evidence, JointCondition }
import ./keeping
import ./planning { Plan }
import ./strata { Divide }
import ./terms { Term, in_batch, indicator_in_batch }

// An item for each of a column's rows, which follows the guesses in its gaps. Regressions mostly
// wait for memory as they read these, so a yes or no stays a Bool until it's made into a term.
type Series<T: Plain + Copy> {
  // What gaps are predicted from.
  latest: List<T>,
  // What regressions learn from. Halfway through a family of columns, a row's new values needn't
  // agree with its old ones, so they only arrive here once the row is done.
  settled: List<T>,
}

fn Series.new(items: [T]) -> Series<T> { Series { latest: items, settled: items } }

fn Series.settle(edit self, rows: [Size]) {
  for row in rows { @settled[row] = @latest[row] }
}

// One column's series. Each starts from the field of its plan that has the same name.
type Predictor {
  // Only their latest values have the outliers that are kept back.
  inputs: List<Series<F64>>,
  blanks: Series<Bool>?,
  conditions_met: List<Series<Bool>>,
}

fn Predictor.new(plan: Plan) -> Predictor {
  Predictor {
    inputs: plan.inputs.map(input => Series {
      latest: keeping.with_outliers(input, plan.kept_back),
      settled: input,
    }),
    blanks: if plan.blanks is some(blanks) { Series<Bool>.new(blanks) } else { none },
    conditions_met: plan.conditions_met.map(is_met => Series<Bool>.new(is_met)),
  }
}

pub type Predictors { pub readonly plans: [Plan], columns: List<Predictor> }

pub fn Predictors.new(plans: [Plan]) -> Predictors {
  Predictors { plans, columns: plans.map(plan => Predictor.new(plan)) }
}

pub fn Predictors.borrow(edit self, column: Int, gap: Size, donor: Size) {
  edit predictor = @columns[column]
  for edit input in predictor.inputs { input.latest[gap] = input.latest[donor] }
  for edit is_met in predictor.conditions_met { is_met.latest[gap] = is_met.latest[donor] }
}

// Records which of a column's gaps its rule now skips. Those go back to a blank's values.
pub fn Predictors.skip(edit self, column: Int, is_skipped: [Bool]) {
  plan = @plans[column]
  edit predictor = @columns[column]
  if edit predictor.blanks is some(blanks) {
    for gap in plan.gaps { blanks.latest[gap] = is_skipped[gap] }
  }

  for gap in plan.gaps {
    if not is_skipped[gap] { continue }
    for at, input in plan.inputs { predictor.inputs[at].latest[gap] = input[gap] }
    for edit is_met in predictor.conditions_met { is_met.latest[gap] = false }
  }
}

pub fn Predictors.settle(edit self, column: Int, gaps: [Size]) {
  edit predictor = @columns[column]
  for edit input in predictor.inputs { input.settle(gaps) }
  for edit is_met in predictor.conditions_met { is_met.settle(gaps) }
  if edit predictor.blanks is some(blanks) { blanks.settle(gaps) }
}

// Returns the terms that the evidence offers in a batch's rows. If two are equally good, a
// regression takes the earlier, so the blanks that are never guesses go first.
pub fn Predictors.terms_for(self, evidence: Evidence, batch: Batch) -> List<Term> {
  var terms = List<Term>()
  for blanks in @blanks_in(evidence, :without_rule) {
    add_indicator(edit terms, blanks.settled, blanks.latest, batch)
  }

  for column, predictor in @columns {
    if evidence.ignored_values.has(column) { continue }

    are_outliers = keeping.are_all_outliers(@plans[column].kept_back, batch)
    for input in predictor.inputs {
      add_term(
        edit terms,
        if are_outliers { input.latest[..] } else { input.settled[..] },
        input.latest,
        batch,
      )
    }
  }

  for blanks in @blanks_in(evidence, :with_rule) {
    add_indicator(edit terms, blanks.settled, blanks.latest, batch)
  }

  for column in evidence.heeded_marks {
    if @plans[column].marks is some(marks) { add_indicator(edit terms, marks, marks, batch) }
  }

  terms.append(keeping.outlier_terms(@plans, evidence.ignored_values, batch))
  terms
}

fn add_term(edit terms: List<Term>, for_lenders: [F64], for_gaps: [F64], batch: Batch) {
  if in_batch(for_lenders, for_gaps, batch) is some(term) { terms.push(term) }
}

fn add_indicator(edit terms: List<Term>, for_lenders: [Bool], for_gaps: [Bool], batch: Batch) {
  if indicator_in_batch(for_lenders, for_gaps, batch) is some(term) { terms.push(term) }
}

// Returns the ways in which a batch's rows might need different regressions: whether each column
// applies, whether a rule's other conditions hold, and whether a value is kept back.
pub fn Predictors.divides_for(self, evidence: Evidence, batch: Batch) -> List<Divide> {
  var divides = List<Divide>()
  for kind in ColumnKind.all {
    for blanks in @blanks_in(evidence, kind) {
      divides.push(Divide {
        donors: batch.lenders.map(lender => blanks.settled[lender.row]),
        gaps: batch.gaps.map(gap => blanks.latest[gap.row]),
      })
    }
  }

  for conditions in evidence.other_conditions {
    divides.push(Divide {
      donors: batch.lenders.map(
        lender => conditions.all(each => @is_met(each).settled[lender.row])
      ),
      gaps: batch.gaps.map(gap => conditions.all(each => @is_met(each).latest[gap.row])),
    })
  }

  divides.append(keeping.divides(@plans, batch))
  divides
}

// Without a skip rule, a column's only blanks are its marks, so they're never guesses.
type ColumnKind = without_rule | with_rule

// Returns the blanks of one kind of column, apart from those that are ignored.
fn Predictors.blanks_in(self, evidence: Evidence, kind: ColumnKind) -> List<read Series<Bool>> {
  var found = List<read Series<Bool>>()
  for column, predictor in @columns {
    blanks = predictor.blanks else continue
    is_of_kind = @plans[column].has_rule() == (kind is :with_rule)
    if is_of_kind and not evidence.ignored_blanks.has(column) { found.push(blanks) }
  }

  found
}

fn Predictors.is_met(self, condition: JointCondition) -> read Series<Bool> {
  @columns[condition.decider].conditions_met[condition.index]
}
