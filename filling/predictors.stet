// The table as its regressions see it. A term is one input of a regression.

import math

// Each column's encoded inputs, with its gaps as they're filled so far.
pub data Predictors {
  // What gaps are predicted from.
  latest: List<List<List<F64>>>,
  // What regressions learn from. Halfway through a family of columns, a row's new values needn't
  // agree with its old ones, so they only arrive here once the family is done.
  settled: List<List<List<F64>>>,
  // The indicators for being inapplicable. They're never guesses, so they're never ignored.
  inapplicable: List<List<F64>>,
}

pub fn Predictors.borrow(edit self, column: Int, gap: Size, donor: Size) {
  for edit values in @latest[column] { values[gap] = values[donor] }
}

pub fn Predictors.settle(edit self, column: Int, gaps: [Size]) {
  for input, values in @latest[column] {
    for gap in gaps { @settled[column][input][gap] = values[gap] }
  }
}

// Returns the terms that the columns offer in these rows, apart from the ignored columns.
pub fn Predictors.terms_for(self, ignored: [Int], donors: [Size], gaps: [Size]) -> List<Term> {
  var terms = @inapplicable.filter_map(values => {
    standardize(values, donors, gaps.map(row => values[row]))
  })

  for column, inputs in @latest {
    if ignored.has(column) { continue }
    for input, values in inputs {
      term =
        standardize(@settled[column][input], donors, gaps.map(row => values[row])) else continue
      terms.push(term)
    }
  }

  terms
}

// A term's values in the donors' rows and in the gaps' rows. They're shifted and scaled so that the
// donors' values add up to 0 and their squares add up to 1, which makes units irrelevant.
pub data Term { donors: List<F64>, gaps: List<F64> }

// Makes a term from the donors' rows of `values`, and the gaps' values. They should be between -1
// and 1. Returns none if the donors don't differ, since nothing can be learned from them.
pub fn standardize(values: [F64], donors: [Size], take gaps: List<F64>) -> Term? {
  // Subtracting one of the values first makes a constant exactly 0, however its mean would round.
  origin = values[try donors.first()]
  var known = donors.map(row => values[row] - origin)
  mean = math.sum(known) / F64(known.size)
  squares = math.sum_of(known, x => (x - mean) * (x - mean))
  if squares < F64.smallest_normal() { return none }

  scale = 1.0 / squares.sqrt()
  for edit x in known { x = (x - mean) * scale }
  for edit x in gaps { x = (x - origin - mean) * scale }
  Term { donors: known, gaps }
}
