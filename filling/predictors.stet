// The table as its regressions see it. A term is one input of a regression.

import math

// Each column's encoded inputs, with its gaps as they're filled so far.
pub data Predictors { columns: List<List<List<F64>>> }

pub fn Predictors.borrow(edit self, column: Int, gap: Size, donor: Size) {
  for edit values in @columns[column] { values[gap] = values[donor] }
}

// Returns the terms that the other columns offer for predicting one column in these rows.
pub fn Predictors.terms_for(self, column: Int, donors: [Size], gaps: [Size]) -> List<Term> {
  var terms = List<Term>()
  for other, inputs in @columns {
    if other != column {
      terms.append(inputs.filter_map(values => standardize(values, donors, gaps)))
    }
  }

  terms
}

// A term's values in the donors' rows and in the gaps' rows. They're shifted and scaled so that the
// donors' values add up to 0 and their squares add up to 1, which makes units irrelevant.
pub data Term { donors: List<F64>, gaps: List<F64> }

// Picks out the donors' and the gaps' values, which should be between -1 and 1. Returns none if the
// donors don't differ, since nothing can be learned from them.
pub fn standardize(values: [F64], donors: [Size], gaps: [Size]) -> Term? {
  // Subtracting one of the values first makes a constant exactly 0, however its mean would round.
  origin = values[try donors.first()]
  var known = donors.map(row => values[row] - origin)
  mean = math.sum(known) / F64(known.size)
  squares = math.sum_of(known, x => (x - mean) * (x - mean))
  if squares < F64.smallest_normal() { return none }

  scale = 1.0 / squares.sqrt()
  for edit x in known { x = (x - mean) * scale }
  Term { donors: known, gaps: gaps.map(row => (values[row] - origin - mean) * scale) }
}
