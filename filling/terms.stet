// A term is one input of a regression.

import math
import ../data/lists { indexes }

// A term's values in the donors' rows and in the gaps' rows. They're shifted and scaled so that the
// donors' values add up to 0 and their squares add up to 1, which makes units irrelevant.
pub data Term { donors: List<F64>, gaps: List<F64> }

// Makes a term from the donors' rows of `values`, and the gaps' values. Their squares mustn't
// overflow. Returns none if the donors don't differ, since nothing can be learned from them.
pub fn standardize(values: [F64], donors: [Size], take gaps: List<F64>) -> Term? {
  // Subtracting one of the values first makes a constant exactly 0, however its mean would round.
  origin = values[try donors.first()]
  var known = donors.map(row => values[row] - origin)
  mean = math.sum(known) / F64(known.size)
  squares = math.sum_of(known, x => (x - mean) * (x - mean))
  if squares < F64.smallest_normal() { return none }

  scale = 1.0 / squares.sqrt()
  for edit x in known { x = (x - mean) * scale }
  for edit x in gaps { x = (x - origin - mean) * scale }
  Term { donors: known, gaps }
}

// Makes a term that has a donor for each of these values, and no gaps.
pub fn of_donors(values: [F64]) -> Term? { standardize(values, indexes(values.size), []) }
