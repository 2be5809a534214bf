// A term is one input of a regression.

import math

// A term's values in the donors' rows and in the gaps' rows. They're shifted and scaled so that the
// donors' values add up to 0 and their squares add up to 1, which makes units irrelevant.
pub data Term { donors: List<F64>, gaps: List<F64> }

// Makes a term from values whose squares mustn't overflow. Returns none if the donors' don't
// differ, since nothing can be learned from them.
pub fn standardize(take donors: List<F64>, take gaps: List<F64> = []) -> Term? {
  // Subtracting one of the values first makes a constant exactly 0, however its mean would round.
  origin: F64 = try donors.first()
  for edit x in donors { x -= origin }
  mean = math.sum(donors) / F64(donors.size)
  squares = math.sum_of(donors, x => (x - mean) * (x - mean))
  if squares < F64.smallest_normal() { return none }

  scale = 1.0 / squares.sqrt()
  for edit x in donors { x = (x - mean) * scale }
  for edit x in gaps { x = (x - origin - mean) * scale }
  Term { donors, gaps }
}
