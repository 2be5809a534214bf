// A term is one input of a regression.

import math
import ./batches { Batch }

// A term's values in the donors' rows and in the gaps' rows. They're shifted and scaled so that the
// donors' values add up to 0 and their squares add up to 1, which makes units irrelevant.
pub data Term { donors: List<F64>, gaps: List<F64> }

// Makes a term from values whose squares mustn't overflow. Returns none if the donors' don't
// differ, since nothing can be learned from them.
pub fn standardize(take donors: List<F64>, take gaps: List<F64> = []) -> Term? {
  origin: F64 = try donors.first()
  for edit x in donors { x -= origin }
  for edit x in gaps { x -= origin }
  from_offsets(donors, gaps)
}

// The same, for a batch's rows in two lists that have a value for every row. Most of a large
// table's terms come through here, so it reads each row just once.
pub fn in_batch(for_lenders: [F64], for_gaps: [F64], batch: Batch) -> Term? {
  origin = for_lenders[(try batch.lenders.first()).row]
  from_offsets(
    batch.lenders.map(lender => for_lenders[lender.row] - origin),
    batch.gaps.map(gap => for_gaps[gap.row] - origin),
  )
}

// The same again, for a yes or no, which counts as 1 or 0.
pub fn indicator_in_batch(for_lenders: [Bool], for_gaps: [Bool], batch: Batch) -> Term? {
  origin = Int(for_lenders[(try batch.lenders.first()).row])
  from_offsets(
    batch.lenders.map(lender => F64(Int(for_lenders[lender.row]) - origin)),
    batch.gaps.map(gap => F64(Int(for_gaps[gap.row]) - origin)),
  )
}

// The values are measured from the first donor's. That makes a constant exactly 0, however its mean
// would round.
fn from_offsets(take donors: List<F64>, take gaps: List<F64>) -> Term? {
  mean = math.sum(donors) / F64(donors.size)
  squares = math.sum_of(donors, x => (x - mean) * (x - mean))
  if squares < F64.smallest_normal() { return none }

  scale = 1.0 / squares.sqrt()
  for edit x in donors { x = (x - mean) * scale }
  for edit x in gaps { x = (x - mean) * scale }
  Term { donors, gaps }
}
