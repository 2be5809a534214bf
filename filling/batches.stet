// Some of a step's gaps, together with the rows that may lend to them.
//
// Gaps and lenders carry their own rows, so they mean the same in any part of a batch. A bare index
// counts from 0 within one batch, and `select` or `loans` turns it back into what it stands for.

// One of a column's gaps. `place` is its index into its plan's gaps.
pub data Gap { row: Size, place: Int }

// A row that a step learns from, and the donor that it lends, as an index into the step's pool. A
// donor lends itself, and a stand-in lends what it borrowed.
pub data Lender { row: Size, donor: Int }

pub data Loan { gap: Gap, lender: Lender }

pub data Batch { gaps: List<Gap>, lenders: List<Lender> }

// Returns the part of a batch that has these of its lenders and gaps.
pub fn Batch.select(self, lenders: [Int], gaps: [Int]) -> Batch {
  Batch { gaps: gaps.map(i => @gaps[i]), lenders: lenders.map(i => @lenders[i]) }
}

// Returns each gap's loan, given the index of each one's lender.
pub fn Batch.loans(self, picks: [Int]) -> List<Loan> {
  List.filled_by(@gaps.size, i => Loan { gap: @gaps[i], lender: @lenders[picks[i]] })
}

// Returns what each lender lends, from a list that has an item for each of the pool's donors.
pub fn Batch.lent<T: Plain + Copy>(self, by_donor: [T]) -> List<T> {
  @lenders.map(lender => by_donor[lender.donor])
}
