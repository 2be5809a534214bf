// Works out how far other columns' regressions may trust a column's kept-back values.
//
// Most are like the column's donors, and teach as much. But one that's far from the rest, an
// outlier, would drown them. So:
// - Regressions learn from it as a blank (`without_outliers`), unless every row that they learn
//   from has one (`are_all_outliers`).
// - Its own row's gaps are still predicted from it (`with_outliers`).
// - A few such rows are taken out of the fit (`outlier_terms`), and more may get a stratum of their
//   own (`divides`).
// - A gap in such a row borrows from others like it, if there are enough (`outlier_batches`).

import ../data/tables { Cell, Column }
import ./batches { Batch }
import ./encoding
import ./planning { Plan }
import ./strata { Divide }
import ./terms { Term, standardize }

pub type KeptBack {
  // For each row, whether its value is kept back, and whether it's also far from the rest.
  is_kept: List<Bool>,
  is_outlier: List<Bool>,
  // Each outlier's row, and its number on the scale of the column's input.
  outlier_inputs: List<(Size, F64)>,
}

// With fewer donors than this, the kept-back values help to say what's usual.
const enough_donors = 10

// Returns none if nothing is kept back.
pub fn find(column: Column, donors: [Size]) -> KeptBack? {
  if column.kept_back.is_empty() { return none }

  is_kept = List.filled_by(column.cells.size, row => column.is_kept_back(row))
  numbers = column.cells.map(encoding.number_in)
  (low, high) = usual_range(numbers, donors) else (-F64.infinity(), F64.infinity())
  is_outlier = numbers.map(number => number is some(x) and not (low <= x <= high))
  KeptBack { outlier_inputs: outlier_inputs(numbers, is_outlier), is_kept, is_outlier }
}

// Returns ends that take in all of the donors, or none if the column has no numbers.
fn usual_range(numbers: [F64?], donors: [Size]) -> (F64, F64)? {
  lent = donors.filter_map(row => numbers[row])
  usual = if lent.size >= enough_donors { copy lent } else { numbers.filter_map(x => x) }
  var (low, high) = try fences(usual)
  for x in lent { (low, high) = (min(low, x), max(high, x)) }
  (low, high)
}

// Returns the ends of Tukey's fences, which lie half as far again beyond the middle half of the
// numbers as it is wide.
fn fences(take numbers: List<F64>) -> (F64, F64)? {
  if numbers.is_empty() { return none }

  numbers.sort_by(x => x)
  (low, high) = (numbers[numbers.size / 4], numbers[numbers.size - 1 - numbers.size / 4])
  (low - 1.5 * (high - low), high + 1.5 * (high - low))
}

// A number that's this many times the others' size says no more by being larger, and could
// overflow.
const largest_input = 1e30

fn outlier_inputs(numbers: [F64?], is_outlier: [Bool]) -> List<(Size, F64)> {
  var usual = List<F64>(), outliers = List<(Size, F64)>()
  for row, number in numbers {
    x = number else continue
    if is_outlier[row] { outliers.push((row, x)) } else { usual.push(x) }
  }

  exponent = encoding.scale_of(usual) else return []
  outliers.map(((row, x)) => (row, x.ldexp(-exponent).clamp(-largest_input, largest_input)))
}

pub fn without_outliers(cells: [Cell], kept: KeptBack) -> List<Cell> {
  List.filled_by(cells.size, row => if kept.is_outlier[row] {
    Cell.missing
  } else {
    copy cells[row]
  })
}

// Puts the outliers back into one of a column's inputs. A column that has any has just one input.
pub fn with_outliers(take input: List<F64>, kept_back: KeptBack?) -> List<F64> {
  kept = kept_back else return input
  for (row, value) in kept.outlier_inputs { input[row] = value }
  input
}

// Outliers may teach a regression that has no other rows for them to drown.
pub fn are_all_outliers(kept_back: KeptBack?, batch: Batch) -> Bool {
  kept_back is some(kept) and batch.lenders.all(lender => kept.is_outlier[lender.row])
}

// More rows than this would cost too many terms, and are enough to have a stratum of their own.
const most_outlier_terms = strata.fewest_donors - 1

// With its outlier as a blank, a lender would pass for an average row, and lend to average gaps. An
// indicator for just its row takes it out of the fit, and predicts it by its own value.
pub fn outlier_terms(plans: [Plan], ignored: [Int], batch: Batch) -> List<Term> {
  var blanked = Set<Size>()
  for column, plan in plans {
    kept = plan.kept_back else continue
    if ignored.has(column) or are_all_outliers(plan.kept_back, batch) { continue }
    for lender in batch.lenders {
      if kept.is_outlier[lender.row] { blanked.add(lender.row) }
    }
  }

  if blanked.is_empty() or blanked.size > most_outlier_terms { return [] }

  blanked.keys().filter_map(row => {
    indicator = batch.lenders.map(lender => F64(Int(lender.row == row)))
    standardize(indicator, List.filled(batch.gaps.size, 0.0))
  })
}

// Rows with an outlier, or with any kept-back value, are set apart only if they plainly differ.
pub fn divides(plans: [Plan], batch: Batch) -> List<Divide> {
  var found = List<Divide>()
  for plan in plans {
    kept = plan.kept_back else continue
    for sides in [kept.is_outlier[..], kept.is_kept[..]] {
      found.push(Divide {
        donors: batch.lenders.map(lender => sides[lender.row]),
        gaps: batch.gaps.map(gap => sides[gap.row]),
        needs_proof: true,
      })
    }
  }

  found
}

// Returns a batch for each column whose outliers are in some gaps' rows and enough lenders'. Any
// other gap beside an outlier is left to the usual rows' regression.
pub fn outlier_batches(plans: [Plan], batch: Batch, fewest_lenders: Int) -> List<Batch> {
  var keepers = List<[Bool]>()
  for plan in plans {
    if plan.kept_back is some(kept) { keepers.push(kept.is_outlier) }
  }

  if keepers.is_empty() { return [] }

  // A row goes by just its first outlier, so that no row is in more than one further regression.
  var found = Map<Int, Batch>()
  for gap in batch.gaps {
    first = keepers.find_where(is_outlier => is_outlier[gap.row]) else continue
    found.get_or_insert(first, Batch { gaps: [], lenders: [] }).gaps.push(gap)
  }

  for lender in batch.lenders {
    first = keepers.find_where(is_outlier => is_outlier[lender.row]) else continue
    if edit found.get(first) is some(beside) { beside.lenders.push(lender) }
  }

  found.values().filter(beside => beside.lenders.size >= fewest_lenders)
}
