// Works out how far other columns' regressions may trust a column's kept-back values.
//
// Most are like the column's donors, and teach as much. But one that's far from the rest would
// drown them, so regressions treat it as a blank when they learn.

import ../data/tables { Cell, Column }
import ./encoding

// For each row, whether its value is kept back, and whether it's also far from the rest.
pub data KeptBack { is_kept: List<Bool>, is_outlier: List<Bool> }

// With fewer donors than this, the kept-back values help to say what's usual.
const enough_donors = 10

// Returns none if nothing is kept back.
pub fn find(column: Column, donors: [Size]) -> KeptBack? {
  if column.kept_back.is_empty() { return none }

  is_kept = List.filled_by(column.cells.size, row => column.is_kept_back(row))
  numbers = column.cells.map(encoding.number_in)
  lent = donors.filter_map(row => numbers[row])
  usual = if lent.size >= enough_donors { copy lent } else { numbers.filter_map(x => x) }
  var (low, high) = fences(usual)
    else return KeptBack { is_kept, is_outlier: is_kept.map(_ => false) }
  for x in lent { (low, high) = (min(low, x), max(high, x)) }
  KeptBack {
    is_kept,
    is_outlier: numbers.map(number => number is some(x) and not (low <= x <= high)),
  }
}

pub fn without_outliers(cells: [Cell], kept_back: KeptBack?) -> List<Cell> {
  kept = kept_back else return copy cells
  List.filled_by(cells.size, row => if kept.is_outlier[row] {
    Cell.missing
  } else {
    copy cells[row]
  })
}

// Returns the ends of Tukey's fences, which lie half as far again beyond the middle half of the
// numbers as it is wide.
fn fences(take numbers: List<F64>) -> (F64, F64)? {
  if numbers.is_empty() { return none }

  numbers.sort_by(x => x)
  (low, high) = (numbers[numbers.size / 4], numbers[numbers.size - 1 - numbers.size / 4])
  (low - 1.5 * (high - low), high + 1.5 * (high - low))
}
