// Turns a column's cells into the numbers that regressions work on.

import math
import ../data/conditions { Answers }
import ../data/tables { Cell }

// What a column's regressions predict: each donor's number, or a code for its label.
pub type Target = numbers(List<F64>) | labels(List<Int>)

// The pool has some of the column's donors. Only donors set the scale, since beside a huge value
// that's kept back, their squares would round to 0.
pub fn target(cells: [Cell], donors: [Size], pool: [Size]) -> Target {
  if scale_of(donors.filter_map(row => number_in(cells[row]))) is some(exponent) {
    return :numbers(pool.filter_map(row => number_in(cells[row])).map(x => x.ldexp(-exponent)))
  }

  var codes = Map<Text, Int>(), labels = List<Int>()
  for row in pool {
    if cells[row] is :label(label) { labels.push(codes.get_or_insert(label, codes.size)) }
  }

  :labels(labels)
}

// Returns a code for each donor's band. The numbers in a band lie between the same ends of these
// ranges. It's empty if there are no ranges.
pub fn bands(cells: [Cell], donors: [Size], ranges: [Answers]) -> List<Int> {
  if ranges.is_empty() { return [] }

  donors.filter_map(row => number_in(cells[row])).map(x => {
    begun = ranges.count(answers => answers is :range(some(low), _) and x >= low)
    ended = ranges.count(answers => answers is :range(_, some(high)) and x > high)
    begun + ended
  })
}

// Returns what a column's values offer as predictors, as lists that have a number for each row: its
// own numbers, or an indicator for each common label. What they hold for a gap means nothing, and
// has to be replaced by what they hold for its donor.
pub fn inputs(cells: [Cell], label_limit: Size) -> List<List<F64>> {
  var lists = List<List<F64>>()
  if scaled_numbers(cells) is some(numbers) { lists.push(numbers) }
  for common in repeated_labels(cells).first_items(label_limit) {
    lists.push(indicator(cells, cell => cell is :label(label) and label == common))
  }

  lists
}

// Returns whether each cell is marked inapplicable, or none if no cell is.
pub fn marks(cells: [Cell]) -> List<Bool>? {
  if not cells.has(:inapplicable) { return none }
  cells.map(cell => cell is :inapplicable)
}

// Returns whether each cell is marked inapplicable or skipped.
pub fn blanks(cells: [Cell], is_skipped: [Bool]) -> List<Bool> {
  List.filled_by(cells.size, row => is_skipped[row] or cells[row] is :inapplicable)
}

// Returns whether each cell has one of these answers. For a gap, that's replaced like an input.
pub fn has_answer(cells: [Cell], answers: Answers) -> List<Bool> {
  cells.map(cell => cell.has_value() and not conditions.rejects(answers, cell))
}

// Returns each row's scaled number, or none if the column has no numbers. A blank gets the mean,
// which moves no slope.
fn scaled_numbers(cells: [Cell]) -> List<F64>? {
  observed = cells.filter_map(number_in)
  exponent = try scale_of(observed)
  mean = math.sum_of(observed, x => x.ldexp(-exponent)) / F64(observed.size)
  cells.map(cell => if cell is :number(x) { x.ldexp(-exponent) } else { mean })
}

// Returns the power of two that brings these numbers between -1 and 1, so that no sum of squares
// overflows, or none if there aren't any.
pub fn scale_of(numbers: [F64]) -> Int? {
  (_, exponent) = (try numbers.map(x => x.abs()).max()).frexp()
  exponent
}

pub fn number_in(cell: Cell) -> F64? {
  if cell is :number(x) { x } else { none }
}

// Returns the labels that were observed more than once, commonest first. An indicator for a single
// row would only fit that row's noise.
fn repeated_labels(cells: [Cell]) -> List<Text> {
  var counts = Map<Text, Int>()
  for cell in cells {
    if cell is :label(label) { counts.increment(label) }
  }

  repeated = counts.entry_list().filter(entry => entry.value > 1)
  repeated.sorted_by(entry => -entry.value).map(entry => entry.key)
}

fn indicator(cells: [Cell], holds: fn(Cell) -> Bool) -> List<F64> {
  cells.map(cell => if holds(cell) { 1.0 } else { 0.0 })
}
