// Matches each gap with a donor whose prediction is close to its own.

import random { Rng }
import ./regression { Predictions }

type Candidate { prediction: F64, donor: Int }

// For each gap, picks one of its nearest donors at random, and returns that donor's index in
// `predictions.donors`. It chooses among the nearest `neighbors`, and any others that are no
// further away than its prediction was shifted. Donors that tie have the same chance.
pub fn pick_donors(predictions: Predictions, neighbors: Int, edit rng: Rng) -> List<Int> {
  require neighbors >= 1, not predictions.donors.is_empty()

  claim result.size == predictions.gaps.size

  var ranked = List.filled_by(predictions.donors.size, donor => {
    Candidate { prediction: predictions.donors[donor], donor }
  })

  ranked.sort_by(candidate => candidate.prediction)

  // The searches below wait mostly for memory, and this list takes half as much of it.
  sorted = ranked.map(candidate => candidate.prediction)
  ties = find_ties(sorted)

  // Moving a gap's prediction doesn't change which of the tied donors are nearest, so their values
  // would pass for the whole population. Resampling them first restores the doubt (Rubin and
  // Schenker's approximate Bayesian bootstrap, 1986).
  resampled = ties.map(tie => ranked[tie.pick(edit rng)].donor)

  // In the same way, gaps that are close together share a few neighbors in every table. If they
  // always drew on those evenly, the tables would agree too well, most of all about a slope. So
  // each match weights the donors afresh (Rubin's Bayesian bootstrap, 1981).
  weight_before = draw_running_weights(ranked.size, edit rng)

  count = min(neighbors, ranked.size)

  // Each search has a pass of its own, which lets its waits for memory overlap.
  gaps = predictions.gaps
  nearest = gaps.map(prediction => start_of_nearest(sorted, prediction, count))

  // Where the donors' predictions hardly differ, a shift can take a crowd of gaps past all of them.
  // Unless those gaps could reach back, they'd all borrow from the few donors at the edge.
  reach_starts = List.filled_by(gaps.size, gap => {
    if nearest[gap] == 0 { return 0 }  // With nothing to predict from, that's every gap.
    low = gaps[gap] - predictions.shifts[gap].abs()
    sorted.partition_point(prediction => prediction < low)
  })

  reach_ends = List.filled_by(gaps.size, gap => {
    high = gaps[gap] + predictions.shifts[gap].abs()
    sorted.partition_point(prediction => prediction <= high)
  })

  List.filled_by(gaps.size, gap => {
    start = min(nearest[gap], reach_starts[gap])
    end = max(nearest[gap] + count, reach_ends[gap])
    offset = pick_weighted(weight_before[start..end + 1], edit rng)
    resampled[ties[start + offset].pick(edit rng)]
  })
}

// For each wanted number, picks a donor that has the nearest one.
pub fn pick_by_value(values: [F64], wanted: [F64], edit rng: Rng) -> List<Int> {
  require not values.is_empty()

  shifts = List.filled(wanted.size, 0.0)
  pick_donors(Predictions { donors: values, gaps: wanted, shifts }, 1, edit rng)
}

// Returns whether each gap's best prediction has fewer than `count` donors at or beyond it.
pub fn are_at_edge(predictions: Predictions, count: Int) -> List<Bool> {
  require count >= 1, not predictions.donors.is_empty()

  low = nth_lowest(predictions.donors, count)
  high = -nth_lowest(predictions.donors.map(prediction => -prediction), count)

  // Taking a shift off again leaves a rounding error, which mustn't part a gap from its ties.
  margin = 1e-9 * (low.abs() + high.abs())
  List.filled_by(predictions.gaps.size, gap => {
    not (low - margin <= predictions.gaps[gap] - predictions.shifts[gap] <= high + margin)
  })
}

// Counts from 1, and returns the highest if there are too few.
fn nth_lowest(values: [F64], count: Int) -> F64 {
  var lowest = Heap<F64>()
  for x in values {
    if lowest.size < count {
      lowest.push(x, is_higher)
    } else if lowest.peek() is some(top) and x < top {
      _ = lowest.replace_first(x, is_higher)
    }
  }

  lowest.peek() else panic("there's at least one value")
}

fn is_higher(a: F64, b: F64) -> Bool { a > b }

// Picks one of the spans between these running totals, in proportion to its length.
fn pick_weighted(totals: [F64], edit rng: Rng) -> Int {
  require totals.size >= 2

  last = totals.size - 1
  point = totals[0] + rng.float() * (totals[last] - totals[0])
  totals[1..last].partition_point(total => total <= point)
}

// Draws `count` weights from the exponential distribution, and returns their running totals, which
// start with 0. The logarithms have a pass of their own, so that several are worked out at once.
simd fn draw_running_weights(count: Size, edit rng: Rng) -> List<F64> {
  var totals = List.filled_by(count + 1, at => if at == 0 { 0.0 } else { rng.float() })
  for edit x in totals[1..] { x = -(1.0 - x).ln() }
  for at in 0..count { totals[at + 1] += totals[at] }
  totals
}

// A run of ranked candidates that have the same prediction.
type Tie { start: Int, size: Int }

fn Tie.pick(self, edit rng: Rng) -> Int { @start + rng.below(@size) }

// Returns the run that each candidate is in.
fn find_ties(sorted: [F64]) -> List<Tie> {
  var ties = List.filled(sorted.size, Tie { start: 0, size: 0 }), start = 0
  for end in 1..=sorted.size {
    if end < sorted.size and sorted[end] == sorted[end - 1] { continue }
    for at in start..end { ties[at] = Tie { start, size: end - start } }
    start = end
  }

  ties
}

// The `count` candidates that are nearest to a prediction lie side by side. Returns where they
// start.
fn start_of_nearest(sorted: [F64], prediction: F64, count: Int) -> Int {
  require 0 <= count <= sorted.size

  claim 0 <= result <= sorted.size - count

  // Begin with the candidates below it, and move up for each one that a higher one would replace.
  above = sorted.partition_point(other => other < prediction)
  lowest = max(above - count, 0)
  var start = lowest
  for at in lowest..min(above, sorted.size - count) {
    if sorted[at + count] - prediction <= prediction - sorted[at] { start += 1 }
  }

  start
}
