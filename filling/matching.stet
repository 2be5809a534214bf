// Matches each gap with a donor whose prediction is close to its own.

import random { Rng }
import ./regression { Predictions }

type Candidate { prediction: F64, donor: Int }

// For each gap, picks one of its nearest `neighbors` donors at random, and returns that donor's
// index in `predictions.donors`. Donors that tie have the same chance, whatever their order.
pub fn pick_donors(predictions: Predictions, neighbors: Int, edit rng: Rng) -> List<Int> {
  require neighbors >= 1, not predictions.donors.is_empty()

  claim result.size == predictions.gaps.size

  var ranked = List.filled_by(predictions.donors.size, donor => {
    Candidate { prediction: predictions.donors[donor], donor }
  })

  ranked.sort_by(candidate => candidate.prediction)
  ties = find_ties(ranked)

  // Moving a gap's prediction doesn't change which of the tied donors are nearest, so their values
  // would pass for the whole population. Resampling them first restores the doubt (Rubin and
  // Schenker's approximate Bayesian bootstrap, 1986).
  resampled = ties.map(tie => ranked[tie.pick(edit rng)].donor)
  predictions.gaps.map(prediction => {
    at = nth_nearest(ranked, prediction, rng.below(min(neighbors, ranked.size)))
    resampled[ties[at].pick(edit rng)]
  })
}

// A run of ranked candidates that have the same prediction.
type Tie { start: Int, size: Int }

fn Tie.pick(self, edit rng: Rng) -> Int { @start + rng.below(@size) }

// Returns the run that each candidate is in.
fn find_ties(ranked: [Candidate]) -> List<Tie> {
  var ties = List<Tie>()
  for end in 1..=ranked.size {
    if end < ranked.size and ranked[end].prediction == ranked[end - 1].prediction { continue }
    tie = Tie { start: ties.size, size: end - ties.size }
    ties.grow_to(end, tie)
  }

  ties
}

// Returns the position of the candidate that's nearest to a prediction, after skipping `n`.
fn nth_nearest(ranked: [Candidate], prediction: F64, n: Int) -> Int {
  require 0 <= n < ranked.size

  var above = ranked.partition_point(candidate => candidate.prediction < prediction)
  var below = above - 1, nearest = above
  for _ in 0..=n {
    is_below_nearer = above == ranked.size
      or (below >= 0
        and prediction - ranked[below].prediction < ranked[above].prediction - prediction)

    nearest = if is_below_nearer { below } else { above }
    if is_below_nearer { below -= 1 } else { above += 1 }
  }

  nearest
}
