// Matches each gap with a donor whose prediction is close to its own.

import random { Rng }
import ./regression { Predictions }

type Candidate { prediction: F64, donor: Int }

// For each gap, picks one of its nearest `neighbors` donors at random, and returns that donor's
// index in `predictions.donors`. Donors that tie have the same chance, whatever their order.
pub fn pick_donors(predictions: Predictions, neighbors: Int, edit rng: Rng) -> List<Int> {
  require neighbors >= 1, not predictions.donors.is_empty()

  claim result.size == predictions.gaps.size

  var ranked = List.filled_by(predictions.donors.size, donor => {
    Candidate { prediction: predictions.donors[donor], donor }
  })

  ranked.sort_by(candidate => candidate.prediction)
  ties = find_ties(ranked)

  // Moving a gap's prediction doesn't change which of the tied donors are nearest, so their values
  // would pass for the whole population. Resampling them first restores the doubt (Rubin and
  // Schenker's approximate Bayesian bootstrap, 1986).
  resampled = ties.map(tie => ranked[tie.pick(edit rng)].donor)

  // In the same way, gaps that are close together share a few neighbors in every table. If they
  // always drew on those evenly, the tables would agree too well, most of all about a slope. So
  // each match weights the donors afresh (Rubin's Bayesian bootstrap, 1981).
  weights = ranked.map(_ => draw_weight(edit rng))
  count = min(neighbors, ranked.size)

  // The searches have a pass of their own, which lets their waits for memory overlap.
  starts = predictions.gaps.map(prediction => start_of_nearest(ranked, prediction, count))
  starts.map(start => {
    offset = rng.weighted(weights[start..start + count]) else panic("weights are positive")
    resampled[ties[start + offset].pick(edit rng)]
  })
}

// Draws from the exponential distribution. It's never 0, since a gap may have just one neighbor.
fn draw_weight(edit rng: Rng) -> F64 { F64.epsilon() - (1.0 - rng.float()).ln() }

// A run of ranked candidates that have the same prediction.
type Tie { start: Int, size: Int }

fn Tie.pick(self, edit rng: Rng) -> Int { @start + rng.below(@size) }

// Returns the run that each candidate is in.
fn find_ties(ranked: [Candidate]) -> List<Tie> {
  var ties = List<Tie>()
  for end in 1..=ranked.size {
    if end < ranked.size and ranked[end].prediction == ranked[end - 1].prediction { continue }
    tie = Tie { start: ties.size, size: end - ties.size }
    ties.grow_to(end, tie)
  }

  ties
}

// The `count` candidates that are nearest to a prediction lie side by side. Returns where they
// start.
fn start_of_nearest(ranked: [Candidate], prediction: F64, count: Int) -> Int {
  require 0 <= count <= ranked.size

  claim 0 <= result <= ranked.size - count

  // Begin with the candidates below it, and move up for each one that a higher one would replace.
  above = ranked.partition_point(candidate => candidate.prediction < prediction)
  lowest = max(above - count, 0)
  var start = lowest
  for at in lowest..min(above, ranked.size - count) {
    if ranked[at + count].prediction - prediction <= prediction - ranked[at].prediction {
      start += 1
    }
  }

  start
}
