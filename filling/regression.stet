// Bayesian linear regression with a flat prior, as in Rubin's Multiple Imputation for Nonresponse
// in Surveys (1987), section 5.3.

import math
import random { Rng }
import ./terms { Term }

// A term is left out if the ones before it explain all but this share of its variance.
const collinearity_tolerance = 1e-10

// Donors are predicted by the best fit, and gaps by a random draw from the fits that are plausible.
// That's how doubt about the regression itself reaches the completed tables.
pub data Predictions {
  donors: List<F64>,
  gaps: List<F64>,
  // How far the draw moved each gap's prediction from the best fit's.
  shifts: List<F64>,
  // The standard deviation of the errors in that draw, or none if nothing was fitted.
  noise: F64? = none,
}

// Predicts how far each row is from the mean of `target`, which has the donors' values. With
// nothing to predict from, every prediction is 0.
pub fn predict(terms: [Term], target: [F64], gap_count: Size, edit rng: Rng) -> Predictions {
  require not target.is_empty()

  BestFit { fit, slopes, centered, guesses } = best_fit(terms, target)
  var gaps = List.filled(gap_count, 0.0)
  if fit.chosen.is_empty() {
    return Predictions { donors: guesses, gaps, shifts: List.filled(gap_count, 0.0) }
  }

  for i, slope in slopes { add_multiple(edit gaps, slope, terms[fit.chosen[i]].gaps) }

  squared_error = math.sum_of_pairs(centered, guesses, (y, guess) => (y - guess) * (y - guess))
  noise = (squared_error / chi_squared(target.size - 1 - fit.chosen.size, edit rng)).sqrt()
  effect_shifts = fit.effects.map(_ => noise * rng.normal())
  var shifts = List.filled(gap_count, noise * rng.normal() / F64(target.size).sqrt())
  for i, slope in solve_transposed(fit.factor, effect_shifts) {
    add_multiple(edit shifts, slope, terms[fit.chosen[i]].gaps)
  }

  add_multiple(edit gaps, 1.0, shifts)
  Predictions { donors: guesses, gaps, shifts, noise }
}

// Draws a value for each gap, with a normal error. Returns none with nothing to predict from.
pub fn draw(terms: [Term], target: [F64], gap_count: Size, edit rng: Rng) -> List<F64>? {
  predictions = predict(terms, target, gap_count, edit rng)
  noise = try predictions.noise
  mean = math.sum(target) / F64(target.size)
  predictions.gaps.map(prediction => mean + prediction + noise * rng.normal())
}

pub type BestFit {
  fit: Fit,
  // One for each of the fit's chosen terms.
  slopes: List<F64>,
  // How far each donor is from the target's mean, and how far it's predicted to be.
  pub readonly centered: List<F64>,
  pub readonly guesses: List<F64>,
}

pub fn best_fit(terms: [Term], target: [F64]) -> BestFit {
  mean = math.sum(target) / F64(target.size)
  centered = target.map(y => y - mean)
  fit = least_squares(terms, centered)
  slopes = solve_transposed(fit.factor, fit.effects)
  var guesses = List.filled(target.size, 0.0)
  for i, slope in slopes {
    add_multiple(edit guesses, slope, terms[fit.chosen[i]].donors)
  }

  BestFit { fit, slopes, centered, guesses }
}

// If X has the chosen terms as its columns, `factor` has the rows of the lower triangular L for
// which L L' = X'X, and `effects` is L' times the best slopes.
type Fit { chosen: List<Int> = [], factor: List<List<F64>> = [], effects: List<F64> = [] }

// Builds a Cholesky factor one term at a time. It stops at one coefficient for every two donors,
// counting the intercept, since a fit with as many as there are donors would look perfect. So the
// terms that are most correlated with the target go first.
fn least_squares(terms: [Term], target: [F64]) -> Fit {
  moments = terms.map(term => math.dot(term.donors, target))
  var fit = Fit {}
  for at in moments.sorted_indexes((a, b) => a.abs() > b.abs()) {
    if fit.chosen.size + 1 >= target.size / 2 { break }
    var row =
      solve(fit.factor, fit.chosen.map(other => math.dot(terms[other].donors, terms[at].donors)))
    unexplained = 1.0 - math.dot(row, row)
    if unexplained < collinearity_tolerance { continue }

    fit.effects.push((moments[at] - math.dot(row, fit.effects)) / unexplained.sqrt())
    row.push(unexplained.sqrt())
    fit.factor.push(row)
    fit.chosen.push(at)
  }

  fit
}

// Solves L x = values.
fn solve(factor: [List<F64>], take values: List<F64>) -> List<F64> {
  for i, row in factor {
    values[i] = (values[i] - math.dot(row[..i], values[..i])) / row[i]
  }

  values
}

// Solves L' x = values.
fn solve_transposed(factor: [List<F64>], take values: List<F64>) -> List<F64> {
  for i, row in reverse factor {
    x = values[i] / row[i]
    values[i] = x
    add_multiple(edit values[..i], -x, row[..i])
  }

  values
}

fn add_multiple(edit totals: [F64], multiple: F64, values: [F64]) {
  require totals.size == values.size

  for i, x in values { totals[i] += multiple * x }
}

// Draws from the chi-squared distribution, by Marsaglia and Tsang's method for the gamma (2000).
// Each pass succeeds at least 95% of the time.
fn chi_squared(degrees_of_freedom: Int, edit rng: Rng) -> F64 {
  require degrees_of_freedom >= 2

  d = F64(degrees_of_freedom) / 2.0 - 1.0 / 3.0
  loop {
    z = rng.normal()
    v = (1.0 + z / (9.0 * d).sqrt()).powi(3)
    if v > 0.0 and rng.float().ln() < z * z / 2.0 + d * (1.0 - v + v.ln()) { return 2.0 * d * v }
  }
}
