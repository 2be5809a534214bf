// Divides a step's rows into strata, which each get a regression and a match of their own.
//
// Where a predictor doesn't apply, the others have different slopes, and leave more unexplained.
// One regression for all of the rows would suit neither kind. But a regression on few donors is a
// poor one, so rows are only divided where that does more good than harm.

import math
import ../data/lists { indexes }
import ./regression
import ./terms { Term, standardize }

// Some of a step's donors and gaps, which are both numbered from 0.
pub data Stratum { donors: List<Int>, gaps: List<Int> }

// Which of two sides each donor and each gap is on.
pub data Divide {
  donors: List<Bool>,
  gaps: List<Bool>,
  // Whether the sides should lend to each other unless they plainly differ.
  needs_proof: Bool = false,
}

pub const fewest_donors = 10

// By chance, a misfit is above this about once in a thousand times.
const plain_misfit = 4.0

// `terms` and `target` are those of one regression for all of the donors.
pub fn find(divides: [Divide], terms: [Term], target: [F64], gap_count: Size) -> List<Stratum> {
  symptoms = symptoms_of_misfit(terms, target)
  misfits = divides.map(divide => misfit(divide, symptoms))

  // In simulations, dividing a stratum did more good than harm if its donors, times the misfit,
  // came to more than this.
  price = (7.0 + 0.6 * F64(terms.size)) * F64(target.size).sqrt()

  var strata: List<Stratum> = [Stratum { donors: indexes(target.size), gaps: indexes(gap_count) }]

  // The more divides there are, the worse a misfit one of them shows by chance.
  chance_misfit = 2.0 * F64(divides.size).ln().sqrt()
  for at in misfits.sorted_indexes((a, b) => a > b) {
    if misfits[at] < chance_misfit { break }
    if divides[at].needs_proof and misfits[at] < plain_misfit { continue }
    strata = divided(strata, divides[at], stratum => F64(stratum.donors.size) * misfits[at] > price)
  }

  strata
}

// Returns the divides that differ, and have enough donors on both sides.
pub fn usable(take divides: List<Divide>) -> List<Divide> {
  var found = List<Divide>()
  for divide in take divides {
    if has_enough(divide.donors.count(side => side), divide.donors.size) {
      found.push_unique(divide)
    }
  }

  found
}

// Divides the chosen strata, unless a side would have too few donors. It drops a side with no gaps.
fn divided(
  take strata: List<Stratum>,
  divide: Divide,
  is_chosen: fn(Stratum) -> Bool,
) -> List<Stratum> {
  var found = List<Stratum>()
  for stratum in take strata {
    if not (is_chosen(stratum)
        and has_enough(stratum.donors.count(i => divide.donors[i]), stratum.donors.size)) {
      found.push(stratum)
      continue
    }

    var sides = List.filled(2, Stratum { donors: [], gaps: [] })
    for i in stratum.donors { sides[Int(divide.donors[i])].donors.push(i) }
    for i in stratum.gaps { sides[Int(divide.gaps[i])].gaps.push(i) }
    sides.retain(side => not side.gaps.is_empty())
    found.append(sides)
  }

  found
}

fn has_enough(on_one_side: Int, donors: Int) -> Bool {
  min(on_one_side, donors - on_one_side) >= fewest_donors
}

// Returns measures that would average the same on both sides of a divide, if one regression suited
// them: the donors' errors, how those go with their predictions, and their sizes.
fn symptoms_of_misfit(terms: [Term], target: [F64]) -> List<Term> {
  best = regression.best_fit(terms, target)
  errors = List.filled_by(target.size, i => best.centered[i] - best.guesses[i])
  [
    errors,
    List.filled_by(target.size, i => errors[i] * best.guesses[i]),
    errors.map(error => error.abs()),
  ].filter_map(values => standardize(values))
}

// Returns how far apart the two sides' symptoms are, in standard errors.
fn misfit(divide: Divide, symptoms: [Term]) -> F64 {
  sides = divide.donors.map(side => if side { 1.0 } else { 0.0 })
  share = math.sum(sides) / F64(sides.size)
  (
    symptoms.sum(symptom => math.dot(symptom.donors, sides).powi(2)) / (share * (1.0 - share))
  ).sqrt()
}
