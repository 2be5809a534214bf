// Finds the rows that show how two columns go together, when few rows have both.
//
// In a row that lacks one of them, a regression only hears the last round's guess again. If most
// rows are like that, the first guesses take very many rounds to wear off. So those guesses have to
// be good ones, and come from the rows that have both.

import ../data/lists { indexes }
import ./planning { Plan }

// If a round leaves more than this share of a wrong guess, ten rounds may not be enough.
const tolerable_echo = 0.5

// Returns a column's strangers, which are the ones that are seldom observed together with it.
pub fn strangers(column: Int, plans: [Plan]) -> List<Int> {
  indexes(plans.size).filter(other => are_strangers(plans[column], plans[other]))
}

fn are_strangers(a: Plan, b: Plan) -> Bool {
  a.is_filled()
    and b.is_filled()
    and not a.inputs.is_empty()
    and not b.inputs.is_empty()
    and echo(a, b) * echo(b, a) > tolerable_echo
}

// The share of a column's donors in which another one is a guess, out of those where it applies.
// It's 0 if they never overlap, since there's then nothing better to learn from.
fn echo(plan: Plan, other: Plan) -> F64 {
  observed = plan.donors.count(row => other.column.cells[row].has_value())
  guessed = plan.donors.count(row => other.is_gap(row))
  if observed == 0 { 0.0 } else { F64(guessed) / F64(observed + guessed) }
}

// Returns whether each row has one of these columns that isn't a guess, or none with no columns.
pub fn rows_with(others: [Int], plans: [Plan]) -> List<Bool>? {
  size = plans[try others.first()].column.cells.size
  List.filled_by(size, row => others.any(other => not plans[other].is_gap(row)))
}

// How a round fills a column that has strangers. Other columns are matched in every round.
pub type Stage =
  // It learns from just the overlap, and draws its numbers.
  | warming_up
  // It learns from all of the donors, and draws its numbers.
  | drawing
  | matching

// In rows that only echo each other, matching slowly makes a relation too strong, which drawing
// doesn't. But it takes a few matches to give a skewed column its own shape back.
const matching_rounds = 4

// Returns the stage of each round. A table that has strangers gets half as many rounds again.
pub fn stages(rounds: Size, has_strangers: Bool) -> List<Stage> {
  warm_ups = List.filled(if has_strangers { rounds.ceil_div(2) } else { 0 }, Stage.warming_up)
  warm_ups + List.filled_by(rounds, round => if round < rounds - matching_rounds {
    Stage.drawing
  } else {
    :matching
  })
}
