// Picks the donors for one step's gaps, from the table as it's filled so far.
//
// First it settles who may lend to whom. Strata come last, since a regression can only be judged on
// the rows that it will learn from.
// 1. `pick`: The lenders are the step's pool, along with its stand-ins (stand_ins.stet).
// 2. `pick`: All of the gaps are one batch. Those beside a kept-back outlier may be picked again,
//    in a batch of just such rows (keeping.stet).
// 3. `pick_batch`: A batch is divided into strata, if one regression doesn't suit it (strata.stet).
//
// Then `pick_stratum` gives each stratum's gaps their lenders, in the first way that applies:
// 4. `draw`: A number that's predicted from strangers is drawn, until the last rounds, because
//    matching would slowly make their relation too strong (overlaps.stet).
// 5. Otherwise a gap is matched with a lender whose prediction is near its own: a label by
//    `match_labels`, a number beside a mark by `match_bands`, and any other by `match_numbers`.
//
// Last, back in `pick_batch`, since it needs all of the strata's lenders:
// 6. `grant`: A number that was matched at its stratum's edge borrows from the whole batch instead.

import random { Rng }
import ../data/lists { indexes }
import ./batches { Batch, Gap, Lender, Loan }
import ./categories
import ./keeping
import ./matching
import ./overlaps { Stage }
import ./planning { Pool }
import ./predictors { Predictors }
import ./regression
import ./scheduling { Step }
import ./stand_ins { with_donors }
import ./strata
import ./terms { Term }

pub data Picker {
  step: read Step,
  pool: read Pool,
  predictors: read Predictors,
  stage: Stage,
  neighbors: Int,
}

// Returns a loan for each gap. If a gap has more than one, the last one counts.
pub fn Picker.pick(self, take gaps: List<Gap>, stand_ins: [Lender], edit rng: Rng) -> List<Loan> {
  everyone = Batch { gaps, lenders: with_donors(stand_ins, @pool, edit rng) }
  var loans = @pick_batch(everyone, edit rng)
  for batch in keeping.outlier_batches(@predictors.plans, everyone, @neighbors) {
    loans.append(@pick_batch(batch, edit rng))
  }

  loans
}

fn Picker.pick_batch(self, batch: Batch, edit rng: Rng) -> List<Loan> {
  parts = @strata_of(batch) else return @pick_stratum(batch, false, edit rng).loans

  passes_edges = @may_pass_edges(batch)
  var loans = List<Loan>(), wishes = List<Wish>()
  for stratum in parts {
    picked = @pick_stratum(stratum, passes_edges, edit rng)
    loans.extend(picked.loans)
    wishes.extend(picked.wishes)
  }

  if passes_edges and @pool.target is :numbers(numbers) {
    loans.append(grant(wishes, batch.lenders, numbers, edit rng))
  }

  loans
}

// Returns none if the batch isn't divided. It then has no edges with lenders beyond them either.
fn Picker.strata_of(self, batch: Batch) -> List<Batch>? {
  divides = strata.usable(@predictors.divides_for(@step.evidence, batch))
  if divides.is_empty() { return none }

  // Only the lenders can show a misfit.
  terms = @terms_for(Batch { gaps: [], lenders: batch.lenders })
  target = match @pool.target {
    :numbers(numbers) => batch.lent(numbers)
    :labels(codes) => categories.first_sides(categories.groups_of(batch.lent(codes)), terms)
  }

  found = strata.find(divides, terms, target, batch.gaps.size)
  if found.all(stratum => stratum.donors.size == batch.lenders.size) { return none }
  found.map(stratum => batch.select(stratum.donors, stratum.gaps))
}

// A loan for each of a stratum's gaps, and the wishes of those that should look past its edges.
type Picked { loans: List<Loan>, wishes: List<Wish> = [] }

// A gap that would like a lender with this number.
type Wish { gap: Gap, number: F64 }

fn Picker.pick_stratum(self, stratum: Batch, passes_edges: Bool, edit rng: Rng) -> Picked {
  warm_up = @warm_up_for(stratum)
  taught = if warm_up is some(part) { part } else { stratum }
  if @draw(stratum, taught, edit rng) is some(loans) { return Picked { loans } }

  match @pool.target {
    :labels(codes) => Picked { loans: @match_labels(taught, codes, edit rng) }
    :numbers(numbers) if @needs_bands(taught) => Picked {
      loans: @match_bands(taught, numbers, edit rng),
    }
    :numbers(numbers) => @match_numbers(taught, numbers, passes_edges, edit rng)
  }
}

// A warm-up learns from just the lenders whose rows have a stranger. Returns none in other rounds,
// or if there are no such lenders.
fn Picker.warm_up_for(self, stratum: Batch) -> Batch? {
  if @stage is not :warming_up { return none }

  has_stranger = try @step.overlap
  lenders = stratum.lenders.filter(lender => has_stranger[lender.row])
  if lenders.is_empty() { none } else { Batch { gaps: stratum.gaps, lenders } }
}

fn Picker.is_drawing(self) -> Bool { @step.overlap is not none and @stage is not :matching }

// Returns none if the stratum has to be matched instead. A number that's drawn can borrow from any
// of its lenders, and so isn't held within the range of those that taught it.
fn Picker.draw(self, stratum: Batch, taught: Batch, edit rng: Rng) -> List<Loan>? {
  :numbers(numbers) = @pool.target else return none
  if not @is_drawing() or @needs_bands(stratum) { return none }

  drawn = try regression.draw(@terms_for(taught), taught.lent(numbers), taught.gaps.size, edit rng)
  wishes = List.filled_by(drawn.size, i => Wish { gap: taught.gaps[i], number: drawn[i] })
  grant(wishes, stratum.lenders, numbers, edit rng)
}

// `codes` has a code for each of the pool's donors.
fn Picker.match_labels(self, batch: Batch, codes: [Int], edit rng: Rng) -> List<Loan> {
  picks = categories.pick_donors(
    categories.groups_of(batch.lent(codes)),
    batch.gaps.size,
    @neighbors,
    edit rng,
    (lenders, gaps) => @terms_for(batch.select(lenders, gaps)),
  )

  batch.loans(picks)
}

// A marked cell may mean that a number is either below a range or above it, which no line can say.
fn Picker.needs_bands(self, batch: Batch) -> Bool {
  @step.evidence.is_beside_mark
    and not @pool.bands.is_empty()
    and batch.lenders.any(lender => @band_of(lender) != @band_of(batch.lenders[0]))
}

fn Picker.band_of(self, lender: Lender) -> Int { @pool.bands[lender.donor] }

// Chooses a gap's band first, like a label, and then a lender within that band.
fn Picker.match_bands(self, batch: Batch, numbers: [F64], edit rng: Rng) -> List<Loan> {
  chosen = @match_labels(batch, @pool.bands, edit rng)
  var loans = List<Loan>()
  for band, lenders in batch.lenders.group_by(lender => @band_of(lender)) {
    gaps = chosen.filter(loan => @band_of(loan.lender) == band).map(loan => loan.gap)
    if gaps.is_empty() { continue }

    loans.extend(@match_numbers(Batch { gaps, lenders }, numbers, false, edit rng).loans)
  }

  loans
}

// `numbers` has a number for each of the pool's donors.
fn Picker.match_numbers(
  self,
  batch: Batch,
  numbers: [F64],
  passes_edges: Bool,
  edit rng: Rng,
) -> Picked {
  lent = batch.lent(numbers)
  predictions = regression.predict(@terms_for(batch), lent, batch.gaps.size, edit rng)
  picks = matching.pick_donors(predictions, @neighbors, edit rng)
  loans = batch.loans(picks)
  if not passes_edges { return Picked { loans } }

  // A gap at the edge wishes for its lender's number, moved by the difference in their predictions.
  is_at_edge = matching.are_at_edge(predictions, @neighbors)
  wishes = indexes(picks.size).filter(i => is_at_edge[i]).map(i => Wish {
    gap: batch.gaps[i],
    number: lent[picks[i]] + predictions.gaps[i] - predictions.donors[picks[i]],
  })

  Picked { loans, wishes }
}

// At a stratum's edge, a gap's nearest lenders are all on one side, which flattens slopes. Returns
// whether such gaps should look to the rest of their batch.
fn Picker.may_pass_edges(self, batch: Batch) -> Bool {
  // A number that's drawn isn't held back by its nearest lenders, so it meets no edge.
  if @is_drawing() { return false }

  // A label can't be moved along, and a number mustn't be moved out of the band that it chose.
  @pool.target is :numbers(_) and not @needs_bands(batch)
}

// Gives each wish a lender whose number is the nearest to it.
fn grant(wishes: [Wish], lenders: [Lender], numbers: [F64], edit rng: Rng) -> List<Loan> {
  lent = lenders.map(lender => numbers[lender.donor])
  picks = matching.pick_by_value(lent, wishes.map(wish => wish.number), edit rng)
  List.filled_by(wishes.size, i => Loan { gap: wishes[i].gap, lender: lenders[picks[i]] })
}

fn Picker.terms_for(self, batch: Batch) -> List<Term> {
  @predictors.terms_for(@step.evidence, batch)
}
