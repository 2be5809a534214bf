// Picks the donors for one completed table, by predicting each incomplete column from the others in
// turn. Nothing here is proved, since completing.stet's claims hold whatever is picked.

import random { Rng }
import ../data/completed { CompletedColumn }
import ../data/routing { Routing }
import ./batches { Gap, Lender, Loan }
import ./completing { Pick }
import ./overlaps { Stage }
import ./picking { Picker }
import ./planning { Options, Plan }
import ./predictors { Predictors }
import ./scheduling { Family, Step }
import ./stand_ins

// How one pass over all of the gaps picks their donors.
type Round = at_random | predicted(stage: Stage, has_stand_ins: Bool)

// One table, as it's filled so far.
type Chain {
  plans: [Plan],
  routing: read Routing,
  neighbors: Int,
  // A pick for each of each column's gaps.
  picks: List<List<Pick>>,
  // These are kept up to date only as far as they're needed to tell which gaps are skipped.
  columns: List<CompletedColumn>,
  predictors: Predictors,
}

// Returns a pick for each of each column's gaps.
pub fn run(
  plans: [Plan],
  routing: Routing,
  families: [Family],
  options: Options,
  stream: Rng,
) -> List<List<Pick>> {
  var rng = copy stream
  var chain = Chain {
    plans,
    routing,
    neighbors: options.neighbors,
    picks: plans.map(plan => List.filled(plan.gaps.size, Pick {})),
    columns: plans.map(plan => completed.start(plan.column, plan.is_skipped)),
    predictors: Predictors.new(plans),
  }

  for round in rounds_for(families, options.rounds) {
    for family in families { chain.fill_family(family, round, edit rng) }
  }

  take chain.picks
}

// A random start gives the first regressions a value for every cell. Stand-ins have nothing to
// teach straight after it, and a warm-up wants observed values.
fn rounds_for(families: [Family], count: Size) -> List<Round> {
  has_strangers = families.any(family => family.steps.any(step => step.overlap is not none))
  var rounds: List<Round> = [:at_random]
  for stage in overlaps.stages(count, has_strangers) {
    is_after_start = rounds.last() is some(:at_random)
    rounds.push(:predicted(stage, not is_after_start and stage is not :warming_up))
  }

  rounds
}

fn Chain.fill_family(edit self, family: Family, round: Round, edit rng: Rng) {
  // These are taken before the family's rows change, so that they agree with what's settled.
  stand_ins_by_step = family.steps.map(step => @stand_ins_for(step, round))

  for column in family.columns {
    for at, step in family.steps {
      if step.column == column { @fill_step(step, round, stand_ins_by_step[at], edit rng) }
    }

    @apply_skip_rules(column)
    for settling in family.settlings {
      if settling.after == column { @predictors.settle(settling.column, settling.rows) }
    }
  }
}

fn Chain.stand_ins_for(self, step: Step, round: Round) -> List<Lender> {
  if round is not :predicted(_, true) { return [] }

  column = step.column
  stand_ins.as_filled(step, @plans[column], @picks[column], @columns[column].is_skipped)
}

fn Chain.fill_step(edit self, step: Step, round: Round, standing_in: [Lender], edit rng: Rng) {
  plan = @plans[step.column]
  var gaps = step.gaps.map(place => Gap { row: plan.gaps[place], place })
  gaps.retain(gap => not @columns[step.column].is_skipped[gap.row])
  if gaps.is_empty() { return }

  pool = plan.pools[step.pool]
  loans = match round {
    :at_random => gaps.map(gap => Loan { gap, lender: pool.lender(rng.below(pool.rows.size)) })
    :predicted(stage, _) => {
      picker = Picker { step, pool, predictors: @predictors, stage, neighbors: @neighbors }
      picker.pick(gaps, standing_in, edit rng)
    }
  }

  for Loan { gap, lender } in loans {
    @picks[step.column][gap.place] = Pick { pool: step.pool, donor: lender.donor }
    @predictors.borrow(step.column, gap.row, pool.rows[lender.donor])
  }
}

// Works out again which gaps are skipped, all the way down from a column that has just been filled.
fn Chain.apply_skip_rules(edit self, decider: Size) {
  decided = @plans[decider].decides
  if decided.is_empty() { return }

  for at in [decider] + decided {
    @columns[at] = completing.complete_column(@plans[at], @picks[at], @routing.links[at], @columns)
    @predictors.skip(at, @columns[at].is_skipped)
  }
}
