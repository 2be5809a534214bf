// Fills a table's gaps several ways, and pools analyses so that the gaps widen the uncertainty.

pub module

import parallel
import random { Rng }
import ./data/completed
import ./data/conditions
import ./data/rules
import ./data/tables
import ./filling/chain
import ./filling/completing
import ./filling/planning
import ./filling/scheduling
import ./pooling/rubin

// What goes in.
pub type Cell = tables.Cell
pub type Column = tables.Column
pub type Condition = conditions.Condition
pub type Answers = conditions.Answers
pub type Table = tables.Table
pub type TableError = tables.TableError
pub type Options = planning.Options
pub type Count = planning.Count

// What filling returns.
pub type Shortage = planning.Shortage
pub type Completed = completed.Completed
pub type CompletedColumn = completed.CompletedColumn

// What pooling takes and returns.
pub type Estimate = rubin.Estimate
pub type Pooled = rubin.Pooled
pub type PoolError = rubin.PoolError

pub type Imputation {
  pub readonly tables: List<Completed>,
  // The columns that had too few donors, or whose skip rule names an unfilled column. Their gaps
  // are still missing in every table.
  pub readonly unfilled: List<Shortage>,
}

// Completes a table several times. All of its random choices come from `rng`.
pub fn fill(input: Table, edit rng: Rng, options: Options = Options {}) -> Imputation uses nothing {
  claim result.tables.size == options.tables
  claim every output in result.tables {
    rules.completes(output, input, rules.by_column(result.unfilled, input.columns))
  }

  claim every output in result.tables { rules.lends_nothing_kept_back(output, input) }
  claim every output in result.tables { rules.answers_only_if_asked(output, input) }
  claim every output in result.tables { rules.skips_only_by_rule(output, input) }
  claim rules.reports(result.unfilled, input, options.min_donors)
  claim rules.has_no_repeats(result.unfilled)

  shortages = planning.find_shortages(input, options.min_donors)
  proof rules.listing_loses_nothing(shortages, input.columns)
  plans = planning.plan_table(input, shortages, options)
  routing = tables.routing_of(input)
  families = scheduling.families(plans, routing)

  // Each table has its own stream, so the result doesn't depend on how the threads run.
  seed = rng.next()
  outputs = parallel.filled_by(options.tables, i => {
    picks = chain.run(plans, routing, families, options, random.stream(seed, i))
    completing.complete(plans, routing, picks)
  })

  prove every output in outputs { rules.skips_only_by_rule(output, input) } by {
    rules.completing_skips_by_rule(output, input, shortages)
  }

  Imputation { tables: outputs, unfilled: shortages.filter_map(shortage => shortage) }
}

// Runs an analysis on each completed table, and pools its estimates.
pub fn Imputation.pool<E>(self, analysis: fn(Completed) -> Estimate fails E) -> Pooled
    fails E | PoolError {
  rubin.pool(@tables.map(analysis))
}

// Like `pool`, for an analysis that makes several estimates, such as a regression's coefficients.
// It has to return them in the same order for every table.
pub fn Imputation.pool_each<E>(
  self,
  analysis: fn(Completed) -> List<Estimate> fails E,
) -> List<Pooled> fails E | PoolError {
  rubin.pool_each(@tables.map(analysis))
}

// Pools estimates that you've already made, one from each completed table.
pub fn pool(estimates: [Estimate]) -> Pooled fails PoolError {
  claim if succeeds { rubin.keeps_doubt(result, estimates) }

  rubin.pool(estimates)
}

// Estimates a mean from a simple random sample, leaving out the inapplicable rows, which are none.
pub fn mean(values: [F64?]) -> Estimate fails PoolError {
  rubin.mean(values.filter_map(value => value))
}
