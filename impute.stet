// Fills a table's gaps several ways, and pools analyses so that the gaps widen the uncertainty.

pub module

import parallel
import random { Rng }
import ./data/completed
import ./data/tables
import ./filling/chain
import ./filling/planning { Plan }
import ./pooling/rubin

pub type Count = planning.Count

pub type Cell = tables.Cell
pub type Column = tables.Column
pub type Table = tables.Table
pub type TableError = tables.TableError
pub type Options = planning.Options
pub type Shortage = planning.Shortage
pub type Completed = completed.Completed
pub type CompletedColumn = completed.CompletedColumn
pub type Estimate = rubin.Estimate
pub type Pooled = rubin.Pooled
pub type PoolError = rubin.PoolError

pub type Imputation {
  pub readonly tables: List<Completed>,
  // The columns that had too few donors. Their gaps are still missing in every table.
  pub readonly unfilled: List<Shortage>,
}

// Completes a table several times. All of its random choices come from `rng`.
pub fn fill(input: Table, edit rng: Rng, options: Options = Options {}) -> Imputation {
  plans = input.columns.map(column => Plan.new(column, options))

  // Each table has its own stream, so the result doesn't depend on how the threads run.
  seed = rng.next()
  Imputation {
    tables: parallel.filled_by(
      options.tables,
      i => chain.complete(plans, options, random.stream(seed, i)),
    ),
    unfilled: plans.filter_map(plan => plan.shortage()),
  }
}

// Pools estimates that you've already made, one from each completed table.
pub fn pool(estimates: [Estimate]) -> Pooled fails PoolError { rubin.pool(estimates) }
