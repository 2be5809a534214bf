// Fills a table's gaps several ways, and pools your analyses so that the gaps widen the
// uncertainty.

pub module

import ./data/tables

pub type Cell = tables.Cell
pub type Column = tables.Column
pub type Table = tables.Table
pub type TableError = tables.TableError
