// An observed value shows that its skip rule holds, so it limits what the deciding gaps in its row
// may borrow, all the way up the chain.

import ./conditions
import ./lists { indexes }
import ./routing { Link }
import ./tables { Column, TableError }

// Each column's first pool has all of its donors. A gap borrows from it unless there's a demand.
pub const whole_pool: Size = 0

// What one column's gaps may borrow.
pub data Demands {
  // Different sets of donors, as indexes into the column's donor rows.
  pools: List<List<Int>>,
  by_row: Map<Size, Demand> = Map(),
}

// A gap has to borrow from this pool. `cause` is a column whose observed value needs that.
pub data Demand { pool: Size, cause: Size }

pub fn Demands.pool_for(self, row: Size) -> Size { @by_row.get(row)?.pool else whole_pool }

// Returns each column's demands. Every condition is about one cell, so a row's rules can all hold
// exactly when each of its deciding cells fits or has a donor that does.
pub fn find(links: [List<Link>], order: [Size], columns: [Column]) -> List<Demands>
    fails TableError {
  claim if links.all(own => own.is_empty()) { succeeds }

  donors = columns.map(column => tables.donor_rows(column))
  var demands = donors.map(rows => Demands { pools: [indexes(rows.size)] })
  for _, column in reverse order {
    for link in links[column] {
      deciding = columns[link.decider].cells
      fits = donors[link.decider].map(row => not conditions.rejects(link.answers, deciding[row]))
      var narrowed = Map<Size, Size>()
      for row, cell in columns[column].cells {
        cause = if cell.has_value() {
          column
        } else {
          demands[column].by_row.get(row)?.cause else continue
        }

        if conditions.rejects(link.answers, deciding[row]) {
          fail :cannot_apply(columns[cause].name, row)
        }

        if deciding[row] is not :missing { continue }

        edit decider = demands[link.decider]
        before = decider.pool_for(row)
        pool = narrowed.get_or_insert_by(before, () => decider.narrow(before, fits))
        if decider.pools[pool].is_empty() { fail :cannot_apply(columns[cause].name, row) }
        decider.by_row[row] = Demand { pool, cause }
      }
    }
  }

  demands
}

// Returns the pool that has just those of this one's donors that fit, and adds it if it's new.
fn Demands.narrow(edit self, pool: Size, fits: [Bool]) -> Size {
  fitting = @pools[pool].filter(donor => fits[donor])
  if @pools.find(fitting) is some(known) { return known }
  @pools.push(fitting)
  @pools.size - 1
}
