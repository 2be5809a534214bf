// Picks the donors for one step's gaps, from the table as it's filled so far.

import random { Rng }
import ../data/lists { indexes }
import ./categories
import ./matching
import ./overlaps { Stage }
import ./planning { Pool }
import ./predictors { Predictors }
import ./regression
import ./scheduling { Step }
import ./stand_ins { Lender, with_donors }
import ./strata { Stratum }

pub data Picker { step: read Step, current: read Predictors, stage: Stage, neighbors: Int }

// Returns an index into the pool for each of these rows, as all of a picker's methods do.
pub fn Picker.pick(
  self,
  gap_rows: [Size],
  pool: Pool,
  stand_ins: [Lender],
  edit rng: Rng,
) -> List<Int> {
  if stand_ins.is_empty() { return @pick_outliers_apart(gap_rows, pool, edit rng) }

  lenders = with_donors(stand_ins, pool, edit rng)
  donors = lenders.map(lender => lender.donor)
  widened = Pool { ..pool.select(donors), rows: lenders.map(lender => lender.row) }
  @pick_outliers_apart(gap_rows, widened, edit rng).map(pick => donors[pick])
}

// A gap beside a kept-back outlier borrows from that column's other outliers' rows, if there are
// enough of them. Otherwise it's predicted from its outlier by the usual rows' regression.
fn Picker.pick_outliers_apart(self, gap_rows: [Size], pool: Pool, edit rng: Rng) -> List<Int> {
  var picks = @pick_by_stratum(gap_rows, pool, edit rng)

  // A row goes by just its first outlier, so that no row is in more than one further regression.
  (gap_columns, donor_columns) =
    (@current.first_outliers(gap_rows), @current.first_outliers(pool.rows))
  for column, gaps in gap_columns {
    donors = donor_columns.get(column) else continue
    if donors.size < @neighbors { continue }

    for i, pick in @pick_by_stratum(gaps.map(gap => gap_rows[gap]), pool.select(donors), edit rng) {
      picks[gaps[i]] = donors[pick]
    }
  }

  picks
}

fn Picker.pick_by_stratum(self, gap_rows: [Size], pool: Pool, edit rng: Rng) -> List<Int> {
  divides = strata.usable(@current.divides_for(@step.evidence, pool.rows, gap_rows))
  if divides.is_empty() { return @pick_by_stage(gap_rows, pool, edit rng) }

  terms = @current.terms_for(@step.evidence, pool.rows, [])
  target = match pool.target {
    :numbers(values) => copy values
    :labels(codes) => categories.first_sides(categories.groups_of(codes), terms)
  }

  parts = strata.find(divides, terms, target, gap_rows.size)
  is_divided = parts.any(stratum => stratum.donors.size < pool.rows.size)
  if is_divided
      and pool.target is :numbers(values)
      and @overlap_in_use() is none
      and not @needs_bands(pool) {
    return @pick_past_edges(gap_rows, pool.rows, values, parts, edit rng)
  }

  var picks = List.filled(gap_rows.size, 0)
  for stratum in parts {
    rows = stratum.gaps.map(i => gap_rows[i])
    for i, pick in @pick_by_stage(rows, pool.select(stratum.donors), edit rng) {
      picks[stratum.gaps[i]] = stratum.donors[pick]
    }
  }

  picks
}

// At a stratum's edge, a gap's nearest donors are all on one side, which flattens slopes. So such a
// gap moves its donor's number by the difference in their predictions, and borrows the nearest
// number in the whole pool.
fn Picker.pick_past_edges(
  self,
  gap_rows: [Size],
  donor_rows: [Size],
  values: [F64],
  parts: [Stratum],
  edit rng: Rng,
) -> List<Int> {
  var picks = List.filled(gap_rows.size, 0), edge_gaps = List<Int>(), wanted = List<F64>()
  for Stratum { donors, gaps } in parts {
    terms =
      @current.terms_for(@step.evidence, donors.map(i => donor_rows[i]), gaps.map(i => gap_rows[i]))
    predictions = regression.predict(terms, donors.map(i => values[i]), gaps.size, edit rng)
    is_at_edge = matching.are_at_edge(predictions, @neighbors)
    for i, pick in matching.pick_donors(predictions, @neighbors, edit rng) {
      picks[gaps[i]] = donors[pick]
      if not is_at_edge[i] { continue }
      edge_gaps.push(gaps[i])
      wanted.push(values[donors[pick]] + predictions.gaps[i] - predictions.donors[pick])
    }
  }

  for i, pick in matching.pick_by_value(values, wanted, edit rng) { picks[edge_gaps[i]] = pick }
  picks
}

// Returns none if this round just matches the step's gaps.
fn Picker.overlap_in_use(self) -> read List<Bool>? {
  if @stage is :matching { none } else { @step.overlap }
}

fn Picker.pick_by_stage(self, gap_rows: [Size], pool: Pool, edit rng: Rng) -> List<Int> {
  overlap = @overlap_in_use() else return @pick_nearest(gap_rows, pool, edit rng)

  var teachers = indexes(pool.rows.size)
  if @stage is :warming_up and pool.rows.any(row => overlap[row]) {
    teachers.retain(donor => overlap[pool.rows[donor]])
  }

  // A number that's drawn can borrow from any donor, and so isn't held within the overlap's range.
  if pool.target is :numbers(values) and not @needs_bands(pool) {
    terms = @current.terms_for(@step.evidence, teachers.map(i => pool.rows[i]), gap_rows)
    if regression.draw(terms, teachers.map(i => values[i]), gap_rows.size, edit rng)
        is some(drawn) {
      return matching.pick_by_value(values, drawn, edit rng)
    }
  }

  @pick_nearest(gap_rows, pool.select(teachers), edit rng).map(pick => teachers[pick])
}

fn Picker.pick_nearest(self, gap_rows: [Size], pool: Pool, edit rng: Rng) -> List<Int> {
  match pool.target {
    :numbers(values) if @needs_bands(pool) => @pick_by_band(gap_rows, pool, values, edit rng)
    :numbers(values) => @pick_number(gap_rows, pool.rows, values, edit rng)
    :labels(codes) => @pick_label(gap_rows, pool.rows, codes, edit rng)
  }
}

fn Picker.pick_number(
  self,
  gap_rows: [Size],
  donor_rows: [Size],
  values: [F64],
  edit rng: Rng,
) -> List<Int> {
  terms = @current.terms_for(@step.evidence, donor_rows, gap_rows)
  predictions = regression.predict(terms, values, gap_rows.size, edit rng)
  matching.pick_donors(predictions, @neighbors, edit rng)
}

fn Picker.pick_label(
  self,
  gap_rows: [Size],
  donor_rows: [Size],
  codes: [Int],
  edit rng: Rng,
) -> List<Int> {
  categories.pick_donors(
    categories.groups_of(codes),
    gap_rows.size,
    @neighbors,
    edit rng,
    (donors, gaps) => {
      @current.terms_for(@step.evidence, donors.map(i => donor_rows[i]), gaps.map(i => gap_rows[i]))
    },
  )
}

// A marked cell may mean that a number is either below a range or above it, which no line can say.
fn Picker.needs_bands(self, pool: Pool) -> Bool {
  @step.evidence.is_beside_mark and pool.bands.any(band => band != pool.bands[0])
}

// Chooses a gap's band first, like a label, and then a donor within that band.
fn Picker.pick_by_band(
  self,
  gap_rows: [Size],
  pool: Pool,
  values: [F64],
  edit rng: Rng,
) -> List<Int> {
  var picks = @pick_label(gap_rows, pool.rows, pool.bands, edit rng)
  for band in categories.groups_of(pool.bands) {
    gaps = indexes(picks.size).filter(gap => pool.bands[picks[gap]] == pool.bands[band[0]])
    if gaps.is_empty() { continue }

    (rows, donor_rows) = (gaps.map(i => gap_rows[i]), band.map(i => pool.rows[i]))
    for i, pick in @pick_number(rows, donor_rows, band.map(i => values[i]), edit rng) {
      picks[gaps[i]] = band[pick]
    }
  }

  picks
}
