// What filling promises. These definitions are only for claims, and are never compiled.

import ../filling/planning { Shortage }
import ./completed { Completed, CompletedColumn }
import ./conditions { Answers }
import ./routing { Link }
import ./tables { Cell, Column, Table }

pub spec fn may_lend(column: Column, row: Int) -> Bool {
  0 <= row < column.cells.size and column.cells[row].has_value() and not column.kept_back.has(row)
}

pub spec fn donor_count(column: Column) -> Int {
  range_list(0, column.cells.size).count(row => may_lend(column, row))
}

pub spec fn gap_count(cells: [Cell], is_skipped: [Bool]) -> Int {
  range_list(0, cells.size).count(row => cells[row] is :missing and not is_skipped[row])
}

pub spec fn holds_on(answers: Answers, cell: Cell) -> Bool {
  match answers {
    :labels(labels) => cell is :label(label) and labels.has(label)
    :range(low, high) => cell is :number(x)
      and not x.is_nan()
      and (if low is some(from) { x >= from } else { true })
      and (if high is some(to) { x <= to } else { true })
  }
}

pub spec fn fails_on(answers: Answers, cell: Cell) -> Bool {
  cell is not :missing and not holds_on(answers, cell)
}

// The links are the column's conditions, with each deciding column's position for its name.
pub spec fn are_links_of(links: [Link], column: Column, columns: [Column]) -> Bool {
  links.size == column.skip_rule.size and every i, link in links {
    link.decider < columns.size
      and columns[link.decider].name == column.skip_rule[i].decider
      and identical(link.answers, column.skip_rule[i].answers)
  }
}

// A cell is skipped from the start if it's missing, and one of its deciding cells fails as it was
// given or is skipped itself. Rules have no circles, so this has only one solution.
pub spec fn skips_from_start(
  is_skipped: [List<Bool>],
  at: Int,
  links: [Link],
  columns: [Column],
) -> Bool {
  0 <= at < columns.size
    and is_skipped.size == columns.size
    and is_skipped[at].size == columns[at].cells.size
    and every row, cell in columns[at].cells {
      is_skipped[at][row]
        == (cell is :missing and any link in links { has_failed(link, row, is_skipped, columns) })
    }
}

spec fn has_failed(link: Link, row: Int, is_skipped: [List<Bool>], columns: [Column]) -> Bool {
  is_skipped.get(link.decider)?.get(row) is some(true)
    or (columns.get(link.decider)?.cells.get(row) is some(cell) and fails_on(link.answers, cell))
}

// Whether a rule fails in a row of a completed table.
pub spec fn rule_fails(links: [Link], columns: [CompletedColumn], row: Int) -> Bool {
  any link in links {
    link.decider < columns.size
      and 0 <= row < columns[link.decider].donors.size
      and fails_on(link.answers, columns[link.decider].cell(row))
  }
}

// `shortages` has each column's report, or none.
pub spec fn completes(output: Completed, input: Table, shortages: [Shortage?]) -> Bool {
  routing = tables.routing_of(input)
  output.columns.size == input.columns.size
    and shortages.size == input.columns.size
    and every at, before in input.columns {
      after = output.columns[at]
      after.name() == before.name
        and after.donors.size == before.cells.size
        and every row, cell in before.cells {
          is_open = cell is :missing and shortages[at] is none
          if routing.is_skipped[at][row]
              or (is_open and rule_fails(routing.links[at], output.columns, row)) {
            cell is :missing and after.donors[row] is none and after.cell(row) is :inapplicable
          } else if is_open {
            after.donors[row] is some(donor)
              and may_lend(before, donor)
              and identical(after.cell(row), before.cells[donor])
          } else {
            after.donors[row] is none and identical(after.cell(row), cell)
          }
        }
    }
}

// Nobody is given a value that's someone else's alone.
pub spec fn lends_nothing_kept_back(output: Completed, input: Table) -> Bool {
  output.columns.size == input.columns.size and every at, after in output.columns {
    every donor in after.donors {
      if donor is some(from) { not input.columns[at].kept_back.has(from) }
    }
  }
}

// Nobody answers a question that they'd have skipped.
pub spec fn answers_only_if_asked(output: Completed, input: Table) -> Bool {
  output.columns.size == input.columns.size and every at, after in output.columns {
    links = tables.routing_of(input).links[at]
    every row in 0..after.donors.size {
      if after.cell(row).has_value() { not rule_fails(links, output.columns, row) }
    }
  }
}

// Nobody's missing answer is written off if they'd have been asked the question.
pub spec fn skips_only_by_rule(output: Completed, input: Table) -> Bool {
  output.columns.size == input.columns.size and every at, after in output.columns {
    links = tables.routing_of(input).links[at]
    after.donors.size == input.row_count and every row, cell in input.columns[at].cells {
      if cell is :missing and after.cell(row) is :inapplicable {
        rule_fails(links, output.columns, row)
      }
    }
  }
}

// A rule that failed on the given cells still fails once their gaps are filled.
pub proof fn completing_skips_by_rule(output: Completed, input: Table, shortages: [Shortage?]) {
  require completes(output, input, shortages)

  claim skips_only_by_rule(output, input)
}

// Returns each column's report, or none.
pub spec fn by_column(unfilled: [Shortage], columns: [Column]) -> [Shortage?] {
  columns.map(column => unfilled.filter(shortage => shortage.column == column.name).first())
}

// There's one shortage for each column that has to be left unfilled, in the columns' order.
pub spec fn reports(unfilled: [Shortage], input: Table, min_donors: Int) -> Bool {
  shortages = by_column(unfilled, input.columns)
  unfilled == shortages.filter_map(shortage => shortage)
    and every at in 0..input.columns.size { reports_column(shortages, at, input, min_donors) }
}

// A column with gaps is reported if it has too few donors, or else if its rule names columns that
// are reported, and then its report names the first of them.
pub spec fn reports_column(shortages: [Shortage?], at: Int, input: Table, min_donors: Int) -> Bool {
  if not (0 <= at < input.columns.size and shortages.size == input.columns.size) { return false }

  column = input.columns[at]
  links = tables.routing_of(input).links[at]
  gaps = gap_count(column.cells, tables.routing_of(input).is_skipped[at])
  has_enough = donor_count(column) >= min_donors
  shortage = shortages[at]
    else return gaps == 0
      or (has_enough and every link in links { shortages[link.decider] is none })

  shortage.column == column.name
    and shortage.donors == donor_count(column)
    and shortage.gaps == gaps
    and gaps > 0
    and if has_enough {
      any first in links {
        shortages[first.decider] is not none
          and shortage.unfilled_decider == input.columns[first.decider].name
          and every link in links {
            link.decider >= first.decider or shortages[link.decider] is none
          }
      }
    } else {
      shortage.unfilled_decider is none
    }
}

pub spec fn has_no_repeats(shortages: [Shortage]) -> Bool {
  every at, shortage in shortages {
    every earlier in 0..at { shortages[earlier].column != shortage.column }
  }
}

// Names differ, so nothing is lost by listing only the columns that have a shortage.
pub proof fn listing_loses_nothing(shortages: [Shortage?], columns: [Column]) {
  require shortages.size == columns.size, tables.have_different_names(columns)
  require every at, column in columns {
    if shortages[at] is some(shortage) { shortage.column == column.name }
  }

  spec unfilled = shortages.filter_map(shortage => shortage)

  claim by_column(unfilled, columns) == shortages
  claim has_no_repeats(unfilled)

  if columns.size > 0 {
    listing_loses_nothing(shortages[..columns.size - 1], columns[..columns.size - 1])
  }
}
