// What a table's skip rules say when they're taken together. Columns go by their positions here.

import ./conditions { Answers }
import ./demands { Demands }
import ./rules
import ./tables { Column, TableError }

// A condition whose deciding column has been found.
pub data Link { decider: Size, answers: Answers }

pub type Routing {
  // Each column's conditions.
  pub readonly links: List<List<Link>>,
  // Every column, each after those that decide it.
  pub readonly order: List<Size>,
  // For each column and row, whether it's a missing cell whose rule fails on the given cells.
  pub readonly is_skipped: List<List<Bool>>,
  pub readonly demands: List<Demands>,
}
  claim has_deciders_first(@order, @links)
  claim every column in 0..@links.size {
    any placed in @order { placed == column }
  }

// No column comes twice, or is decided by itself or by a later one.
spec fn has_deciders_first(order: [Size], links: [List<Link>]) -> Bool {
  (every column in order { column < links.size }) and every i, column in order {
    (every link in links[column] { link.decider != column }) and every earlier in 0..i {
      order[earlier] != column and every link in links[order[earlier]] { link.decider != column }
    }
  }
}

pub spec fn Routing.describes(self, columns: [Column]) -> Bool {
  @links.size == columns.size and @is_skipped.size == columns.size and every at, column in columns {
    rules.are_links_of(@links[at], column, columns)
      and rules.skips_from_start(@is_skipped, at, @links[at], columns)
  }
}

pub fn Routing.new(columns: [Column]) -> Routing fails TableError {
  claim if succeeds { result.describes(columns) }
  claim if columns.all(column => column.skip_rule.is_empty()) { succeeds }

  links = columns.map(column => find_links(column, columns))
  order = deciders_first(links, columns)
  is_skipped = skipped_from_start(links, order, columns)
  Routing { demands: demands.find(links, order, columns), links, order, is_skipped }
}

// Returns the columns that this one decides, directly or down a chain, with deciders first.
pub fn Routing.decided_by(self, column: Size) -> List<Size> {
  var found = List<Size>()
  for other in @order {
    if @links[other].any(link => link.decider == column or found.has(link.decider)) {
      found.push(other)
    }
  }

  found
}

// Returns the answers in each condition that names this column.
pub fn Routing.answers_asked_of(self, column: Size) -> List<Answers> {
  @links.flat_map(own => own.filter(link => link.decider == column)).map(link => link.answers)
}

// Returns the different answers that are asked of this column by rules with several conditions.
pub fn Routing.answers_asked_jointly_of(self, column: Size) -> List<Answers> {
  var found = List<Answers>()
  for own in @links {
    for link in own {
      if link.decider == column and own.size > 1 { found.push_unique(link.answers) }
    }
  }

  found
}

fn find_links(column: Column, columns: [Column]) -> List<Link> fails TableError {
  claim if succeeds { rules.are_links_of(result, column, columns) }
  claim if column.skip_rule.is_empty() { succeeds }

  var links = List<Link>()
  for condition in column.skip_rule {
    decider = columns.find_where(other => other.name == condition.decider)
      else fail :no_such_decider(column.name, condition.decider)

    conditions.check(condition.answers, column.name, columns[decider])
    links.push(Link { decider, answers: condition.answers })
  }

  links
}

fn deciders_first(links: [List<Link>], columns: [Column]) -> List<Size> fails TableError {
  claim if succeeds { has_deciders_first(result, links) }
  claim if succeeds {
    every column in 0..links.size {
      any placed in result { placed == column }
    }
  }

  claim if links.all(own => own.is_empty()) { succeeds }

  var order = List<Size>(), is_placed = List.filled(links.size, false)
  while is_placed.find(false) is some(waiting) {
    placed = order.size
    for column, own in links {
      invariant is_placed_so_far(order, is_placed, links)
      invariant if order.size == placed {
        not is_placed[waiting] and (column <= waiting or not links[waiting].is_empty())
      }

      if not is_placed[column] and own.all(link => is_placed[link.decider]) {
        order.push(column)
        is_placed[column] = true
      }
    }

    if order.size == placed {
      fail :circular_rule(columns[find_circle(links, is_placed, waiting)].name)
    }
  }

  order
}

spec fn is_placed_so_far(order: [Size], is_placed: [Bool], links: [List<Link>]) -> Bool {
  is_placed.size == links.size
    and has_deciders_first(order, links)
    and (every column, is_in in is_placed {
      is_in == any placed in order { placed == column }
    })
    and every column in order {
      every link in links[column] { link.decider < links.size and is_placed[link.decider] }
    }
}

// Returns a column that's on a circle, which the one that's waiting may only hang from.
fn find_circle(links: [List<Link>], is_placed: [Bool], waiting: Size) -> Size {
  var column = waiting
  for _ in 0..links.size {
    column = links[column].first_where(link => not is_placed[link.decider])?.decider
      else panic("a column only waits for another that's waiting")
  }

  column
}

fn skipped_from_start(links: [List<Link>], order: [Size], columns: [Column]) -> List<List<Bool>> {
  proved require has_deciders_first(order, links)

  claim result.size == columns.size
  claim every column in order {
    rules.skips_from_start(result, column, links[column], columns)
  }

  var is_skipped = List.filled(columns.size, List<Bool>())
  for column in order {
    cells = columns[column].cells
    is_skipped[column] = List.filled_by(cells.size, row => {
      cells[row] is :missing and links[column].any(link => {
        is_skipped[link.decider][row]
          or conditions.rejects(link.answers, columns[link.decider].cells[row])
      })
    })
  }

  is_skipped
}
