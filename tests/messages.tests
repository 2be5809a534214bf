// The words that a caller sees when something is reported or refused.

import impute { Estimate, Table }
import ../test/support/samples { fill }
import ./helpers { pay_of, written }

fn failure_of<T, E: Shown>(call: fn() -> T fails E) -> Text {
  _ = call() catch e { return "{e}" }
  panic("the call should have failed")
}

test "an unfilled column says so in its report, and when it's read" {
  imputation = fill([written("pay", "30 ?")])
  expect imputation.unfilled.map(shortage => "{shortage}")
    == ["pay was left unfilled, with 1 donor for 1 gap"]
  for completed in imputation.tables {
    expect failure_of(() => completed.column("pay").numbers())
      == "pay still has gaps, because it or a column that decides it had too few donors"
  }
}

test "a refused table names the column" {
  a = written("a", "1 2")
  expect failure_of(() => Table.new([a, written("b", "1 2 3")])) == "b has 3 rows instead of 2"
  expect failure_of(() => Table.new([a, a])) == "two columns are named a"
  expect failure_of(() => Table.new([written("job", "yes no"), pay_of("30 40")]))
    == "row 1 of pay has a value, but no choice of donors makes it apply"
}

test "a refused pooling says what it needs" {
  valid = Estimate { value: 1.0, variance: 1.0 }
  expect failure_of(() => impute.pool([valid]))
    == "pooling needs estimates from at least two tables"
  expect failure_of(() => impute.pool([valid, Estimate { value: 1.0, variance: -1.0 }]))
    == "the estimate from table 1 needs a finite value, a finite variance that isn't negative, "
      + "and positive degrees of freedom"
}
