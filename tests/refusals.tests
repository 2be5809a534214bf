// Tables whose skip rules can't be followed.

import impute { Answers, Table, TableError }
import ./helpers { pay_of, written }

const job = written("job", "yes yes no no yes ? ?")
const pay = pay_of("30 40 ? ? ? ? 50")

test "a condition has to name a column" {
  expect Table.new([pay]) fails :no_such_decider("pay", "job")
}

test "rules can't form a circle, even of one column" {
  expect Table.new([job.applies_when("pay", :range(0, none)), pay]) fails :circular_rule(
    "job" | "pay"
  )
  expect Table.new([job.applies_when("job", :labels(["yes"]))]) fails :circular_rule("job")
}

test "the column that's named is on the circle, and doesn't just hang from it" {
  expect Table.new([pay, job.applies_when("job", :labels(["yes"]))]) fails :circular_rule("job")
}

fn decided_by(words: Str, answers: Answers) -> Table {
  Table.new([written("a", "? ?").applies_when("b", answers), written("b", words)])
}

test "a list can't be empty, but its labels needn't occur" {
  expect decided_by("x y", :labels([])) fails :no_labels("a")
  expect decided_by("x y", :labels(["z"])).row_count == 2
}

test "a range's ends are finite and in order, or left out" {
  bad = each(F64.nan(), F64.infinity(), -F64.infinity())
  invalid = each(Answers.range(bad, none), :range(none, bad), :range(bad, bad), :range(2, 1))
  expect decided_by("1 2", invalid) fails :invalid_range("a")

  valid = each(Answers.range(1, 1), :range(none, -5), :range(5, none), :range(none, none))
  expect decided_by("1 2", valid).row_count == 2
}

test "a condition has the kind that its column holds, if it holds any" {
  expect Table.new([
    job,
    written("pay", "30 40 ? ? ? ? 50").applies_when("job", :range(1, none)),
  ]) fails :decider_has_labels("pay", "job")
  expect decided_by("? 2", :labels(["2"])) fails :decider_has_numbers("a", "b")
  expect decided_by("? -", each(Answers.labels(["x"]), :range(1, 2))).row_count == 2
}

test "an observed value's rule has to be able to hold" {
  expect Table.new([written("job", "yes no"), pay_of("30 40")]) fails :cannot_apply("pay", 1)
  expect Table.new([written("job", "yes -"), pay_of("30 40")]) fails :cannot_apply("pay", 1)
  expect Table.new([written("job", "no no ?"), pay_of("? ? 40")]) fails :cannot_apply("pay", 2)
}

test "so do the rules further up its chain" {
  expect Table.new([
    written("age", "10 15 16 40 70 ? ?"),
    written("job", "? ? yes no ? ? ?").applies_when("age", :range(16, 69)),
    pay_of("5 ? 20 ? ? 35 ?"),
  ]) fails :cannot_apply("pay", 0)
}

test "a row's observed values have to agree on a donor" {
  benefit = written("benefit", "? ? 7 8 ? ? 9").applies_when("job", :labels(["no"]))
  expect Table.new([job, pay, benefit]) fails :cannot_apply("pay" | "benefit", 6)

  // The ranges overlap, but no donor lies in both.
  expect Table.new([
    written("age", "10 70 ?"),
    written("young", "1 ? 1").applies_when("age", :range(none, 50)),
    written("adult", "? 1 1").applies_when("age", :range(18, none)),
  ]) fails :cannot_apply("young" | "adult", 2)
}

test "a refusal says why" {
  expect "{TableError.decider_has_labels("pay", "job")}"
    == "pay's skip rule gives a range, but job holds labels"
}
