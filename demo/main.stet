// A made-up survey of pay. Older people earn more and are less willing to say so, and people with
// no job have no pay to report.

import impute { Column, Pooled, Table }
import random { Rng }

data Person { age: F64, job: Text, pay: F64?, tells_age: Bool, tells_pay: Bool }

fn invent_person(edit rng: Rng) -> Person {
  age = F64(rng.between(20, 64))
  job = ["office", "shop", "none"][rng.below(3)]
  pay = (if job == "office" { 25.0 } else { 12.0 }) + 0.6 * age + 5.0 * rng.normal()
  Person {
    age,
    job,
    pay: if job == "none" { none } else { pay.round() },
    tells_age: rng.chance(0.95),
    tells_pay: rng.chance(if age < 42.0 { 0.95 } else { 0.4 }),
  }
}

fn survey(people: [Person]) -> Table {
  Table.new([
    Column.numbers("age", people.map(person => if person.tells_age {
      some(person.age)
    } else {
      none
    })),
    Column.labels("job", people.map(person => some(person.job))),
    Column.numbers("pay", people.map(person => if person.tells_pay { person.pay } else { none }))
      .inapplicable_where(row => people[row].job == "none"),
    // This question was dropped after three interviews.
    Column.numbers("commute", List.filled_by(people.size, row => [25.0, 40.0, 10.0].get(row))),
  ])
}

fn mean_pay(people: [Person]) -> Text {
  impute.mean(people.map(person => person.pay)).value.to_fixed(1)
}

fn print_pooled(pooled: Pooled) {
  (low, high) = pooled.interval()
  Console.print(
    "Filling them: {pooled.value.to_fixed(1)} (95% interval {low.to_fixed(1)} to {high.to_fixed(1)})"
  )
  Console.print("The gaps caused {(100.0 * pooled.share_from_gaps).round()}% of the variance.")
}

fn main() {
  var rng = random.new(2027)
  people = List.filled_by(600, _ => invent_person(edit rng))
  Console.print("Mean pay if everyone had answered: {mean_pay(people)}")
  Console.print("Dropping the gaps: {mean_pay(people.filter(person => person.tells_pay))}")

  imputation = impute.fill(survey(people), edit rng)
  print_pooled(imputation.pool(completed => impute.mean(completed.column("pay").numbers())))
  for shortage in imputation.unfilled { Console.print("{shortage}.") }

  gap = people.find_where(person => person.job != "none" and not person.tells_pay) else return
  for at, completed in imputation.tables.first_items(3) {
    pay = completed.column("pay")
    if pay.donors[gap] is some(donor) and pay.cell(gap) is :number(value) {
      Console.print("In table {at}, row {gap} borrowed a pay of {value} from row {donor}.")
    }
  }
}
