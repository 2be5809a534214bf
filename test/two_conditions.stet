// Answers come out right when a skip rule has more than one condition.

import impute { Column, Pooled }
import random { Rng }
import ./support/analyses { Finding, findings, mean }
import ./support/samples {
  chances, fill_study, hiding, hiding_answers, noisy, normals, shuffled, uniform, whole,
}
import ./support/studies { Report, few_tables }

// Returns the share of women among those of childbearing age, the older and the younger.
fn pregnancies(edit rng: Rng) -> List<Pooled> {
  ages = List.filled_by(2000, _ => F64(rng.between(0, 79)))
  is_female = chances(2000, 0.5, edit rng)
  is_asked = List.filled_by(2000, row => is_female[row] and 15.0 <= ages[row] <= 49.0)
  columns = [
    whole("age", ages),
    hiding_answers("female", is_female, _ => rng.chance(0.3)),
    whole("weight", noisy(is_female.map(is_so => if is_so { 70.0 } else { 76.0 }), 12.0, edit rng)),
    hiding_answers("pregnant", chances(2000, 0.1, edit rng), row => not is_asked[row])
      .inapplicable_where(row => not is_asked[row])
      .applies_when("female", :labels(["yes"]))
      .applies_when("age", :range(15, 49)),
  ]

  fill_study(columns, edit rng).pool_each(completed => [
    mean(completed, "female", row => 15.0 <= ages[row] <= 49.0),
    mean(completed, "female", row => ages[row] > 49.0),
    mean(completed, "female", row => ages[row] < 15.0),
  ])
}

// A question is for members within some ages, who may also have to be local. Those conditions are
// in one rule, or down a chain. Ages may be lost too, and needn't be a predictor. Returns the share
// of members where the other conditions hold, and where they don't.
fn any_rule(edit rng: Rng) -> List<Finding> {
  size = rng.between(500, 2500)
  ages = List.filled_by(size, _ => F64(rng.between(0, 79)))
  low = F64(rng.between(5, 35))
  high = low + F64(rng.between(10, 40))
  share = uniform(0.3, 0.7, edit rng)
  is_member = chances(size, share, edit rng)
  is_local = chances(size, if rng.chance(0.5) { 1.0 } else { 0.7 }, edit rng)
  is_eligible = List.filled_by(size, row => is_local[row] and low <= ages[row] <= high)

  (loss, age_loss) = (uniform(0.2, 0.5, edit rng), if rng.chance(0.5) { 0.0 } else { 0.2 })
  hint = noisy(
    is_member.map(is_so => if is_so { 1.0 } else { 0.0 }),
    uniform(0.5, 3.0, edit rng),
    edit rng,
  )
  var columns: List<Column> = [
    Column { ..hiding("age", ages, _ => rng.chance(age_loss)), is_predictor: rng.chance(0.8) },
    hiding_answers("member", is_member, _ => rng.chance(loss)),
    hiding_answers("local", is_local, _ => false),
    whole("hint", hint),
  ]

  question = asked(
    "question",
    List.filled_by(size, row => is_member[row] and is_eligible[row]),
    edit rng,
  ).applies_when("local", :labels(["yes"]))

  if rng.chance(0.5) {
    columns.push(
      question.applies_when("member", :labels(["yes"])).applies_when("age", :range(low, high))
    )
  } else {
    columns.push(
      question.applies_when("screen", :range(none, none)).applies_when("member", :labels(["yes"]))
    )
    columns.push(
      asked("screen", ages.map(age => low <= age <= high), edit rng)
        .applies_when("age", :range(low, high))
    )
  }

  answers = fill_study(shuffled(columns, edit rng), edit rng, few_tables).pool_each(completed => {
    filled = completed.column("age").numbers()
    fits =
      List.filled_by(size, row => is_local[row] and filled[row] is some(age) and low <= age <= high)
    [mean(completed, "member", row => fits[row]), mean(completed, "member", row => not fits[row])]
  })

  findings(answers, [share, share])
}

// Makes a column that's observed in these rows, and marked inapplicable in the others.
fn asked(name: Str, is_asked: [Bool], edit rng: Rng) -> Column {
  hiding(name, normals(is_asked.size, edit rng), row => not is_asked[row])
    .inapplicable_where(row => not is_asked[row])
}

fn main() -> u8 {
  var report = Report.new()
  report.check_case("pregnancies", 0.5, 0.015, (edit rng) => pregnancies(edit rng))
  report.check_kind("any rule", (edit rng) => any_rule(edit rng))
  report.exit_code()
}
