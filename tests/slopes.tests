// A pooled slope is as uncertain as it says. In every study, y = x + noise, so the true slope is 1.

import impute { Column, Options, Pooled }
import math
import random { Rng }
import ../test/support/analyses { centered, coverage_of, slope }
import ../test/support/samples { fill, hiding, whole }

type Study = y_lost_when_x_is_high | x_lost_when_y_is_high | both_lost_at_random

fn sample(study: Study, edit rng: Rng) -> List<Column> {
  x = List.filled_by(300, _ => rng.normal())
  y = x.map(value => value + rng.normal())
  match study {
    :y_lost_when_x_is_high => [whole("x", x), hiding("y", y, row => is_lost(x[row], edit rng))]
    :x_lost_when_y_is_high => [hiding("x", x, row => is_lost(y[row], edit rng)), whole("y", y)]
    :both_lost_at_random => [
      hiding("x", x, _ => rng.chance(0.3)),
      hiding("y", y, _ => rng.chance(0.3)),
    ]
  }
}

fn is_lost(other: F64, edit rng: Rng) -> Bool {
  rng.chance(if other > 0.0 { 0.6 } else { 0.1 })
}

const trials = 2000

fn pooled_slopes(study: Study) -> List<Pooled> {
  // With one incomplete column, each round starts afresh, so one is as good as the default ten.
  options = if study is :both_lost_at_random {
    Options { tables: 5, rounds: 4 }
  } else {
    Options { rounds: 1 }
  }

  var rng = random.new(7)
  List.filled_by(trials, trial => fill(sample(study, edit rng), options, trial).pool(completed => {
    estimate = slope(completed, "y", "x", _ => true)
    expect estimate.degrees_of_freedom == 298.0  // No row was left out.
    estimate
  }))
}

test "a slope's 95% intervals hold the truth about 95% of the time" {
  set_time_limit(120s)
  slopes = pooled_slopes(each(Study.all))
  expect 0.93 <= coverage_of(slopes, 1.0) <= 0.97

  // The variance that a study reports is about how much the slopes really vary between studies.
  errors = centered(slopes.map(pooled => pooled.value))
  expect 0.92 <= slopes.sum(pooled => pooled.variance) / math.dot(errors, errors) <= 1.2
}
