import ./terms { standardize }

// The first rows are the donors, and the last one is a gap.
fn predict_last(inputs: [List<F64>], target: [F64], edit rng: Rng) -> Predictions {
  terms = inputs.filter_map(values => standardize(values[..target.size], [values[target.size]]))
  predict(terms, target, 1, edit rng)
}

fn mean_and_variance(xs: [F64]) -> (F64, F64) {
  mean = xs.sum() / F64(xs.size)
  (mean, xs.sum(x => (x - mean).powi(2)) / F64(xs.size - 1))
}

test "an exact relation is found, despite repeated, constant and dependent terms" {
  var rng = random.new(each(0..20))
  a = List.filled_by(21, _ => rng.float())
  b = List.filled_by(21, row => 0.9 * a[row] + 0.1 * rng.float())
  target = List.filled_by(21, row => 3.0 * a[row] - 5.0 * b[row] + 7.0)
  inputs = [a, a, List.filled(21, 0.1), b, List.filled_by(21, row => (a[row] + b[row]) / 2.0)]

  predictions = predict_last(inputs, target[..20], edit rng)
  mean = target[..20].sum() / 20.0
  for row, guess in predictions.donors + predictions.gaps {
    expect guess.is_near(target[row] - mean, 1e-9)
  }
}

test "with more terms than donors, the useful one is kept and the fit isn't perfect" {
  var rng = random.new(1)
  inputs = List.filled_by(40, _ => List.filled_by(13, _ => rng.float()))
  target = inputs[39][..12].map(x => x + 0.01 * rng.normal())
  (mean, _) = mean_and_variance(target)
  guesses = predict_last(inputs, target, edit rng).donors
  expect 1e-5 < math.sum_of_pairs(target, guesses, (y, guess) => (y - mean - guess).powi(2)) < 1e-2
}

fn terms_of(inputs: [List<F64>]) -> List<Term> { inputs.filter_map(values => standardize(values)) }

test "there's a coefficient for every two donors, and the strongest term goes first" {
  (size, sign) = (each(4, 5, 12, 60), each(1.0, -1.0))
  var rng = random.new(1)
  terms = terms_of(List.filled_by(40, _ => List.filled_by(size, _ => rng.float())))
  fit = least_squares(terms, terms[39].donors.map(x => sign * x))
  expect fit.chosen[0] == 39
  expect fit.chosen.size + 1 == size / 2  // The intercept counts too.
}

test "terms that are close, but not the same, are both kept" {
  var rng = random.new(1)
  a = List.filled_by(20, _ => rng.float())
  terms = terms_of([a, a.map(x => x + 1e-4 * rng.float())])
  expect least_squares(terms, terms[0].donors).chosen.size == 2
}

test "three donors are too few to fit a line" {
  var rng = random.new(1)
  predictions = predict_last([[0.1, 0.2, 0.3, 0.4]], [1.0, 2.0, 3.0], edit rng)
  expect predictions == Predictions { donors: [0.0, 0.0, 0.0], gaps: [0.0], shifts: [0.0] }
}

test "a gap's predictions have the textbook posterior" {
  // The slope is 2, the squared error is 8 with 8 degrees of freedom, and Sxx is 0.2.
  xs: List<F64> = [-0.2, -0.2, -0.1, -0.1, 0.0, 0.0, 0.1, 0.1, 0.2, 0.2, 0.2]
  ys = [-1.4, 0.6, -1.2, 0.8, 0.0, 0.0, -0.8, 1.2, -0.6, 1.4]
  var rng = random.new(1)
  (mean, variance) =
    mean_and_variance(List.filled_by(20_000, _ => predict_last([xs], ys, edit rng).gaps[0]))
  expect mean.is_near(0.4, 0.015)
  expect variance.is_near(8.0 / (8.0 - 2.0) * (1.0 / 10.0 + 0.2 * 0.2 / 0.2), 0.015)
}

test "chi-squared draws have the right mean and variance" {
  degrees = each(2, 7, 5000)
  var rng = random.new(1)
  (mean, variance) = mean_and_variance(List.filled_by(50_000, _ => chi_squared(degrees, edit rng)))
  expect (mean / F64(degrees)).is_near(1.0, 0.015)
  expect (variance / F64(degrees)).is_near(2.0, 0.08)
}
