import impute { Estimate, pool }
import random
import sim
import tasks

fn estimates(pairs: [(F64, F64)], degrees_of_freedom: F64 = F64.infinity()) -> List<Estimate> {
  pairs.map(((value, variance)) => Estimate { value, variance, degrees_of_freedom })
}

const example = [(10.0, 1.0), (12.0, 2.0), (14.0, 5.0)]

test "Rubin's rules, worked by hand" {
  pooled = pool(estimates(example))
  expect pooled.value == 12.0 and pooled.between_variance == 4.0
  expect pooled.within_variance.is_near(8.0 / 3.0, 1e-12)
  expect pooled.variance.is_near(8.0, 1e-12)
  expect pooled.standard_error().is_near(2.828427, 1e-6)
  expect pooled.share_from_gaps.is_near(2.0 / 3.0, 1e-12)
  expect pooled.degrees_of_freedom.is_near(4.5, 1e-12)
}

test "any number of estimates is pooled as the textbook says" {
  count = each(2, 3, 20, 21, 1000)
  var rng = random.new(count)
  all = estimates(List.filled_by(count, _ => (rng.normal(), rng.float())))

  m = F64(count)
  value = all.sum(estimate => estimate.value) / m
  within = all.sum(estimate => estimate.variance) / m
  between = all.sum(estimate => (estimate.value - value).powi(2)) / (m - 1.0)
  increase = (1.0 + 1.0 / m) * between / within

  pooled = pool(all)
  expect pooled.value.is_near(value, 1e-12)
  expect pooled.within_variance.is_near(within, 1e-12)
  expect pooled.between_variance.is_near(between, 1e-12)
  expect pooled.variance.is_near(within * (1.0 + increase), 1e-12)
  expect pooled.share_from_gaps.is_near(increase / (1.0 + increase), 1e-12)
  expect pooled.degrees_of_freedom.is_near((m - 1.0) * (1.0 + 1.0 / increase).powi(2), 1e-9)
}

test "a small sample has fewer degrees of freedom, going by its smallest table" {
  var small = estimates(example, 50.0)
  small[1].degrees_of_freedom = 9.0

  // The rows leave 10/12 * 9 * 1/3 = 2.5, and the tables 4.5.
  expect pool(small).degrees_of_freedom.is_near(2.5 * 4.5 / 7.0, 1e-12)
}

test "when the tables agree, the result is the ordinary t interval" {
  pooled = pool(estimates(List.filled(7, (0.1, 4.0)), 10.0))
  expect pooled.value == 0.1 and pooled.variance == 4.0 and pooled.share_from_gaps == 0.0
  (low, high) = pooled.interval()
  expect low.is_near(0.1 - 4.456278, 1e-6) and high.is_near(0.1 + 4.456278, 1e-6)
  expect pooled.interval(0.99).1.is_near(0.1 + 6.338545, 1e-6)
  expect pooled.p_value(high).is_near(0.05, 1e-12)
}

test "rounding doesn't take the variance below the average" {
  (a, b) = (F64(each(1..10)) / 10.0, F64(each(10..20)) / 10.0)
  expect pool(estimates([(1.0, a), (1.0, b), (1.0, 0.3)])).variance >= (a + b + 0.3) / 3.0
}

test "rounding doesn't change a variance that every table agrees on" {
  variance = F64(each(1..10)) / 10.0
  expect pool(estimates(List.filled(20, (1.0, variance)))).variance == variance
}

test "an exact answer stays exact" {
  pooled = pool(estimates([(3.0, 0.0), (3.0, 0.0)]))
  expect pooled.interval() == (3.0, 3.0) and pooled.share_from_gaps == 0.0
  expect pooled.p_value(3.0) == 1.0 and pooled.p_value() == 0.0
}

test "in a census, the gaps cause all of the doubt" {
  pooled = pool(estimates([(3.0, 0.0), (5.0, 0.0)]))
  expect pooled.variance == 3.0
    and pooled.share_from_gaps == 1.0
    and pooled.degrees_of_freedom == 1.0
  expect pooled.interval().1.is_near(4.0 + 12.706205 * 3.0.sqrt(), 1e-5)
}

test "a small sample whose only doubt is from the gaps rules nothing out" {
  pooled = pool(estimates([(3.0, 0.0), (5.0, 0.0)], each(0.5, 10.0)))
  expect pooled.interval() == (-F64.infinity(), F64.infinity()) and pooled.p_value() == 1.0
}

test "the interval and the p-value count the doubt from the gaps" {
  // The variance is 1.5 + 1.5, with 4 degrees of freedom, for which the tables give t = 2.776445.
  pooled = pool(estimates([(1.0, 1.5), (1.0 + 2.0.sqrt(), 1.5)]))
  margin = 2.776445 * 3.0.sqrt()
  (low, high) = pooled.interval()
  expect low.is_near(pooled.value - margin, 1e-6) and high.is_near(pooled.value + margin, 1e-6)
  expect pooled.p_value(each(low, high)).is_near(0.05, 1e-12)
}

test "what can't be pooled is refused" {
  expect pool(estimates(example[..each(0, 1)])) fails :too_few_estimates
  expect pool(estimates(example, each(0.0, F64.nan()))) fails :invalid_estimate(0)
  expect pool(estimates([(1e200, 1.0), (-1e200, 1.0)])) fails :variance_not_finite
  expect pool(estimates([(1.0, 1e308), (1.0, 1.5e308)])) fails :variance_not_finite

  bad = each((F64.nan(), 1.0), (1.0, -1.0), (1.0, F64.infinity()), (1.0, F64.nan()))
  expect pool(estimates([(1.0, 1.0), bad])) fails :invalid_estimate(1)
}

test "a level that's not between 0 and 1 panics" {
  sim.allow_panics(1)
  pooled = pool(estimates(example))
  level = each(0.0, 1.0, 95.0, F64.nan())
  expect tasks.isolated(() => pooled.interval(level)) fails tasks.StopReport { .. }
}

test "a hypothesis that's not finite panics" {
  sim.allow_panics(1)
  pooled = pool(estimates(example))
  expected = each(F64.infinity(), F64.nan())
  expect tasks.isolated(() => pooled.p_value(expected)) fails tasks.StopReport { .. }
}

test "disagreement only widens an interval" (
  first: (i16, u8),
  second: (i16, u8),
  rest: List<(i16, u8)>,
  rows: u8,
) {
  pairs = ([first, second].list() + rest).map(((value, variance)) => (F64(value), F64(variance)))
  degrees = F64(rows) + 1.0
  pooled = pool(estimates(pairs, degrees))
  agreeing = pool(estimates(pairs.map(pair => (pooled.value, pair.1)), degrees))
  expect pooled.interval().0 <= agreeing.interval().0
    and pooled.interval().1 >= agreeing.interval().1
  expect 0.0 <= pooled.degrees_of_freedom <= degrees
  expect (pooled.share_from_gaps > 0.0) == pairs.any(pair => pair.0 != pairs[0].0)
}
