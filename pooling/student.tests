test "tails agree with mpmath at 50 digits" {
  (t, degrees, expected) = each(
    (1e200, 0.01, 0.0097052657151174),
    (3.0, 0.3, 0.50133768968762),
    (0.5, 2.5, 0.65769791986971),
    (2.0, 7.0, 0.085619328562976),
    (40.0, 12.0, 3.851229580772e-14),
    (1e-06, 30.0, 0.99999920873563),
    (1.7, 1000.0, 0.08944188695924),
    (1.75, 1000.0, 0.080425009359458),
    (1.74, 100000.0, 0.081862094342768),
    (9.0, 100000.0, 2.2954090050232e-19),
  )

  expect (two_sided_tail(t, degrees) / expected).is_near(1.0, 1e-9)
  expect two_sided_tail(-t, degrees) == two_sided_tail(t, degrees)
}

test "critical values agree with the printed tables" {
  (tail, degrees, expected) = each(
    (0.05, 1.0, 12.706205),
    (0.05, 10.0, 2.228139),
    (0.01, 4.0, 4.604095),
    (0.05, 9_999_999.0, 1.959964),
    (0.05, F64.infinity(), 1.959964),
  )

  expect critical_value(tail, degrees).is_near(expected, 1e-6)
}

test "there's no jump where the normal distribution takes over" {
  t = F64(each(0..100)) / 20.0
  expect two_sided_tail(t, nearly_normal - 1.0).is_near(two_sided_tail(t, nearly_normal), 1e-7)
}

test "with no degrees of freedom, nothing is ruled out" {
  expect critical_value(0.05, each(0.0, 1e-300)) == F64.infinity()
  expect two_sided_tail(1.0, each(5e-324, 2.776568124042612e-105)) == 1.0
}

type Number = F64 where not it.is_nan()

test "a tail is a probability" (t: Number, degrees: Number) {
  expect 0.0 <= two_sided_tail(t, degrees.abs()) <= 1.0
}
