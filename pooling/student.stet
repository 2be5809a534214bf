// Student's t distribution, for any degrees of freedom from 0 to infinity.

// From here on, the normal distribution is about as accurate as the exact formula's rounding.
const nearly_normal = 1e7

// With fewer degrees of freedom than this, every finite number's tail rounds to 1.
const nearly_flat = 1e-20

// Returns the chance of a value that's at least as far from 0 as `t`, on either side.
pub fn two_sided_tail(t: F64, degrees_of_freedom: F64) -> F64 {
  if t == 0.0 or degrees_of_freedom < nearly_flat { return 1.0 }
  if degrees_of_freedom >= nearly_normal { return (t.abs() / 2.0.sqrt()).erfc() }

  // This is the incomplete beta function at x = df / (df + t^2). It's worked out from the
  // logarithms of x and 1 - x, since t^2 may overflow.
  ln_odds = 2.0 * t.abs().ln() - degrees_of_freedom.ln()
  ln_x = -softplus(ln_odds)
  ln_rest = -softplus(-ln_odds)
  a = degrees_of_freedom / 2.0
  b = 0.5
  front = ((a + b).ln_gamma() - a.ln_gamma() - b.ln_gamma() + a * ln_x + b * ln_rest).exp()
  if ln_x.exp() < (a + 1.0) / (a + b + 2.0) {
    min(front * beta_fraction(a, b, ln_x.exp()) / a, 1.0)  // Rounding can take it just past 1.
  } else {
    1.0 - front * beta_fraction(b, a, ln_rest.exp()) / b
  }
}

// Returns the smallest t whose two-sided tail is at most `tail`, which may be infinity.
pub fn critical_value(tail: F64, degrees_of_freedom: F64) -> F64 {
  // Positive floats are in the same order as their bits, so 63 halvings search them all.
  var low: u64 = 0, high = F64.infinity().bits()
  while low < high {
    middle = low + (high - low) / 2
    if two_sided_tail(F64.from_bits(middle), degrees_of_freedom) <= tail {
      high = middle
    } else {
      low = middle + 1
    }
  }

  F64.from_bits(high)
}

// Returns ln(1 + e^x), without overflow.
fn softplus(x: F64) -> F64 { max(x, 0.0) + (-x.abs()).exp().log1p() }

// The incomplete beta function's continued fraction (DLMF 8.17.22), summed from its far end. One of
// a and b is always 0.5 here, and for those, later terms are lost in the rounding.
fn beta_fraction(a: F64, b: F64, x: F64) -> F64 {
  var rest = 1.0
  for step in reverse 0..200 {
    m = F64(step)
    even = (m + 1.0) * (b - m - 1.0) * x / ((a + 2.0 * m + 1.0) * (a + 2.0 * m + 2.0))
    odd = -(a + m) / (a + 2.0 * m) * (a + b + m) * x / (a + 2.0 * m + 1.0)
    rest = 1.0 + odd / (1.0 + even / rest)
  }

  1.0 / rest
}
