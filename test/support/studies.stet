// Simulates many studies, and judges their pooled answers. Tests aren't optimized, and would take
// too long over these, so they're scripts.

import impute { Options, Pooled }
import random { Rng }
import ./analyses { Finding, coverage, coverage_of }

// Prints each verdict, and remembers whether any was bad.
pub type Report { has_failed: Bool }

pub fn Report.new() -> Report { Report { has_failed: false } }

pub fn Report.exit_code(self) -> u8 {
  if @has_failed { 1 } else { 0 }
}

fn Report.add(edit self, is_right: Bool, finding: Str) {
  Console.print("{if is_right { "right" } else { "WRONG" }}: {finding}")
  if not is_right { @has_failed = true }
}

// Each study makes some estimates of one truth. For each of those, the average has to be near the
// truth, and at least 90% of the 95% intervals have to hold it.
pub fn Report.check_case<E>(
  edit self,
  name: Str,
  truth: F64,
  tolerance: F64,
  study: fn(edit Rng) -> List<Pooled> fails E,
) fails E {
  var rng = random.new(1)
  studies = List.filled_by(200, _ => study(edit rng))
  for at in 0..studies[0].size {
    average = studies.sum(pooled => pooled[at].value) / F64(studies.size)
    share = coverage_of(studies.map(pooled => pooled[at]), truth)
    @add(
      average.is_near(truth, tolerance) and share >= 0.9,
      "{name}, estimate {at}, averages {average.to_fixed(3)}, and {share} of its intervals hold {truth}",
    )
  }
}

// Intervals allow for there being few tables, and this leaves time for more studies.
pub const few_tables = Options { tables: 8 }

// Each study draws a design of its own. For each of their findings, about 95% of the intervals have
// to hold the truth, and the average error has to be a small part of a standard error.
pub fn Report.check_kind<E>(edit self, name: Str, study: fn(edit Rng) -> List<Finding> fails E)
    fails E {
  var rng = random.new(1)
  studies = List.filled_by(600, _ => study(edit rng))
  for at in 0..studies[0].size {
    found = studies.map(all => all[at])
    bias = found.sum(one => (one.pooled.value - one.truth) / one.pooled.standard_error())
      / F64(found.size)
    share = coverage(found)
    @add(
      bias.abs() <= 0.3 and 0.92 <= share <= 0.98,
      "{name}, estimate {at}, is {bias.to_fixed(2)} standard errors off, and {share.to_fixed(3)} of its intervals hold",
    )
  }
}
