// Answers come out right when two columns are seldom observed together, in two fixed designs.
// Those that are drawn at random are in small_overlaps_drawn.stet, so that each script is quick.

import impute { Pooled }
import random { Rng }
import ./support/analyses { slope }
import ./support/samples { fill_study, hiding, noisy, normals }
import ./support/studies { Report }

// Returns the slope of y on x. After the overlap, odd rows have only x, and even rows only y.
fn two_instruments(size: Size, overlap: Int, edit rng: Rng) -> List<Pooled> {
  x = normals(size, edit rng)
  columns = [
    hiding("x", x, row => row >= overlap and row % 2 == 0),
    hiding("y", noisy(x, 1.0, edit rng), row => row >= overlap and row % 2 == 1),
  ]

  [fill_study(columns, edit rng).pool(completed => slope(completed, "y", "x", _ => true))]
}

fn main() -> u8 {
  var report = Report.new()
  report.check_case("200 of 4,000", 1.0, 0.04, (edit rng) => two_instruments(4000, 200, edit rng))
  report.check_case("100 of 2,000", 1.0, 0.04, (edit rng) => two_instruments(2000, 100, edit rng))
  report.exit_code()
}
