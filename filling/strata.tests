import random { Rng }

const size = 2000

// A hundred gaps are on the same sides as the first hundred donors.
fn strata_for(sides: [List<Bool>], x: [F64], y: [F64]) -> List<Stratum> {
  divides = usable(sides.map(donors => Divide { donors, gaps: donors[..100] }))
  term = standardize(x) else panic("x varies")
  find(divides, [term], y, 100)
}

fn random_sides(count: Size, edit rng: Rng) -> List<List<Bool>> {
  List.filled_by(count, _ => List.filled_by(size, _ => rng.chance(0.5)))
}

type Difference = level | slope | spread

test "rows are divided where one regression doesn't suit them, and seldom elsewhere" {
  difference = each(Difference.all)
  var rng = random.new(1), total = 0
  for _ in 0..20 {
    sides = random_sides(12, edit rng)
    x = List.filled_by(size, _ => rng.normal())
    y = List.filled_by(
      size,
      row => x[row] + rng.normal() + match difference {
        _ if sides[7][row] => 0.0
        :level => 0.5
        :slope => 0.5 * x[row]
        :spread => rng.normal()
      },
    )

    found = strata_for(sides, x, y)
    expect found.flat_map(stratum => copy stratum.gaps).sorted() == indexes(100)
    for stratum in found {
      expect Set.of((stratum.donors + stratum.gaps).map(row => sides[7][row])).size == 1
    }

    total += found.size
  }

  // One needless divide in every table would make four strata.
  expect total < 4 * 20
}

test "a stratum needs ten donors" {
  count = each(9, 10)
  x = List.filled_by(size, row => F64(row % 7))
  y = List.filled_by(size, row => if row < count { 100.0 } else { x[row] })
  found = strata_for([List.filled_by(size, row => row < count)], x, y)
  expect found.size == (if count == 10 { 2 } else { 1 })
}
