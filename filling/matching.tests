fn picks(donors: [F64], gap: F64, count: Size, neighbors: Int, seed: Int = 1) -> List<Int> {
  var rng = random.new(seed)
  predictions = Predictions {
    donors,
    gaps: List.filled(count, gap),
    shifts: List.filled(count, 0.0),
  }

  pick_donors(predictions, neighbors, edit rng)
}

test "the nearest donors are equally likely, in the middle and past either end" {
  (gap, nearest) = each((4.0, [0, 3, 4]), (-9.0, [1, 3, 4]), (99.0, [0, 2, 5]))
  picked = List.filled_by(3000, seed => picks([5.0, 0.0, 9.0, 3.0, 2.0, 8.0], gap, 1, 3, seed)[0])
  expect picked.all(donor => nearest.has(donor))
  for donor in nearest { expect 900 < picked.count(pick => pick == donor) < 1100 }
}

test "the nearest donors are weighted afresh for each call" {
  shares = List.filled_by(2000, seed => {
    F64(picks([0.0, 1.0, 2.0, 3.0, 4.0], 2.0, 500, 5, seed).count(pick => pick == 0)) / 500.0
  })

  // In the Bayesian bootstrap, one donor in five has a share whose variance is 0.16 / 6. With even
  // weights, this would be 0.16 / 500.
  expect (shares.sum(share => (share - 0.2).powi(2)) / 2000.0).is_near(0.027, 0.003)
}

test "running weights are those that one draw at a time would give" (count: u8, seed: u8) {
  var rng = random.new(seed), plain_rng = random.new(seed)
  var totals: List<F64> = [0.0]
  for at in 0..count { totals.push(totals[at] - (1.0 - plain_rng.float()).ln()) }
  expect draw_running_weights(count, edit rng) == totals
  expect rng.next() == plain_rng.next()
}

type Neighbors = Int where 1 <= it <= 8

test "a pick is as near as sorting every distance says" (
  donors: List<i8>,
  gap: i8,
  neighbors: Neighbors,
) {
  if donors.is_empty() { return }
  distances = donors.map(donor => (Int(donor) - Int(gap)).abs())
  limit = distances.sorted()[min(neighbors, donors.size) - 1]
  for pick in picks(donors.map(donor => F64(donor)), F64(gap), 20, neighbors) {
    expect distances[pick] <= limit
  }
}

test "tied donors have the same chance, even when there are more of them than neighbors" {
  picked = List.filled_by(4000, seed => picks(List.filled(10, 1.0), 1.0, 1, 2, seed)[0])
  for donor in 0..10 { expect 330 < picked.count(pick => pick == donor) < 470 }
}

test "tied donors are resampled for each call" {
  shares = List.filled_by(400, seed => {
    F64(picks(List.filled(10, 1.0), 1.0, 500, 5, seed).count(pick => pick < 5)) / 500.0
  })

  // A share of 10 donors has a variance of 0.25 / 10. Without resampling, this would be 0.25 / 500.
  expect (shares.sum(share => (share - 0.5).powi(2)) / 400.0).is_near(0.025, 0.005)
}

test "a gap also chooses among the donors that are within its shift" {
  var rng = random.new(1)
  predictions = Predictions {
    donors: List.filled_by(20, at => F64(at)),
    gaps: [10.0],
    shifts: [each(2.5, -2.5)],
  }

  picked = List.filled_by(200, _ => pick_donors(predictions, 1, edit rng)[0])
  expect Set.of(picked) == Set.of([8, 9, 10, 11, 12])
}

test "a gap is at an edge if too few donors are at or beyond its best prediction" {
  shift = each(0.0, 0.7, -0.1)
  predictions = Predictions {
    donors: [0.3, 0.3, 0.3, 4.0, 2.0, 5.0, 1.0],
    gaps: [0.2, 0.3, 2.0, 2.5, 9.0].map(best => best + shift),
    shifts: List.filled(5, shift),
  }

  expect are_at_edge(predictions, 3) == [true, false, false, true, true]
}
