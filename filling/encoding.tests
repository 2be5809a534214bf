test "an inapplicable cell gets the mean, and an indicator" {
  cells: List<Cell> = [:number(1.0), :inapplicable, :number(3.0)]
  expect inputs(cells, 50) == [[0.25, 0.5, 0.75]]
  expect marks(cells) == some([false, true, false])
}

test "only the commonest of the repeated labels get indicators" {
  cells = ["once", "b", "b", "a", "a", "a"].map(label => Cell.label(label))
  expect inputs(cells, 1) == [[0.0, 0.0, 0.0, 1.0, 1.0, 1.0]]
  expect inputs(cells, 50).size == 2
}

test "an empty label gets an indicator too" {
  expect inputs([:label(""), :label("once"), :label("")], 50) == [[1.0, 0.0, 1.0]]
}
