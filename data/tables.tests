test "a blank is missing until it's marked inapplicable" {
  pay = Column.numbers("pay", [1.5, none, none])
  expect pay.cells == [:number(1.5), :missing, :missing]
  expect pay.inapplicable_where(row => row == 2).cells == [:number(1.5), :missing, :inapplicable]
  expect Column.labels("town", [none, "Ely"]).cells == [:missing, :label("Ely")]
}

test "a value can't be marked inapplicable" {
  expect Column.numbers("pay", [none, 1.5]).inapplicable_where(_ => true) fails :not_blank("pay", 1)
}

test "keeping back passes over blank cells, and choices add up" {
  pay = Column { name: "pay", cells: [:number(1.0), :missing, :number(2.0), :inapplicable] }
  expect pay.kept_back_where(row => row % 2 == 1) == pay
  expect pay.kept_back_where(row => row == 2).kept_back_where(row => row < 2)
    == Column { ..pay, kept_back: Set.of([0, 2]) }
}

test "a table may have no columns, no rows or no values" {
  expect Table.new([]).row_count == 0
  expect Table.new([Column.numbers("a", [])]).row_count == 0
  expect Table.new([Column.numbers("a", [none, none])]).row_count == 2
}

test "columns need different names and the same size" {
  a = Column.numbers("a", [1.0, 2.0])
  expect Table.new([a, a]) fails :duplicate_name("a")
  expect Table.new([a, Column.numbers("b", [1.0])]) fails :wrong_size("b", 1, 2)
}

test "numbers have to be finite" {
  bad = each(F64.nan(), F64.infinity(), -F64.infinity())
  expect Table.new([Column.numbers("a", [1.0, bad])]) fails :not_finite("a", 1)
}

test "a column can't mix numbers and labels" {
  cells: List<Cell> = [:missing, :number(1.0), :label("n/a")]
  expect Table.new([Column { name: "a", cells }]) fails :not_a_number("a", 2)
  expect Table.new([Column { name: "a", cells: cells.reversed() }]) fails :not_a_label("a", 1)
}
