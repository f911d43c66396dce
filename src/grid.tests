const unit = Spacing.square(1)

test "heights are found by column and row" {
  grid = Grid.from_rows([[1, 2, 3], [4, none, -6]], unit)
  expect grid.columns == 3 and grid.rows == 2
  expect grid.height(Cell { column: 2, row: 0 }) == 3
  expect grid.height(Cell { column: 2, row: 1 }) == -6
  expect grid.height(Cell { column: 1, row: 1 }) is none
}

test "a cell outside the grid has no height" {
  grid = Grid.new(2, [1, 2, 3, 4], unit)
  outside = each(-1, 2, Int.min_value(), Int.max_value())
  expect grid.height(Cell { column: outside, row: 0 }) is none
  expect grid.height(Cell { column: 0, row: outside }) is none
}

test "a grid has to be a rectangle with something in it" {
  expect Grid.from_rows([], unit) fails :empty
  expect Grid.from_rows([[]], unit) fails :empty
  expect Grid.new(each(0, -1), [1], unit) fails :empty
  expect Grid.new(1, [], unit) fails :empty
  expect Grid.new(2, [1, 2, 3], unit) fails :uneven_rows
  expect Grid.from_rows([[1, 2], [3], [4, 5, 6]], unit) fails :uneven_rows
}

test "a grid may be as long and as coarse as the limits" {
  (columns, rows) = each((1_000_000, 1), (1, 1_000_000))
  grid = Grid.new(columns, List.filled(1_000_000, 7), Spacing.square(1_000_000_000))
  expect grid.columns == columns and grid.rows == rows
  expect grid.height(Cell { column: columns - 1, row: rows - 1 }) == 7
}

test "sizes beyond the limits are refused" {
  expect Grid.new(each(1, max_side + 1), List.filled(max_side + 1, none), unit) fails :too_large
}

test "spacings beyond the limits are refused" {
  bad = each(0, -1, max_spacing + 1)
  expect Grid.new(1, [0], Spacing { east_west: bad, north_south: 1 }) fails :spacing_out_of_range
  expect Grid.new(1, [0], Spacing { east_west: 1, north_south: bad }) fails :spacing_out_of_range
}

test "a grid's shape is reported before its spacing" {
  bad = Spacing.square(0)
  expect Grid.from_rows([], bad) fails :empty
  expect Grid.from_rows([[1, 2], [3]], bad) fails :uneven_rows
  expect Grid.new(max_side + 1, List.filled(max_side + 1, none), bad) fails :too_large
  expect Grid.from_rows([[1, 2], [3, 4]], bad) fails :spacing_out_of_range
}

test "one side of a cell may be 1,000 times the other, and no more" {
  for (east_west, north_south) in [(1, 1000), (1000, 1), (1_000_000, 1_000_000_000)] {
    expect Grid.new(1, [0], Spacing { east_west, north_south }) succeeds
  }

  for (east_west, north_south) in [(1, 1001), (1001, 1), (1, 1_000_000_000)] {
    spacing = Spacing { east_west, north_south }
    expect Grid.from_rows([[0, 0, 0], [0, 9, 0]], spacing) fails :spacing_out_of_range
  }
}
