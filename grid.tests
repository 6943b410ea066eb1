test "a series is a grid with one row" {
  grid = Grid.series([3, 0, 5])
  expect grid.rows == [[3, 0, 5]] and grid.height() == 1 and grid.width == 3
}

test "a grid may be empty" {
  expect Grid.new([]).width == 0
  expect Grid.series([]).width == 0
}

expect Grid.new([[1, 2], [3]]) fails :ragged_row(1)
expect Grid.new([[1, 2], [-3, 4]]) fails :negative_value(Position { row: 1, column: 0 })
