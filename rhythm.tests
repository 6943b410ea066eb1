test "a rhythm keeps the weights that it's given" {
  rows: List<List<Int>> = each([[1]], [[0, 10_000, 0]], [[2, 4], [6, 8]])
  expect Rhythm.new(Grid.new(rows)).weights.rows == rows
}

test "a rhythm needs a weight above 0" {
  rows: List<List<Int>> = each([], [[]], [[0, 0]], [[0], [0]])
  expect Rhythm.new(Grid.new(rows)) fails :no_weight
}

test "a weight outside the range is refused by its position" {
  at = Position { row: 0, column: 1 }
  expect Rhythm.new(Grid.series([1, 10_001])) fails :weight_too_large(at)
  expect Grid.series([1, -1]) fails :negative_value(at)
}
