import random
import ./tests/helpers/calls { Tenths }

test "a rhythm keeps the weights that it's given" {
  rows: List<List<Int>> = each([[1]], [[0, 10_000, 0]], [[2, 4], [6, 8]])
  expect Rhythm.new(Grid.new(rows)).weights.rows == rows
}

test "a rhythm needs a weight above 0" {
  rows: List<List<Int>> = each([], [[]], [[0, 0]], [[0], [0]])
  expect Rhythm.new(Grid.new(rows)) fails :no_weight
}

test "a weight outside the range is refused by its position" {
  at = Position { row: 0, column: 1 }
  expect Rhythm.new(Grid.series([1, 10_001])) fails :weight_too_large(at)
  expect Grid.series([1, -1]) fails :negative_value(at)
}

fn learned(
  sample: List<Int>,
  columns: Int,
  start: Int = 0,
  limits: Limits = :unlimited,
) -> List<Int> {
  Rhythm.learn(Grid.series(sample), 1, columns, start, limits).weights.rows[0]
}

const seven_cells: List<Int> = [1, 2, 8, 3, 6, 8, 2]

test "each place gets the mean of the cells that fall on it, counting from the start" {
  expect learned(seven_cells, 3) == [2500, 5000, 10_000]
  expect learned(seven_cells, 3, start: 1) == [10_000, 2500, 5000]
}

test "a rhythm's rows repeat down a map, even if the last repeat is cut short" {
  expect Rhythm.learn(Grid.new([[1, 2], [3, 4], [3, 6]]), 2, 2).weights.rows
    == [[5000, 10_000], [7500, 10_000]]
}

test "a start has to be one of the columns" {
  start = each(-1, 3, Int.max_value())
  expect learned(seven_cells, 3, start) fails :no_such_start(start)
}

test "a rhythm can't be empty, or larger than its sample" {
  (rows, columns) = each((1, 8), (2, 3), (0, 3), (1, 0), (-1, -1))
  expect Rhythm.learn(Grid.series(seven_cells), rows, columns) fails :wrong_rhythm_size(1, 7)
}

test "closed cells are left out, and a place that has no others gets the mean of the means" {
  limits: Limits = :per_cell(Grid.series([1, 0, 1, 1, 1, 0, 0, 1]))
  expect learned([0, 99, 30, 90, 0, 99, 99, 90], 4, 0, limits) == [0, 4444, 3333, 10_000]
}

test "a mean above 0 gets at least 1" {
  expect learned([1, 1_000_000], 2) == [1, 10_000]
  expect learned([1, Int.max_value(), 0, Int.max_value()], 2) == [1, 10_000]
}

test "a weight that's halfway is rounded up, even if the means are thirds" {
  expect learned([1, 32], 2) == [313, 10_000]
  expect learned([1, 53, 1, 53, 1, 54], 2) == [188, 10_000]
}

test "the open cells have to hold something" {
  limits: Limits = each(:each(0), :per_cell(Grid.series([1, 0])))
  expect learned([0, 5], 2, 0, limits) fails :empty_sample
  expect learned([0, 0], 2) fails :empty_sample
}

test "limits that make no sense are refused in learning a rhythm too" {
  expect learned([1, 2], 2, 0, :each(-1)) fails :negative_limit
  expect learned([1, 2], 2, 0, :per_cell(Grid.series([1]))) fails :wrong_limits_size(1, 2)
}

type Length = Int where 1 <= it <= 4

// No place has more than 16 cells, and each count up to that divides this.
const parts_of_one = 720_720

test "learning a rhythm agrees with a plain version in whole numbers" (
  rows: Length,
  columns: Length,
  closed: Tenths,
  most: u16,
  seed: Int,
) {
  var rng = random.new(seed)
  (height, width) = (rng.between(rows, 4 * rows), rng.between(columns, 4 * columns))
  start = rng.below(columns)
  sample =
    List.filled_by(height, _ => List.filled_by(width, _ => rng.below(3) * rng.between(0, most)))
  limits = sample.map(row => row.map(_ => if rng.below(12) < closed { 0 } else { 1 }))

  var means = Map<(Int, Int), Int>()
  for row in 0..rows {
    for column in 0..columns {
      var open = List<Int>()
      for r in row..height by rows {
        for c in (column - start).floor_mod(columns)..width by columns {
          if limits[r][c] > 0 { open.push(sample[r][c]) }
        }
      }

      if not open.is_empty() { means[(row, column)] = open.sum() * parts_of_one / open.size }
    }
  }

  largest = means.values().max() else 0
  rhythm = Rhythm.learn(
    Grid.new(sample),
    rows,
    columns,
    start,
    :per_cell(Grid.new(limits)),
  ) catch e {
    expect e == :empty_sample and largest == 0
    return
  }

  expect rhythm.weights.height() == rows and rhythm.weights.width == columns
  for row, weights in rhythm.weights.rows {
    for column, weight in weights {
      if means.get((row, column)) is some(mean) {
        expect weight == max((20_000 * mean + largest) / (2 * largest), min(mean, 1))
      } else {
        whole = means.size * largest
        expect 2 * (weight * whole - 10_000 * means.values().sum()).abs() <= whole
      }
    }
  }
}
