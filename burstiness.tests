const even = Burstiness { empty_fraction: 0.0, variation: 0.0, peak: 1.0 }

test "the same series is bursty up close and even from afar" {
  grid = Grid.series([8, 0, 0, 8, 99])
  expect measure(Grid.series([8, 0, 0, 8]), :unlimited, 1, 1)
    == Burstiness { empty_fraction: 0.5, variation: 1.0, peak: 2.0 }
  expect measure(grid, :unlimited, 1, 2) == even
  expect measure(grid, :unlimited, 1, 6) is none and measure(grid, :unlimited, 2, 1) is none
}

test "a window has rows and columns" {
  grid = Grid.new([[1, 0], [3, 0]])
  expect measure(grid, :unlimited, 2, 1)
    == Burstiness { empty_fraction: 0.5, variation: 1.0, peak: 2.0 }
  expect measure(grid, :unlimited, 1, 2)
    == Burstiness { empty_fraction: 0.0, variation: 0.5, peak: 1.5 }
}

expect measure(Grid.series([0, 0]), :unlimited, 1, 1) == Burstiness { ..even, empty_fraction: 1.0 }
