// Slow, plain versions of the comparison's figures and a cell's weight, which share no code with
// the package.

import bursts { Burstiness, Rhythm }

// It works in whole numbers until the last step, so the cells mustn't be near the largest Int.
pub fn plain_burstiness(rows: [List<Int>], height: Int, width: Int) -> Burstiness? {
  var cells_by_window = Map<(Int, Int), List<Int>>()
  for row, values in rows {
    for column, value in values {
      cells_by_window.get_or_insert((row / height, column / width), []).push(value)
    }
  }

  var windows: i128 = 0, empty = 0, total: i128 = 0, squares: i128 = 0, largest: i128 = 0
  for _, cells in cells_by_window {
    if cells.size < height * width { continue }
    sum = i128(cells.sum())
    windows += 1
    if sum == 0 { empty += 1 }
    total += sum
    squares += sum * sum
    largest = max(largest, sum)
  }

  if windows == 0 { return none }
  Burstiness {
    empty_fraction: F64(empty) / F64(windows),
    variation: if total == 0 {
      0.0
    } else {
      F64(windows * squares - total * total).sqrt() / F64(total)
    },
    peak: if total == 0 { 1.0 } else { F64(windows * largest) / F64(total) },
  }
}

// The same where cells may be closed. A window counts by the mean of its open cells, if it has any.
pub fn plain_open_burstiness(
  rows: [List<Int>],
  limits: [List<Int>],
  height: Int,
  width: Int,
) -> Burstiness? {
  var open_by_window = Map<(Int, Int), List<F64>>()
  for row in 0..rows.size - rows.size % height {
    for column in 0..rows[row].size - rows[row].size % width {
      if limits[row][column] == 0 { continue }
      open_by_window.get_or_insert((row / height, column / width), []).push(F64(rows[row][column]))
    }
  }

  amounts = open_by_window.values().map(cells => mean(cells))
  largest = try amounts.max()
  if largest == 0.0 {
    return Burstiness { empty_fraction: 1.0, variation: 0.0, peak: 1.0 }
  }

  average = mean(amounts)
  Burstiness {
    empty_fraction: mean(amounts.map(amount => if amount == 0.0 { 1.0 } else { 0.0 })),
    variation: mean(amounts.map(amount => (amount / average - 1.0).powi(2))).sqrt(),
    peak: largest / average,
  }
}

fn mean(values: [F64]) -> F64 { values.sum() / F64(values.size) }

// Steps along the rhythm from its start, and goes back to its first row or column at each end.
pub fn plain_weight(rhythm: Rhythm?, start: Int, row: Int, column: Int) -> Int {
  rows = rhythm?.weights.rows else return 1
  var down = row, across = start + column
  while down >= rows.size { down -= rows.size }
  while across >= rows[down].size { across -= rows[down].size }
  rows[down][across]
}
