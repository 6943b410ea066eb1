// A slow, plain version of the comparison's figures, which shares no code with the package.

import bursts { Burstiness }

// It works in whole numbers until the last step, so the cells mustn't be near the largest Int.
pub fn plain_burstiness(rows: [List<Int>], height: Int, width: Int) -> Burstiness? {
  var cells_by_window = Map<(Int, Int), List<Int>>()
  for row, values in rows {
    for column, value in values {
      cells_by_window.get_or_insert((row / height, column / width), []).push(value)
    }
  }

  var windows: i128 = 0, empty = 0, total: i128 = 0, squares: i128 = 0, largest: i128 = 0
  for _, cells in cells_by_window {
    if cells.size < height * width { continue }
    sum = i128(cells.sum())
    windows += 1
    if sum == 0 { empty += 1 }
    total += sum
    squares += sum * sum
    largest = max(largest, sum)
  }

  if windows == 0 { return none }
  Burstiness {
    empty_fraction: F64(empty) / F64(windows),
    variation: if total == 0 {
      0.0
    } else {
      F64(windows * squares - total * total).sqrt() / F64(total)
    },
    peak: if total == 0 { 1.0 } else { F64(windows * largest) / F64(total) },
  }
}
