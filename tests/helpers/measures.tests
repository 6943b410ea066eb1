// Ways to pick out cells and measure them, which several tests share.

import bursts { Burstiness, Detail }
import ./plain { plain_burstiness }

// The totals of these cells, in tiles of this size.
pub fn tile_sums(cells: [List<Int>], height: Int, width: Int) -> List<List<Int>> {
  var sums = List.filled(cells.size / height, List.filled(cells[0].size / width, 0))
  for row, values in cells {
    for column, value in values { sums[row / height][column / width] += value }
  }

  sums
}

// The cells whose positions are wanted.
pub fn cells_where(cells: [Int], is_wanted: fn(Int) -> Bool) -> List<Int> {
  List.filled_by(cells.size, at => at).filter(is_wanted).map(at => cells[at])
}

// What each total in the first row gave to one of its cells.
pub fn amounts_at(detail: Detail, row: Int, column: Int) -> List<Int> {
  width = detail.cells.width / detail.totals.width
  List.filled_by(detail.totals.width, total => detail.cells.rows[row][total * width + column])
}

pub fn mean(amounts: [Int]) -> F64 { amounts.sum(amount => F64(amount)) / F64(amounts.size) }

pub fn variation(cells: [Int]) -> F64 {
  plain_burstiness([copy cells], 1, 1)?.variation else panic("there's a cell")
}

pub fn empty_fraction(cells: [Int]) -> F64 { F64(cells.count(cell => cell == 0)) / F64(cells.size) }

// It allows 5% unless it's told how much.
pub fn expect_average(amounts: [Int], expected: F64, within: F64? = none) {
  expect (mean(amounts) - expected).abs() <= (within else (0.05 * expected))
}

// `rounding` is how far apart two ways of working out the variation or the peak may be.
pub fn expect_same(actual: Burstiness?, expected: Burstiness?, rounding: F64 = 1e-9) {
  expect (actual is none) == (expected is none)
  if actual is some(ours) and expected is some(plain) {
    expect ours.empty_fraction == plain.empty_fraction
    expect (ours.variation - plain.variation).abs() <= rounding
    expect (ours.peak - plain.peak).abs() <= rounding
  }
}
