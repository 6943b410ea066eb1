// Measures how bursty a grid is when it's seen through windows of each size.

part proofs/burstiness

import ./block { Block, Sum }
import ./grid { Grid }
import ./limits { Limits, is_empty_where_closed }
import ./sample { Sample }

// Three measures of the windows' amounts. Each is larger for burstier data. A window's amount is
// the sum of its open cells over their number, and a window with no open cell is left out.
pub data Burstiness {
  // The fraction of the windows that hold nothing.
  empty_fraction: F64,
  // The standard deviation over the mean. It's 0 if all the windows are equal, even if they're
  // empty.
  variation: F64,
  // The largest over the mean, or 1 if all are equal. It tends to grow with the number of windows.
  peak: F64,
}

const all_empty = Burstiness { empty_fraction: 1.0, variation: 0.0, peak: 1.0 }

// The detail beside the sample, for windows of `height` by `width` cells.
pub data Comparison {
  height: Int,
  width: Int,
  // If no whole window has an open cell, these are the figures of an empty detail.
  detail: Burstiness,
  // This is none if there's no sample, or it has no whole window with an open cell.
  sample: Burstiness?,
}

// Compares at the size of `tile`, and then at each halving of it, down to single cells.
internal fn compare(
  detail: Grid,
  limits: Limits,
  sample: read Sample?,
  tile: Block,
) -> List<Comparison> {
  require 0 <= tile.top < tile.bottom and 0 <= tile.left < tile.right
  proved require is_empty_where_closed(detail, limits)
  claim result.is_empty()
    == (detail.height() < tile.bottom - tile.top or detail.width < tile.right - tile.left)
  claim if result.size > 0 {
    result[0].height == tile.bottom - tile.top and result[0].width == tile.right - tile.left
  }

  claim halves_each_time(result) and ends_at_one_cell(result)
  claim every scale in result { scale.is_of(detail, limits, sample) }

  if detail.height() < tile.bottom - tile.top or detail.width < tile.right - tile.left { return [] }
  var scales = List<Comparison>(), window = tile
  loop {
    invariant every scale in scales { scale.is_of(detail, limits, sample) }
    invariant if scales.size > 0 {
      scales[0].height == tile.bottom - tile.top
        and scales[0].width == tile.right - tile.left
        and window.bottom - window.top <= scales[0].height <= detail.height()
        and window.right - window.left <= scales[0].width <= detail.width
        and scales[scales.size - 1].halves_to(
          window.bottom - window.top,
          window.right - window.left,
        )
    } else {
      window == tile
    }

    decreases window.depth()

    height = window.bottom - window.top
    width = window.right - window.left
    scales.push(Comparison {
      height,
      width,
      detail: measure(detail, limits, height, width) else all_empty,
      sample: if sample is some(kept) {
        measure(kept.cells, kept.limits, height, width)
      } else {
        none
      },
    })

    (_, larger_half) = window.halves() else return scales
    window = larger_half
  }
}

// The windows lie side by side from the first cell. Those that would cross an edge, or have no open
// cell, are left out, and the result is none if that leaves no window.
fn measure(grid: Grid, limits: Limits, height: Int, width: Int) -> Burstiness? {
  require height > 0 and width > 0
  proved require is_empty_where_closed(grid, limits)
  claim (result is none) == window_amounts(grid, limits, height, width).is_empty()
  claim identical(result, burstiness_of(window_amounts(grid, limits, height, width)))

  burstiness_of(window_amounts(grid, limits, height, width))
}

// Returns the amount of each window that has an open cell, in reading order.
fn window_amounts(grid: Grid, limits: Limits, height: Int, width: Int) -> List<F64> {
  require height > 0 and width > 0
  proved require is_empty_where_closed(grid, limits)
  claim identical(result, amounts_before(grid, limits, height, width, grid.height() / height, 0))

  var amounts = List<F64>()
  for row in 0..grid.height() / height {
    for column in 0..grid.width / width {
      invariant identical(amounts, amounts_before(grid, limits, height, width, row, column))

      (top, left) = (row * height, column * width)
      window = Block { top, bottom: top + height, left, right: left + width }
      if amount_of(window, grid, limits) is some(amount) { amounts.push(amount) }
    }
  }

  amounts
}

// The sum of a window's open cells over their number, or none if it has no open cell.
fn amount_of(window: Block, grid: Grid, limits: Limits) -> F64? {
  proved require window.is_within(grid.height(), grid.width) and is_empty_where_closed(grid, limits)
  claim (result is none) == (limits.open_cells(window) == 0)
  claim if result is some(amount) {
    identical(amount, mean_of(window.sum(grid.rows), limits.open_cells(window)))
  }

  open_cells = limits.open_cells(window)
  if open_cells == 0 { none } else { mean_of(window.sum(grid.rows), open_cells) }
}

// Rounding a huge sum before dividing it would give level windows of two sizes different amounts.
fn mean_of(sum: Sum, cells: Int) -> F64 {
  require cells >= 1

  F64(sum / cells) + F64(sum % cells) / F64(cells)
}

fn burstiness_of(amounts: [F64]) -> Burstiness? {
  largest = try amounts.max()
  if largest == 0.0 { return all_empty }

  // The mean of equal amounts may be rounded, which would look like a little variation.
  if amounts.all(amount => amount == largest) {
    return Burstiness { empty_fraction: 0.0, variation: 0.0, peak: 1.0 }
  }

  windows = F64(amounts.size)
  mean = amounts.sum() / windows
  Burstiness {
    empty_fraction: F64(amounts.count(amount => amount == 0.0)) / windows,
    variation: (amounts.sum(amount => (amount - mean).powi(2)) / windows).sqrt() / mean,
    peak: largest / mean,
  }
}
