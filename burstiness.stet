// Measures how bursty a grid is when it's seen through windows of each size.

import ./block { Block }
import ./grid { Grid }

// Three measures of the windows' sums. Each is larger for burstier data.
pub data Burstiness {
  // The fraction of the windows that hold nothing.
  empty_fraction: F64,
  // The standard deviation over the mean. It's 0 if all the windows are equal, even if they're
  // empty.
  variation: F64,
  // The largest over the mean, or 1 if all are equal. It tends to grow with the number of windows.
  peak: F64,
}

// The detail beside the sample, for windows of `height` by `width` cells.
pub data Comparison {
  height: Int,
  width: Int,
  detail: Burstiness,
  // This is none if there's no sample, or it's smaller than one window.
  sample: Burstiness?,
}

// Compares at the size of `tile`, and then at each halving of it, down to single cells.
internal fn compare(detail: Grid, sample: read Grid?, tile: Block) -> List<Comparison> {
  require 0 <= tile.top < tile.bottom and 0 <= tile.left < tile.right

  var scales = List<Comparison>(), window = tile
  loop {
    invariant 0 <= window.top < window.bottom and 0 <= window.left < window.right
    decreases window.depth()

    height = window.bottom - window.top
    width = window.right - window.left
    measured = measure(detail, height, width) else return scales
    scales.push(Comparison {
      height,
      width,
      detail: measured,
      sample: if sample is some(cells) { measure(cells, height, width) } else { none },
    })

    (_, larger_half) = window.halves() else return scales
    window = larger_half
  }
}

// The windows lie side by side from the first cell. Those that would cross an edge are left out,
// and the result is none if that leaves no window.
fn measure(grid: Grid, height: Int, width: Int) -> Burstiness? {
  require height > 0 and width > 0

  var sums = List<F64>()
  for top in 0..=grid.height() - height by height {
    for left in 0..=grid.width - width by width {
      sums.push(F64(Block { top, bottom: top + height, left, right: left + width }.sum(grid.rows)))
    }
  }

  largest = try sums.max()
  if largest == 0.0 {
    return Burstiness { empty_fraction: 1.0, variation: 0.0, peak: 1.0 }
  }

  windows = F64(sums.size)
  mean = sums.sum() / windows
  Burstiness {
    empty_fraction: F64(sums.count(sum => sum == 0.0)) / windows,
    variation: (sums.sum(sum => (sum - mean).powi(2)) / windows).sqrt() / mean,
    peak: largest / mean,
  }
}
