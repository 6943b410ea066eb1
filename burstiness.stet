// Measures how bursty a grid is when it's seen through windows of each size.

import ./block { Block, sum_between }
import ./grid { Grid }

// Three measures of the windows' sums. Each is larger for burstier data.
pub data Burstiness {
  // The fraction of the windows that hold nothing.
  empty_fraction: F64,
  // The standard deviation over the mean. It's 0 if all the windows are equal, even if they're
  // empty.
  variation: F64,
  // The largest over the mean, or 1 if all are equal. It tends to grow with the number of windows.
  peak: F64,
}

// The detail beside the sample, for windows of `height` by `width` cells.
pub data Comparison {
  height: Int,
  width: Int,
  detail: Burstiness,
  // This is none if there's no sample, or it's smaller than one window.
  sample: Burstiness?,
}

// Compares at the size of `tile`, and then at each halving of it, down to single cells.
internal fn compare(detail: Grid, sample: read Grid?, tile: Block) -> List<Comparison> {
  require 0 <= tile.top < tile.bottom and 0 <= tile.left < tile.right
  claim result.is_empty()
    == (detail.height() < tile.bottom - tile.top or detail.width < tile.right - tile.left)
  claim if result.size > 0 {
    result[0].height == tile.bottom - tile.top and result[0].width == tile.right - tile.left
  }

  claim halves_each_time(result) and ends_at_one_cell(result)
  claim every scale in result { scale.is_of(detail, sample) }

  var scales = List<Comparison>(), window = tile
  loop {
    invariant every scale in scales { scale.is_of(detail, sample) }
    invariant if scales.size > 0 {
      scales[0].height == tile.bottom - tile.top
        and scales[0].width == tile.right - tile.left
        and window.bottom - window.top <= scales[0].height <= detail.height()
        and window.right - window.left <= scales[0].width <= detail.width
        and scales[scales.size - 1].halves_to(
          window.bottom - window.top,
          window.right - window.left,
        )
    } else {
      window == tile
    }

    decreases window.depth()

    height = window.bottom - window.top
    width = window.right - window.left
    measured = measure(detail, height, width) else return scales
    scales.push(Comparison {
      height,
      width,
      detail: measured,
      sample: if sample is some(cells) { measure(cells, height, width) } else { none },
    })

    (_, larger_half) = window.halves() else return scales
    window = larger_half
  }
}

// The windows lie side by side from the first cell. Those that would cross an edge are left out,
// and the result is none if that leaves no window.
fn measure(grid: Grid, height: Int, width: Int) -> Burstiness? {
  require height > 0 and width > 0
  claim (result is none) == (grid.height() < height or grid.width < width)
  claim identical(result, burstiness_of(window_sums(grid, height, width)))

  burstiness_of(window_sums(grid, height, width))
}

// Returns each window's sum, in reading order.
fn window_sums(grid: Grid, height: Int, width: Int) -> List<F64> {
  require height > 0 and width > 0
  claim result.size == (grid.height() / height) * (grid.width / width)
  claim are_window_sums(result, grid, height, width)

  var sums = List<F64>()
  for row in 0..grid.height() / height {
    invariant sums.size == row * (grid.width / width) and are_window_sums(sums, grid, height, width)

    for column in 0..grid.width / width {
      invariant are_window_sums(sums, grid, height, width)

      (top, left) = (row * height, column * width)
      sums.push(F64(Block { top, bottom: top + height, left, right: left + width }.sum(grid.rows)))
    }
  }

  sums
}

fn burstiness_of(sums: [F64]) -> Burstiness? {
  largest = try sums.max()
  if largest == 0.0 {
    return Burstiness { empty_fraction: 1.0, variation: 0.0, peak: 1.0 }
  }

  windows = F64(sums.size)
  mean = sums.sum() / windows
  Burstiness {
    empty_fraction: F64(sums.count(sum => sum == 0.0)) / windows,
    variation: (sums.sum(sum => (sum - mean).powi(2)) / windows).sqrt() / mean,
    peak: largest / mean,
  }
}

// The definitions below are for claims, and are never compiled.

spec fn are_window_sums(sums: [F64], grid: Grid, height: Int, width: Int) -> Bool {
  across = max(grid.width / max(width, 1), 1)
  every at, sum in sums {
    (top, left) = (at / across * height, at % across * width)
    identical(sum, F64(sum_between(grid.rows, top, top + height, left, left + width)))
  }
}

// Whether the figures are those of these grids, through windows of this scale's size.
internal spec fn Comparison.is_of(self, detail: Grid, sample: read Grid?) -> Bool {
  @height > 0
    and @width > 0
    and identical(some(@detail), measure(detail, @height, @width))
    and if sample is some(cells) {
      identical(@sample, measure(cells, @height, @width))
    } else {
      @sample is none
    }
}

spec fn Comparison.halves_to(self, height: Int, width: Int) -> Bool {
  if @height > @width {
    height == (@height + 1) / 2 and width == @width
  } else {
    height == @height and width == (@width + 1) / 2 and @width > 1
  }
}

internal spec fn halves_each_time(scales: [Comparison]) -> Bool {
  every at in 1..scales.size {
    scales[at - 1].halves_to(scales[at].height, scales[at].width)
  }
}

internal spec fn ends_at_one_cell(scales: [Comparison]) -> Bool {
  if scales.last() is some(finest) { finest.height == 1 and finest.width == 1 }
}
