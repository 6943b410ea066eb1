// Which windows the comparison measures. Level cells give every window the same amount, so they
// show no burstiness.

part of burstiness

import ../block { a_shared_limit_adds_up, equal_cells_add_up, same_cells_above_zero, value_at }

// The amounts of the windows that come before this row and column of them, in reading order.
spec fn amounts_before(
  grid: Grid,
  limits: Limits,
  height: Int,
  width: Int,
  row: Int,
  column: Int,
) -> [F64] {
  decreases (row, column)

  if row < 0 or height < 1 or width < 1 { return [] }
  if column <= 0 {
    return if row == 0 {
      []
    } else {
      amounts_before(grid, limits, height, width, row - 1, grid.width / width)
    }
  }

  earlier = amounts_before(grid, limits, height, width, row, column - 1)
  (bottom, right) = ((row + 1) * height, column * width)
  if bottom > grid.height() or right > grid.width or not is_empty_where_closed(grid, limits) {
    return earlier
  }

  window = Block { top: bottom - height, bottom, left: right - width, right }
  if amount_of(window, grid, limits) is some(amount) { earlier + [amount] } else { earlier }
}

// Whether every open cell holds this same amount, and the closed ones hold nothing.
internal spec fn is_level(grid: Grid, limits: Limits, level: Int) -> Bool {
  1 <= level <= Int.max_value()
    and is_empty_where_closed(grid, limits)
    and every row in 0..grid.height() {
      every column in 0..grid.width {
        if limits.at(row, column) > 0 { value_at(grid.rows, row, column) == level }
      }
    }
}

// Whether the figures are those of this detail and sample, through windows of this scale's size.
internal spec fn Comparison.is_of(
  self,
  detail: Grid,
  limits: Limits,
  sample: read Sample?,
) -> Bool {
  @height > 0
    and @width > 0
    and is_empty_where_closed(detail, limits)
    and identical(@detail, measure(detail, limits, @height, @width) else all_empty)
    and if sample is some(kept) {
      identical(@sample, measure(kept.cells, kept.limits, @height, @width))
    } else {
      @sample is none
    }
}

// Whether no whole window of this scale's size has an open cell.
internal spec fn Comparison.has_no_window(self, grid: Grid, limits: Limits) -> Bool {
  @height > 0
    and @width > 0
    and is_empty_where_closed(grid, limits)
    and measure(grid, limits, @height, @width) is none
}

spec fn Comparison.halves_to(self, height: Int, width: Int) -> Bool {
  if @height > @width {
    height == (@height + 1) / 2 and width == @width
  } else {
    height == @height and width == (@width + 1) / 2 and @width > 1
  }
}

internal spec fn halves_each_time(scales: [Comparison]) -> Bool {
  every at in 1..scales.size {
    scales[at - 1].halves_to(scales[at].height, scales[at].width)
  }
}

internal spec fn ends_at_one_cell(scales: [Comparison]) -> Bool {
  if scales.last() is some(finest) { finest.height == 1 and finest.width == 1 }
}

internal proof fn level_cells_measure_level(
  grid: Grid,
  limits: Limits,
  level: Int,
  height: Int,
  width: Int,
) {
  require height > 0 and width > 0 and is_level(grid, limits, level)
  claim if measure(grid, limits, height, width) is some(figures) {
    figures.empty_fraction == 0.0 and figures.variation == 0.0 and figures.peak == 1.0
  }

  amounts_are_level(grid, limits, level, height, width, grid.height() / height, 0)
}

proof fn amounts_are_level(
  grid: Grid,
  limits: Limits,
  level: Int,
  height: Int,
  width: Int,
  row: Int,
  column: Int,
) {
  require height > 0 and width > 0 and is_level(grid, limits, level)
  decreases (row, column)
  claim every amount in amounts_before(grid, limits, height, width, row, column) {
    amount == F64(level)
  }

  if row > 0 and column <= 0 {
    amounts_are_level(grid, limits, level, height, width, row - 1, grid.width / width)
  } else if row >= 0 and column > 0 {
    amounts_are_level(grid, limits, level, height, width, row, column - 1)
    (bottom, right) = ((row + 1) * height, column * width)
    if bottom <= grid.height() and right <= grid.width {
      window = Block { top: bottom - height, bottom, left: right - width, right }
      a_window_is_level(grid, limits, level, window)
    }
  }
}

proof fn a_window_is_level(grid: Grid, limits: Limits, level: Int, window: Block) {
  require window.is_within(grid.height(), grid.width) and is_level(grid, limits, level)
  claim if amount_of(window, grid, limits) is some(amount) { amount == F64(level) }

  if limits is :per_cell(mosts) {
    a_shared_limit_adds_up(grid.rows, window, level)
    same_cells_above_zero(grid.rows, mosts.rows, window)
  } else {
    equal_cells_add_up(grid.rows, window, if limits.at(0, 0) > 0 { level } else { 0 })
  }

  prove window.sum(grid.rows) == limits.open_cells(window) * level
  if limits.open_cells(window) > 0 {
    an_exact_mean(window.sum(grid.rows), limits.open_cells(window), level)
  }
}

proof fn an_exact_mean(sum: Sum, cells: Int, level: Int) {
  require 1 <= cells <= Int.max_value() and 1 <= level <= Int.max_value() and sum == cells * level
  claim mean_of(sum, cells) == F64(level)

  prove sum / cells == level and sum % cells == 0
}
