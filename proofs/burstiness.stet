// Level cells give every window the same amount, so they show no burstiness.

part of burstiness

import ../block { a_shared_limit_adds_up, equal_cells_add_up, same_cells_above_zero }

internal proof fn level_cells_measure_level(
  grid: Grid,
  limits: Limits,
  level: Int,
  height: Int,
  width: Int,
) {
  require height > 0 and width > 0 and is_level(grid, limits, level)
  claim if measure(grid, limits, height, width) is some(figures) {
    figures.empty_fraction == 0.0 and figures.variation == 0.0 and figures.peak == 1.0
  }

  amounts_are_level(grid, limits, level, height, width, grid.height() / height, 0)
}

proof fn amounts_are_level(
  grid: Grid,
  limits: Limits,
  level: Int,
  height: Int,
  width: Int,
  row: Int,
  column: Int,
) {
  require height > 0 and width > 0 and is_level(grid, limits, level)
  decreases (row, column)
  claim every amount in amounts_before(grid, limits, height, width, row, column) {
    amount == F64(level)
  }

  if row > 0 and column <= 0 {
    amounts_are_level(grid, limits, level, height, width, row - 1, grid.width / width)
  } else if row >= 0 and column > 0 {
    amounts_are_level(grid, limits, level, height, width, row, column - 1)
    (bottom, right) = ((row + 1) * height, column * width)
    if bottom <= grid.height() and right <= grid.width {
      window = Block { top: bottom - height, bottom, left: right - width, right }
      a_window_is_level(grid, limits, level, window)
    }
  }
}

proof fn a_window_is_level(grid: Grid, limits: Limits, level: Int, window: Block) {
  require window.is_within(grid.height(), grid.width) and is_level(grid, limits, level)
  claim if amount_of(window, grid, limits) is some(amount) { amount == F64(level) }

  if limits is :per_cell(mosts) {
    a_shared_limit_adds_up(grid.rows, window, level)
    same_cells_above_zero(grid.rows, mosts.rows, window)
  } else {
    equal_cells_add_up(grid.rows, window, if limits.at(0, 0) > 0 { level } else { 0 })
  }

  prove window.sum(grid.rows) == limits.open_cells(window) * level
  if limits.open_cells(window) > 0 {
    an_exact_mean(window.sum(grid.rows), limits.open_cells(window), level)
  }
}

proof fn an_exact_mean(sum: Sum, cells: Int, level: Int) {
  require 1 <= cells <= Int.max_value() and 1 <= level <= Int.max_value() and sum == cells * level
  claim mean_of(sum, cells) == F64(level)

  prove sum / cells == level and sum % cells == 0
}
