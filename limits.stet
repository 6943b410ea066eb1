part proofs/limits

import ./block { Block, above_zero_in, most_cells, value_at }
import ./grid { Grid, is_grid_size }
import ./problem { Problem }

// The most that each fine cell may hold. A cell whose limit is 0 is closed, like a shop at night.
pub type Limits =
  | unlimited
  | each(Int)
  // This grid has the size of the detail.
  | per_cell(Grid)

// Returns the limit of each cell in a grid of this size.
internal fn Limits.for_cells(self, height: Size, width: Size) -> Grid fails Problem {
  proved require is_grid_size(height, width)
  claim fails == not @suits(height, width) and not fails :no_room(_)
  claim if succeeds { result.height() == height and result.width == width }
  claim if succeeds {
    every row in 0..height {
      every column in 0..width { value_at(result.rows, row, column) == @at(row, column) }
    }
  }

  limit = match self {
    :unlimited => Int.max_value()
    :each(most) => most
    :per_cell(grid) => {
      if grid.height() != height or grid.width != width { fail :wrong_limits_size(height, width) }
      return grid
    }
  }

  if limit < 0 { fail :negative_limit }
  Grid.of_table(List.filled(height, List.filled(width, limit)), width)
}

internal fn Limits.is_open(self, row: Int, column: Int) -> Bool {
  proved require if self is :per_cell(grid) {
    0 <= row < grid.height() and 0 <= column < grid.width
  }

  claim result == (@at(row, column) > 0)

  match self {
    :unlimited => true
    :each(limit) => limit > 0
    :per_cell(grid) => grid.rows[row][column] > 0
  }
}

// Counts the block's cells whose limit isn't 0.
internal fn Limits.open_cells(self, block: Block) -> Size {
  proved require block.is_within(Int.max_value(), Int.max_value()) and block.area() <= most_cells
  proved require if self is :per_cell(grid) { block.is_within(grid.height(), grid.width) }
  claim result
    == if self is :per_cell(grid) {
      above_zero_in(grid.rows, block)
    } else if @at(block.top, block.left) > 0 {
      block.area()
    } else {
      0
    }

  if self is :per_cell(grid) { return block.count_above_zero(grid.rows) }
  if not @is_open(block.top, block.left) { return 0 }
  (block.bottom - block.top) * (block.right - block.left)
}
