import ./block { value_at }
import ./grid { Grid, is_grid_size }
import ./problem { Problem }

// The most that each fine cell may hold. A cell whose limit is 0 is closed, like a shop at night.
pub type Limits =
  | unlimited
  | each(Int)
  // This grid has the size of the detail.
  | per_cell(Grid)

// Returns the limit of each cell in a grid of this size.
internal fn Limits.for_cells(self, height: Size, width: Size) -> Grid fails Problem {
  proved require is_grid_size(height, width)
  claim fails == not @suits(height, width) and not fails :no_room(_)
  claim if succeeds { result.height() == height and result.width == width }
  claim if succeeds {
    every row in 0..height {
      every column in 0..width { value_at(result.rows, row, column) == @at(row, column) }
    }
  }

  limit = match self {
    :unlimited => Int.max_value()
    :each(most) => most
    :per_cell(grid) => {
      if grid.height() != height or grid.width != width { fail :wrong_limits_size(height, width) }
      return grid
    }
  }

  if limit < 0 { fail :negative_limit }
  Grid.of_table(List.filled(height, List.filled(width, limit)), width)
}

internal spec fn Limits.suits(self, height: Int, width: Int) -> Bool {
  match self {
    :unlimited => true
    :each(limit) => limit >= 0
    :per_cell(grid) => grid.height() == height and grid.width == width
  }
}

internal spec fn Limits.at(self, row: Int, column: Int) -> Int {
  match self {
    :unlimited => Int.max_value()
    :each(limit) => limit
    :per_cell(grid) => value_at(grid.rows, row, column)
  }
}
