// What limits say about each cell, and which grids they suit.

part of limits

// Whether the limits suit the grid, and it holds nothing in the cells that they close.
internal spec fn is_empty_where_closed(grid: Grid, limits: Limits) -> Bool {
  limits.suits(grid.height(), grid.width) and every row in 0..grid.height() {
    every column in 0..grid.width {
      if limits.at(row, column) == 0 { value_at(grid.rows, row, column) == 0 }
    }
  }
}

internal spec fn Limits.suits(self, height: Int, width: Int) -> Bool {
  match self {
    :unlimited => true
    :each(limit) => limit >= 0
    :per_cell(grid) => grid.height() == height and grid.width == width
  }
}

internal spec fn Limits.at(self, row: Int, column: Int) -> Int {
  match self {
    :unlimited => Int.max_value()
    :each(limit) => limit
    :per_cell(grid) => value_at(grid.rows, row, column)
  }
}
