// What makes some rows a grid, and one grid a part of another.

part of grid

spec fn is_grid(rows: [List<Int>]) -> Bool {
  every values in rows {
    values.size == rows[0].size
      and rows.size * values.size <= most_cells
      and every value in values { value >= 0 }
  }
}

internal spec fn is_grid_size(height: Int, width: Int) -> Bool {
  height * width <= most_cells and if height == 0 { width == 0 }
}

internal spec fn Grid.is_part_of(self, whole: Grid, block: Block) -> Bool {
  @height() == block.bottom - block.top
    and @width == block.right - block.left
    and every row in 0..@height() {
      every column in 0..@width {
        value_at(@rows, row, column) == value_at(whole.rows, block.top + row, block.left + column)
      }
    }
}
