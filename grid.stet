part proofs/grid

import ./block { Block, is_table, most_cells, value_at }
import ./problem { Position, Problem }

// A rectangle of whole numbers, none of them negative. A series over time is a grid with one row.
pub type Grid { pub readonly rows: List<List<Int>>, pub readonly width: Size }
  claim is_table(@rows, @rows.size, @width)
  claim every row: Int, column: Int { value_at(@rows, row, column) >= 0 }
  claim is_grid_size(@rows.size, @width)

pub fn Grid.new(take rows: List<List<Int>>) -> Grid fails Problem {
  claim if succeeds { result.rows == old rows }
  claim succeeds == is_grid(old rows)

  width = rows.first()?.size else 0
  for row, values in rows {
    if values.size != width { fail :ragged_row(row) }
    if values.find_where(value => value < 0) is some(column) {
      fail :negative_value(Position { row, column })
    }
  }

  // No real input is this large, but the proofs that sums can't overflow need to know that.
  if i128(rows.size) * width > most_cells { fail :too_many_cells }
  Grid { rows, width }
}

pub fn Grid.series(take values: List<Int>) -> Grid fails Problem {
  claim if succeeds { result.rows.size == 1 and result.rows[0] == old values }
  claim succeeds == every value in old values { value >= 0 }

  Grid.new([values])
}

// For rows that are already known to make a grid.
internal fn Grid.of_table(take rows: List<List<Int>>, width: Size) -> Grid {
  proved require is_table(rows, rows.size, width) and is_grid_size(rows.size, width)
  proved require every row: Int, column: Int { value_at(rows, row, column) >= 0 }

  Grid { rows, width }
}

pub fn Grid.height(self) -> Size { @rows.size }

// Returns a copy of a block's cells.
internal fn Grid.part(self, block: Block) -> Grid {
  proved require block.is_within(@height(), @width)
  claim result.is_part_of(self, block)

  rows = List.filled_by(
    block.bottom - block.top,
    row => copy @rows[block.top + row][block.left..block.right],
  )
  Grid { rows, width: block.right - block.left }
}
