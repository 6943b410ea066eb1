// What a block's cells add up to, and how many of them are above 0.

part of block

internal spec fn is_table(rows: [List<Int>], height: Int, width: Int) -> Bool {
  rows.size == height and every row in 0..height { rows[row].size == width }
}

internal spec fn Block.area(self) -> Int { (@bottom - @top) * (@right - @left) }

// Whether the two sides cover the block with no overlap, and each has a cell.
internal spec fn Block.is_cut_into(self, first: Block, second: Block) -> Bool {
  first.top == @top
    and first.left == @left
    and second.bottom == @bottom
    and second.right == @right
    and if first.bottom == @bottom {
      second.top == @top and first.right == second.left and @left < second.left < @right
    } else {
      first.right == @right
        and second.left == @left
        and first.bottom == second.top
        and @top < second.top < @bottom
    }
}

// Whether the rows are those of a Grid, and the block is within it.
internal spec fn Block.is_inside(self, rows: [List<Int>]) -> Bool {
  rows.size >= 1
    and is_table(rows, rows.size, rows[0].size)
    and @is_within(rows.size, rows[0].size)
    and rows.size * rows[0].size <= most_cells
    and every row: Int, column: Int { value_at(rows, row, column) >= 0 }
}

internal spec fn value_at(rows: [List<Int>], row: Int, column: Int) -> Int {
  if 0 <= row < rows.size and 0 <= column < rows[row].size { rows[row][column] } else { 0 }
}

internal spec fn sum_in(rows: [List<Int>], block: Block) -> Int {
  sum_between(rows, block.top, block.bottom, block.left, block.right)
}

internal spec fn sum_between(
  rows: [List<Int>],
  top: Int,
  bottom: Int,
  left: Int,
  right: Int,
) -> Int {
  decreases bottom - top

  if bottom <= top { return 0 }
  sum_between(rows, top, bottom - 1, left, right) + sum_of_row(rows, bottom - 1, left, right)
}

internal spec fn sum_of_row(rows: [List<Int>], row: Int, left: Int, right: Int) -> Int {
  decreases right - left

  if right <= left { return 0 }
  sum_of_row(rows, row, left, right - 1) + value_at(rows, row, right - 1)
}

internal spec fn above_zero_in(rows: [List<Int>], block: Block) -> Int {
  above_zero_of_rows(rows, block, block.bottom)
}

internal spec fn above_zero_of_rows(rows: [List<Int>], block: Block, end: Int) -> Int {
  decreases end - block.top
  claim result >= 0
    and if sum_between(rows, block.top, end, block.left, block.right) > 0 { result > 0 }

  if end <= block.top { return 0 }
  above_zero_of_rows(rows, block, end - 1)
    + above_zero_of_row(rows, end - 1, block.left, block.right)
}

internal spec fn above_zero_of_row(rows: [List<Int>], row: Int, left: Int, right: Int) -> Int {
  decreases right - left
  claim result >= 0 and if sum_of_row(rows, row, left, right) > 0 { result > 0 }
  claim if 0 <= row < rows.size and 0 <= left <= right <= rows[row].size {
    result == rows[row][left..right].count(value => value > 0)
  }

  if right <= left { return 0 }
  above_zero_of_row(rows, row, left, right - 1)
    + if value_at(rows, row, right - 1) > 0 { 1 } else { 0 }
}

internal proof fn sides_add_up(rows: [List<Int>], block: Block, first: Block, second: Block) {
  require 0 <= block.top < block.bottom and 0 <= block.left < block.right
  require block.is_cut_into(first, second)
  claim sum_in(rows, block) == sum_in(rows, first) + sum_in(rows, second)
}

internal proof fn open_cells_add_up(rows: [List<Int>], block: Block, first: Block, second: Block) {
  require block.is_cut_into(first, second)
  claim above_zero_in(rows, block) == above_zero_in(rows, first) + above_zero_in(rows, second)

  if first.bottom == block.bottom {
    columns_add_up(rows, block, block.left, second.left, block.right)
  }
}

internal proof fn columns_add_up(
  rows: [List<Int>],
  block: Block,
  left: Int,
  middle: Int,
  right: Int,
) {
  require left <= middle <= right
  claim above_zero_in(rows, Block { ..block, left, right })
    == above_zero_in(rows, Block { ..block, left, right: middle })
      + above_zero_in(rows, Block { ..block, left: middle, right })
}

internal proof fn rows_add_up(rows: [List<Int>], block: Block, top: Int, middle: Int, bottom: Int) {
  require top <= middle <= bottom
  claim above_zero_in(rows, Block { ..block, top, bottom })
    == above_zero_in(rows, Block { ..block, top, bottom: middle })
      + above_zero_in(rows, Block { ..block, top: middle, bottom })
}

internal proof fn one_cell_counts_once(rows: [List<Int>], row: Int, column: Int) {
  require row < Int.max_value() and column < Int.max_value()
  claim above_zero_in(rows, Block { top: row, bottom: row + 1, left: column, right: column + 1 })
    <= 1
}

// A block's sum depends only on its own cells.
internal proof fn sum_is_local(a: [List<Int>], b: [List<Int>], block: Block) {
  require every row: Int, column: Int {
    if block.has(row, column) { value_at(a, row, column) == value_at(b, row, column) }
  }

  claim sum_in(a, block) == sum_in(b, block)
}

internal proof fn same_cells_above_zero(a: [List<Int>], b: [List<Int>], block: Block) {
  require every row: Int, column: Int {
    if block.has(row, column) {
      (value_at(a, row, column) > 0) == (value_at(b, row, column) > 0)
    }
  }

  claim above_zero_in(a, block) == above_zero_in(b, block)
}

internal proof fn one_row_is_a_slice(rows: [List<Int>], row: Int, left: Int, right: Int) {
  require 0 <= row < rows.size and 0 <= left <= right <= rows[row].size
  claim sum_of_row(rows, row, left, right) == rows[row][left..right].sum()
}

internal proof fn equal_cells_add_up(rows: [List<Int>], block: Block, value: Int) {
  require block.top <= block.bottom and block.left <= block.right
  require every row: Int, column: Int {
    if block.has(row, column) { value_at(rows, row, column) == value }
  }

  claim sum_in(rows, block) == block.area() * value

  prove every row in block.top..block.bottom {
    every right in block.left..=block.right {
      sum_of_row(rows, row, block.left, right) == (right - block.left) * value
    }
  }

  prove every bottom in block.top..=block.bottom {
    sum_between(rows, block.top, bottom, block.left, block.right)
      == (bottom - block.top) * (block.right - block.left) * value
  }
}

// If a side's open cells share a limit, its room is as `share.fair_shares_fit` supposes.
pub proof fn a_shared_limit_adds_up(limits: [List<Int>], side: Block, limit: Int) {
  require limit > 0
  require every row: Int, column: Int {
    if side.has(row, column) {
      value_at(limits, row, column) == 0 or value_at(limits, row, column) == limit
    }
  }

  claim sum_in(limits, side) == above_zero_in(limits, side) * limit

  prove every row in side.top..side.bottom {
    every right in min(side.left, side.right)..=side.right {
      sum_of_row(limits, row, side.left, right)
        == above_zero_of_row(limits, row, side.left, right) * limit
    }
  }

  prove every bottom in side.top..=side.bottom {
    sum_between(limits, side.top, bottom, side.left, side.right)
      == above_zero_of_rows(limits, side, bottom) * limit
  }
}

internal proof fn cells_add_up(whole: [List<Int>], a: [List<Int>], b: [List<Int>], block: Block) {
  require every row: Int, column: Int {
    value_at(whole, row, column) == value_at(a, row, column) + value_at(b, row, column)
  }

  claim sum_in(whole, block) == sum_in(a, block) + sum_in(b, block)
}

internal proof fn bounded_cells_add_up(rows: [List<Int>], block: Block) {
  require every row: Int, column: Int { 0 <= value_at(rows, row, column) <= 10_000 }
  claim above_zero_in(rows, block) <= sum_in(rows, block) <= above_zero_in(rows, block) * 10_000
}
