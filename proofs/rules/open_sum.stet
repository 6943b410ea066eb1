// What a block's open cells hold. Each tier of a total is divided by itself, and its closed cells
// may hold the other's. These definitions and lemmas are for claims, and are never compiled.

import ../../block { Block, sum_between, sum_in, value_at }

// The sum of the block's cells whose limit is above 0.
pub spec fn open_sum_in(cells: [List<Int>], limits: [List<Int>], block: Block) -> Int {
  open_sum_between(cells, limits, block.top, block.bottom, block.left, block.right)
}

spec fn open_sum_between(
  cells: [List<Int>],
  limits: [List<Int>],
  top: Int,
  bottom: Int,
  left: Int,
  right: Int,
) -> Int {
  decreases bottom - top

  if bottom <= top { return 0 }
  open_sum_between(cells, limits, top, bottom - 1, left, right)
    + open_sum_of_row(cells, limits, bottom - 1, left, right)
}

spec fn open_sum_of_row(
  cells: [List<Int>],
  limits: [List<Int>],
  row: Int,
  left: Int,
  right: Int,
) -> Int {
  decreases right - left

  if right <= left { return 0 }
  open_sum_of_row(cells, limits, row, left, right - 1) + open_value(cells, limits, row, right - 1)
}

pub spec fn open_value(cells: [List<Int>], limits: [List<Int>], row: Int, column: Int) -> Int {
  if value_at(limits, row, column) > 0 { value_at(cells, row, column) } else { 0 }
}

pub proof fn open_sums_add_up(
  cells: [List<Int>],
  limits: [List<Int>],
  block: Block,
  first: Block,
  second: Block,
) {
  require 0 <= block.top < block.bottom and 0 <= block.left < block.right
  require block.is_cut_into(first, second)
  claim open_sum_in(cells, limits, block)
    == open_sum_in(cells, limits, first) + open_sum_in(cells, limits, second)
}

pub proof fn open_sum_is_local(a: [List<Int>], b: [List<Int>], limits: [List<Int>], block: Block) {
  require every row: Int, column: Int {
    if block.has(row, column) {
      open_value(a, limits, row, column) == open_value(b, limits, row, column)
    }
  }

  claim open_sum_in(a, limits, block) == open_sum_in(b, limits, block)
}

pub proof fn empty_cells_hold_nothing(cells: [List<Int>], limits: [List<Int>], block: Block) {
  require every row: Int, column: Int {
    if block.has(row, column) { open_value(cells, limits, row, column) == 0 }
  }

  claim open_sum_in(cells, limits, block) == 0
}

// If each cell that holds something is open in just one of two tiers, they hold the whole sum.
pub proof fn tiers_add_up(cells: [List<Int>], a: [List<Int>], b: [List<Int>], block: Block) {
  require every row: Int, column: Int {
    if block.has(row, column) {
      value_at(cells, row, column)
        == open_value(cells, a, row, column) + open_value(cells, b, row, column)
    }
  }

  claim sum_in(cells, block) == open_sum_in(cells, a, block) + open_sum_in(cells, b, block)
}

// Open cells that hold nothing are each empty, and those that have no room left are each full.
pub proof fn no_cell_is_past_the_sum(
  cells: [List<Int>],
  limits: [List<Int>],
  block: Block,
  row: Int,
  column: Int,
) {
  require every r: Int, c: Int {
    if block.has(r, c) {
      0 <= open_value(cells, limits, r, c) <= value_at(limits, r, c)
    }
  }

  require block.has(row, column)
  claim open_value(cells, limits, row, column) <= open_sum_in(cells, limits, block)
  claim value_at(limits, row, column) - open_value(cells, limits, row, column)
    <= sum_in(limits, block) - open_sum_in(cells, limits, block)

  prove every bottom in block.top..=block.bottom {
    held = open_sum_between(cells, limits, block.top, bottom, block.left, block.right)
    value = if row < bottom { open_value(cells, limits, row, column) } else { 0 }
    limit = if row < bottom { value_at(limits, row, column) } else { 0 }
    value <= held
      and limit - value <= sum_between(limits, block.top, bottom, block.left, block.right) - held
  }
}
