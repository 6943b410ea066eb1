// Divides one total among a block's cells, by halving the block again and again.

import random
import ./block { Block, above_zero_in, halves_add_up, is_table, sum_in, sum_is_local, value_at }
import ./filling { filling_is_local, fills_short_sides }
import ./grid { Grid }
import ./pattern { Pattern }
import ./share { Side, choose_share }

// Fills in a block of `cells`, which starts as zeros.
internal fn divide(
  edit cells: List<List<Int>>,
  block: Block,
  amount: Int,
  limits: Grid,
  pattern: Pattern,
  has_limits: Bool,
  seed: u64,
) {
  require block.is_within(limits.height(), limits.width)
  proved require is_table(cells, limits.height(), limits.width)
  proved require 0 <= amount <= sum_in(limits.rows, block)
  proved require every row: Int, column: Int {
    if block.has(row, column) { value_at(cells, row, column) == 0 }
  }

  decreases block.depth()

  claim is_table(cells, limits.height(), limits.width)
  claim sum_in(cells, block) == amount
  claim fills_short_sides(cells, limits.rows, block)
  claim every row: Int, column: Int {
    if block.has(row, column) {
      0 <= value_at(cells, row, column) <= value_at(limits.rows, row, column)
    } else {
      value_at(cells, row, column) == value_at(old cells, row, column)
    }
  }

  if amount == 0 { return }

  (first, second) = block.halves() else {
    cells[block.top][block.left] = amount
    return
  }

  // Each half has its own seed, so that dividing one of them further can't change the other.
  var rng = random.new(seed)
  first_seed = rng.next()
  second_seed = rng.next()

  share =
    choose_share(amount, side(first, limits), side(second, limits), pattern, has_limits, edit rng)

  // allow(deep-input): Each call halves a side, so the depth is the logarithm of the cell count.
  divide(edit cells, first, share, limits, pattern, has_limits, first_seed)
  spec halfway = cells
  divide(edit cells, second, amount - share, limits, pattern, has_limits, second_seed)
  proof sum_is_local(halfway, cells, first)
  proof filling_is_local(halfway, cells, limits.rows, first)
  proof halves_add_up(cells, block, first, second)
}

fn side(block: Block, limits: Grid) -> Side {
  proved require block.is_within(limits.height(), limits.width)
  claim result.room == sum_in(limits.rows, block) and result.room >= 0
  claim result.open_cells == above_zero_in(limits.rows, block)

  Side { open_cells: block.count_above_zero(limits.rows), room: block.sum(limits.rows) }
}
