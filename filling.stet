// The rule for where limits differ: a side that can't hold its fair share is filled. These
// definitions and lemmas are for claims, and are never compiled.

import ./block { Block, above_zero_in, sum_in, sum_is_local, value_at }
import ./cut { cut }
import ./share { is_short }

// Whether the rule holds of the block's split, and of every split below it.
internal spec fn fills_short_sides(cells: [List<Int>], limits: [List<Int>], block: Block) -> Bool {
  decreases (block.bottom - block.top) + (block.right - block.left)

  if not block.is_inside(limits) { return false }
  if sum_in(cells, block) == 0 { return true }
  pieces = cut(block, limits) else return true
  (first, second) = (pieces.0.block, pieces.1.block)
  is_filled_if_short(cells, limits, first, second)
    and is_filled_if_short(cells, limits, second, first)
    and fills_short_sides(cells, limits, first)
    and fills_short_sides(cells, limits, second)
}

spec fn is_filled_if_short(
  cells: [List<Int>],
  limits: [List<Int>],
  side: Block,
  other: Block,
) -> Bool {
  amount = sum_in(cells, side) + sum_in(cells, other)
  room = sum_in(limits, side)
  if is_short(room, above_zero_in(limits, side), above_zero_in(limits, other), amount) {
    sum_in(cells, side) == room
  }
}

// The rule depends only on the block's own cells.
internal proof fn filling_is_local(
  a: [List<Int>],
  b: [List<Int>],
  limits: [List<Int>],
  block: Block,
) {
  require every row: Int, column: Int {
    if block.has(row, column) { value_at(a, row, column) == value_at(b, row, column) }
  }

  decreases (block.bottom - block.top) + (block.right - block.left)
  claim fills_short_sides(a, limits, block) == fills_short_sides(b, limits, block)

  if block.is_inside(limits) and cut(block, limits) is some((first, second)) {
    sum_is_local(a, b, first.block)
    sum_is_local(a, b, second.block)
    filling_is_local(a, b, limits, first.block)
    filling_is_local(a, b, limits, second.block)
  }
}
