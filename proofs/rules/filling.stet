// The rule for where limits differ: a side that can't hold its fair share is filled. These
// definitions and lemmas are for claims, and are never compiled.

import ../../block { Block, sum_in }
import ../../cut { cut }
import ../../pack { Pack }
import ../../share { is_short }
import ../../terms { Terms }
import ./open_sum { open_sum_in, open_sum_is_local, open_value }
import ./whole_packs { is_filled }

// Whether the rule holds of the block's split, and of every split below it.
pub spec fn fills_short_sides(cells: [List<Int>], terms: Terms, block: Block, pack: Pack) -> Bool {
  decreases (block.bottom - block.top) + (block.right - block.left)

  if not block.is_inside(terms.limits.rows) { return false }
  if open_sum_in(cells, terms.limits.rows, block) == 0 { return true }
  pieces = cut(block, terms.limits.rows) else return true
  (first, second) = (pieces.0.block, pieces.1.block)
  is_filled_if_short(cells, terms, first, second, pack)
    and is_filled_if_short(cells, terms, second, first, pack)
    and fills_short_sides(cells, terms, first, pack)
    and fills_short_sides(cells, terms, second, pack)
}

spec fn is_filled_if_short(
  cells: [List<Int>],
  terms: Terms,
  side: Block,
  other: Block,
  pack: Pack,
) -> Bool {
  amount =
    open_sum_in(cells, terms.limits.rows, side) + open_sum_in(cells, terms.limits.rows, other)
  room = sum_in(terms.limits.rows, side)
  if is_short(room, terms.weight_in(side), terms.weight_in(other), amount) {
    is_filled(cells, terms.limits.rows, side, pack)
  }
}

// The rule depends only on the block's own open cells.
pub proof fn filling_is_local(
  a: [List<Int>],
  b: [List<Int>],
  terms: Terms,
  block: Block,
  pack: Pack,
) {
  require every row: Int, column: Int {
    if block.has(row, column) {
      open_value(a, terms.limits.rows, row, column) == open_value(b, terms.limits.rows, row, column)
    }
  }

  decreases (block.bottom - block.top) + (block.right - block.left)
  claim fills_short_sides(a, terms, block, pack) == fills_short_sides(b, terms, block, pack)

  if block.is_inside(terms.limits.rows) and cut(block, terms.limits.rows) is some((first, second)) {
    open_sum_is_local(a, b, terms.limits.rows, first.block)
    open_sum_is_local(a, b, terms.limits.rows, second.block)
    filling_is_local(a, b, terms, first.block, pack)
    filling_is_local(a, b, terms, second.block, pack)
  }
}
