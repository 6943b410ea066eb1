// The rules for one total.

part of tiers

import ../block { cells_add_up, sum_in, sum_is_local }
import ./rules/filling { fills_short_sides }
import ./rules/whole_packs { is_in_packs, limits_suit_packs }

// Whether the tiers share out these limits, and the main one has the cells with a weight above 0.
internal spec fn Tiers.is_of(self, limits: Grid, weights: Weights) -> Bool {
  @main.is_of(limits, weights)
    and (if @reserve is some(reserve) { reserve.is_even() })
    and every row: Int, column: Int { @limit_at(row, column) == value_at(limits.rows, row, column) }
}

internal spec fn Tiers.limit_at(self, row: Int, column: Int) -> Int {
  value_at(@main.limits.rows, row, column)
    + if @reserve is some(reserve) { value_at(reserve.limits.rows, row, column) } else { 0 }
}

internal spec fn Tiers.room_in(self, block: Block) -> Int {
  sum_in(@main.limits.rows, block)
    + if @reserve is some(reserve) { sum_in(reserve.limits.rows, block) } else { 0 }
}

// Whether the block's cells keep every rule for one total. A new rule goes here, and the loop over
// the totals then carries it.
internal spec fn Tiers.is_divided(
  self,
  cells: [List<Int>],
  block: Block,
  amount: Int,
  pack: Pack,
) -> Bool {
  sum_in(cells, block) == amount
    and @fills_short_sides(cells, block, pack)
    and @fills_main_first(cells, block)
    and @keeps_packs_whole(cells, block, amount, pack)
}

// Whether each split, in each tier, has filled any side that can't hold its fair share.
internal spec fn Tiers.fills_short_sides(
  self,
  cells: [List<Int>],
  block: Block,
  pack: Pack,
) -> Bool {
  fills_short_sides(cells, @main, block, pack)
    and if @reserve is some(reserve) { fills_short_sides(cells, reserve, block, pack) }
}

// Whether the block's reserve is empty, or else its main tier is full.
spec fn Tiers.fills_main_first(self, cells: [List<Int>], block: Block) -> Bool {
  (every row: Int, column: Int {
    if block.has(row, column) and value_at(@main.limits.rows, row, column) == 0 {
      value_at(cells, row, column) == 0
    }
  })
    or every row: Int, column: Int {
      if block.has(row, column) {
        value_at(cells, row, column) >= value_at(@main.limits.rows, row, column)
      }
    }
}

// Whether the amount has to go out in packs. It does if it fits the main tier that way, or if each
// limit is whole packs or no less than the amount.
spec fn Tiers.owes_whole_packs(self, block: Block, amount: Int, pack: Pack) -> Bool {
  fits_in_packs(@main.limits.rows, block, amount, pack)
    or (limits_suit_packs(@main.limits.rows, block, amount, pack)
      and if @reserve is some(reserve) {
        limits_suit_packs(reserve.limits.rows, block, amount, pack)
      })
}

// Whether the block holds whole packs and just the amount's part pack, if it has to.
internal spec fn Tiers.keeps_packs_whole(
  self,
  cells: [List<Int>],
  block: Block,
  amount: Int,
  pack: Pack,
) -> Bool {
  // As their own limits, all the cells that hold something count as open, in either tier.
  if @owes_whole_packs(block, amount, pack) { is_in_packs(cells, cells, block, amount, pack) }
}

internal proof fn tiers_have_all_the_room(
  tiers: Tiers,
  limits: Grid,
  weights: Weights,
  block: Block,
) {
  require tiers.is_of(limits, weights)
  claim tiers.room_in(block) == sum_in(limits.rows, block)

  if tiers.reserve is some(reserve) {
    cells_add_up(limits.rows, tiers.main.limits.rows, reserve.limits.rows, block)
  } else {
    sum_is_local(limits.rows, tiers.main.limits.rows, block)
  }
}

// These rules depend only on the block's own cells.
internal proof fn tiers_are_local(
  tiers: Tiers,
  a: [List<Int>],
  b: [List<Int>],
  block: Block,
  amount: Int,
  pack: Pack,
) {
  require every row: Int, column: Int {
    if block.has(row, column) { value_at(a, row, column) == value_at(b, row, column) }
  }

  claim tiers.is_divided(a, block, amount, pack) == tiers.is_divided(b, block, amount, pack)

  sum_is_local(a, b, block)
  filling_is_local(a, b, tiers.main, block, pack)
  if tiers.reserve is some(reserve) { filling_is_local(a, b, reserve, block, pack) }
}
