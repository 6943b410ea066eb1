// The rule for packs: a total goes out in whole packs and at most one part pack, if it fits that
// way. These definitions and lemmas are for claims, and are never compiled.

import ../../block { Block, sum_between, sum_in, sum_of_row, value_at }
import ../../pack { Pack }
import ./open_sum { open_value }

// Whether the block's limits have room for the amount's whole packs, and then for what's left over,
// either in place of one more pack or beside some cell's whole packs.
pub spec fn fits_in_packs(limits: [List<Int>], block: Block, amount: Int, pack: Pack) -> Bool {
  packs = packs_in(limits, block, pack)
  amount / pack < packs
    or (amount / pack == packs and has_spare_room(limits, block, amount % pack, pack))
}

pub spec fn has_spare_room(limits: [List<Int>], block: Block, part: Int, pack: Pack) -> Bool {
  part == 0 or any row: Int, column: Int {
    block.has(row, column) and value_at(limits, row, column) % pack >= part
  }
}

// The number of whole packs that the block's cells can hold.
pub spec fn packs_in(limits: [List<Int>], block: Block, pack: Pack) -> Int {
  packs_of_rows(limits, block.top, block.bottom, block.left, block.right, pack)
}

pub spec fn packs_of_rows(
  limits: [List<Int>],
  top: Int,
  bottom: Int,
  left: Int,
  right: Int,
  pack: Pack,
) -> Int {
  decreases bottom - top

  if bottom <= top { return 0 }
  packs_of_rows(limits, top, bottom - 1, left, right, pack)
    + packs_of_row(limits, bottom - 1, left, right, pack)
}

pub spec fn packs_of_row(limits: [List<Int>], row: Int, left: Int, right: Int, pack: Pack) -> Int {
  decreases right - left

  if right <= left { return 0 }
  packs_of_row(limits, row, left, right - 1, pack) + value_at(limits, row, right - 1) / pack
}

// Whether each of the block's open cells holds all the whole packs that it can. If a pack is a
// single item, that's its limit.
pub spec fn is_filled(cells: [List<Int>], limits: [List<Int>], block: Block, pack: Pack) -> Bool {
  every row: Int, column: Int {
    if block.has(row, column) {
      open_value(cells, limits, row, column) >= value_at(limits, row, column) / pack * pack
    }
  }
}

// Whether each of the block's limits is a whole number of packs, or no less than the amount.
pub spec fn limits_suit_packs(limits: [List<Int>], block: Block, amount: Int, pack: Pack) -> Bool {
  every row: Int, column: Int {
    if block.has(row, column) {
      value_at(limits, row, column) % pack == 0 or value_at(limits, row, column) >= amount
    }
  }
}

// Whether one share is whole packs, and so the other has all of the amount's part pack.
pub spec fn breaks_no_pack(share: Int, amount: Int, pack: Pack) -> Bool {
  (share % pack == 0 and (amount - share) % pack == amount % pack)
    or ((amount - share) % pack == 0 and share % pack == amount % pack)
}

// Whether the block's open cells hold whole packs, except that one may have the amount's part pack.
pub spec fn is_in_packs(
  cells: [List<Int>],
  limits: [List<Int>],
  block: Block,
  amount: Int,
  pack: Pack,
) -> Bool {
  every row: Int, column: Int {
    if block.has(row, column) and open_value(cells, limits, row, column) % pack != 0 {
      open_value(cells, limits, row, column) % pack == amount % pack and every r: Int, c: Int {
        if block.has(r, c) and (r != row or c != column) {
          open_value(cells, limits, r, c) % pack == 0
        }
      }
    }
  }
}

pub proof fn packs_add_up(
  limits: [List<Int>],
  block: Block,
  first: Block,
  second: Block,
  pack: Pack,
) {
  require 0 <= block.top < block.bottom and 0 <= block.left < block.right
  require block.is_cut_into(first, second)
  claim packs_in(limits, block, pack)
    == packs_in(limits, first, pack) + packs_in(limits, second, pack)
}

pub proof fn single_items_are_packs(limits: [List<Int>], block: Block) {
  claim packs_in(limits, block, 1) == sum_in(limits, block)
}

// A block has room for its whole packs, and beside them for what any one of its cells has to spare.
pub proof fn packs_are_within_limits(limits: [List<Int>], block: Block, pack: Pack) {
  require block.is_inside(limits)
  claim every row: Int, column: Int {
    if block.has(row, column) {
      value_at(limits, row, column) / pack <= packs_in(limits, block, pack)
        and packs_in(limits, block, pack) * pack + value_at(limits, row, column) % pack
          <= sum_in(limits, block)
    }
  } by {
    if block.has(row, column) { one_cell_is_within(limits, block, row, column, pack) }
  }
}

proof fn one_cell_is_within(limits: [List<Int>], block: Block, row: Int, column: Int, pack: Pack) {
  require block.has(row, column) and every r: Int, c: Int { value_at(limits, r, c) >= 0 }
  claim value_at(limits, row, column) / pack <= packs_in(limits, block, pack)
  claim packs_in(limits, block, pack) * pack + value_at(limits, row, column) % pack
    <= sum_in(limits, block)

  prove every r in block.top..block.bottom {
    every right in block.left..=block.right {
      limit = if r == row and column < right { value_at(limits, row, column) } else { 0 }
      packs = packs_of_row(limits, r, block.left, right, pack)
      limit / pack <= packs
        and packs * pack + limit % pack <= sum_of_row(limits, r, block.left, right)
    }
  }

  prove every bottom in block.top..=block.bottom {
    limit = if row < bottom { value_at(limits, row, column) } else { 0 }
    packs = packs_of_rows(limits, block.top, bottom, block.left, block.right, pack)
    limit / pack <= packs
      and packs * pack + limit % pack
        <= sum_between(limits, block.top, bottom, block.left, block.right)
  }
}

proof fn whole_limits_add_up(limits: [List<Int>], block: Block, pack: Pack) {
  require every row: Int, column: Int {
    if block.has(row, column) { value_at(limits, row, column) % pack == 0 }
  }

  claim packs_in(limits, block, pack) * pack == sum_in(limits, block)

  prove every row in block.top..block.bottom {
    every right in min(block.left, block.right)..=block.right {
      packs_of_row(limits, row, block.left, right, pack) * pack
        == sum_of_row(limits, row, block.left, right)
    }
  }

  prove every bottom in min(block.top, block.bottom)..=block.bottom {
    packs_of_rows(limits, block.top, bottom, block.left, block.right, pack) * pack
      == sum_between(limits, block.top, bottom, block.left, block.right)
  }
}

// Limits that suit packs never get in their way: either the amount fits in packs, or it's too much
// and they hold just whole packs.
pub proof fn suitable_limits_fit(limits: [List<Int>], block: Block, amount: Int, pack: Pack) {
  require block.is_inside(limits) and amount >= 0
  claim if limits_suit_packs(limits, block, amount, pack) {
    if amount <= sum_in(limits, block) {
      fits_in_packs(limits, block, amount, pack)
    } else {
      sum_in(limits, block) % pack == 0
        and fits_in_packs(limits, block, sum_in(limits, block), pack)
    }
  }

  claim sum_in(limits, block) >= 0
  claim if fits_in_packs(limits, block, amount, pack) { amount <= sum_in(limits, block) }

  packs_are_within_limits(limits, block, pack)
  is_whole = every row: Int, column: Int {
    if block.has(row, column) { value_at(limits, row, column) % pack == 0 }
  }

  if is_whole { whole_limits_add_up(limits, block, pack) }
}
