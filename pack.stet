// Chooses how one amount is shared between two sides, by the pack.

import random
import ./block {
  Block, Sum, above_zero_in, above_zero_of_row, above_zero_of_rows, sum_between, sum_in, sum_of_row,
}
import ./pattern { Pattern }
import ./problem { Problem }
import ./share { Side, are_within, choose_share, is_short, whole_fair_share }
import ./whole_packs { breaks_no_pack, limits_suit_packs, room_suits_packs }

// The number of items in a pack.
internal type Pack = Int where it >= 1

internal fn pack_of(size: Int) -> Pack fails Problem {
  Pack.of(size) else fail :pack_too_small(size)
}

// A side, and how many whole packs its cells can hold. A pack can't lie across two cells, so that
// may be fewer than its room suggests.
internal data Shelf { side: Side, packs: Sum }

internal fn packs_that_fit(block: Block, limits: [List<Int>], pack: Pack) -> Sum {
  proved require block.is_inside(limits)
  claim result * pack <= sum_in(limits, block)
  claim every amount: Int {
    if amount >= 0 and limits_suit_packs(limits, block, amount, pack) {
      room_suits_packs(sum_in(limits, block), above_zero_in(limits, block), result, amount, pack)
    }
  }

  var packs: i128 = 0
  for row in block.top..block.bottom {
    for column in block.left..block.right {
      invariant packs_add_up(packs, limits, block, row, column, pack)

      packs += limits[row][column] / pack
    }
  }

  packs
}

// Returns the first side's share, in items. The second side gets the rest.
internal fn choose_packed_share(
  amount: Int,
  first: Shelf,
  second: Shelf,
  pattern: Pattern,
  edit rng: random.Rng,
  pack: Pack,
) -> Int {
  proved require 0 <= amount <= first.side.room + second.side.room
  proved require first.packs * pack <= first.side.room and second.packs * pack <= second.side.room
  proved require are_within(4, first.side.open_cells, second.side.open_cells)
  claim 0 <= result <= first.side.room and 0 <= amount - result <= second.side.room

  // A side that has no room for more than its fair share is filled, even if that breaks a pack.
  claim if is_short(first.side.room, first.side.weight, second.side.weight, amount) {
    result == first.side.room
  }

  claim if is_short(second.side.room, second.side.weight, first.side.weight, amount) {
    amount - result == second.side.room
  }

  claim if first.suits_packs(amount, pack) and second.suits_packs(amount, pack) {
    breaks_no_pack(result, amount, pack)
  }

  if must_be_filled(first.side, second.side, amount) { return Int(first.side.room) }
  if must_be_filled(second.side, first.side, amount) { return amount - Int(second.side.room) }

  (ours, theirs) = (first.in_packs(amount, pack), second.in_packs(amount, pack))
  if amount.ceil_div(pack) <= ours.room + theirs.room {
    return deal(amount, ours, theirs, pattern, edit rng, pack)
  }

  // Each side takes all the whole packs that it can, and the rest goes in the room beside them.
  (our_base, their_base) = (Int(first.packs * pack), Int(second.packs * pack))
  our_base + share_loose_items(
    amount - our_base - their_base,
    Side { ..first.side, room: first.side.room - our_base },
    Side { ..second.side, room: second.side.room - their_base },
    pattern,
    edit rng,
  )
}

fn must_be_filled(side: Side, other: Side, amount: Int) -> Bool {
  require amount >= 0
  claim result == is_short(side.room, side.weight, other.weight, amount)

  side.room == 0 or (side.room <= amount and side.room <= whole_fair_share(amount, side, other, 0))
}

// The side, with its room counted in packs. A part pack takes the room of a whole one. But limits
// that are no less than the amount mustn't shift the averages, so then there's room for every pack.
fn Shelf.in_packs(self, amount: Int, pack: Pack) -> Side {
  require amount >= 0 and @side.open_cells > 0

  is_roomy = @side.room >= i128(amount) * @side.open_cells
  Side { ..@side, room: if is_roomy { amount.ceil_div(pack) } else { @packs } }
}

// Returns the first side's share in items, where the rooms count packs. Any part pack goes out as
// one more pack. It's as likely to be one of them as another, which keeps the averages fair.
fn deal(
  amount: Int,
  first: Side,
  second: Side,
  pattern: Pattern,
  edit rng: random.Rng,
  pack: Pack,
) -> Int {
  proved require 0 <= amount <= (first.room + second.room) * pack
  proved require are_within(4, first.open_cells, second.open_cells)
  claim 0 <= result <= first.room * pack and 0 <= amount - result <= second.room * pack
  claim breaks_no_pack(result, amount, pack)

  (packs, part) = (amount.ceil_div(pack), amount % pack)
  ours = choose_share(packs, first, second, pattern, edit rng, pack)
  if part > 0 and rng.below(packs) < ours { (ours - 1) * pack + part } else { ours * pack }
}

// Shares items between cells that have no room for another pack. They go in lots that would fill a
// cell, so that few cells get any.
fn share_loose_items(
  amount: Int,
  first: Side,
  second: Side,
  pattern: Pattern,
  edit rng: random.Rng,
) -> Int {
  require first.open_cells > 0 and second.open_cells > 0
  proved require 1 <= amount <= first.room + second.room
  proved require are_within(4, first.open_cells, second.open_cells)
  claim 0 <= result <= first.room and 0 <= amount - result <= second.room

  lot = min(i128(amount), min(first.room / first.open_cells, second.room / second.open_cells))
  if lot == 0 or amount > (first.room / lot + second.room / lot) * lot {
    return choose_share(amount, first, second, pattern, edit rng)
  }

  ours = Side { ..first, room: first.room / lot }
  theirs = Side { ..second, room: second.room / lot }
  deal(amount, ours, theirs, pattern, edit rng, Int(lot))
}

// The definitions below are for claims, and are never compiled.

internal spec fn Shelf.suits_packs(self, amount: Int, pack: Pack) -> Bool {
  room_suits_packs(@side.room, @side.open_cells, @packs, amount, pack)
}

// What `packs_that_fit` claims, of the block's cells that come before this row and column.
spec fn packs_add_up(
  packs: Int,
  limits: [List<Int>],
  block: Block,
  row: Int,
  column: Int,
  pack: Pack,
) -> Bool {
  cells = (row - block.top) * (block.right - block.left) + column - block.left
  room = sum_between(limits, block.top, row, block.left, block.right)
    + sum_of_row(limits, row, block.left, column)
  open_cells =
    above_zero_of_rows(limits, block, row) + above_zero_of_row(limits, row, block.left, column)
  0 <= packs <= cells * Int.max_value() and packs * pack <= room and every amount: Int {
    if amount >= 0 and limits_suit_packs(limits, block, amount, pack) {
      room_suits_packs(room, open_cells, packs, amount, pack)
    }
  }
}
