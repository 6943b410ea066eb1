// The rule for packs: unless a limit gets in the way, a total goes out in whole packs and at most
// one part pack. These definitions and lemmas are for claims, and are never compiled.

import ./block { Block, value_at }
import ./open_sum { open_value }
import ./pack { Pack }

// Whether each of the block's limits is a whole number of packs, or no less than the amount.
internal spec fn limits_suit_packs(
  limits: [List<Int>],
  block: Block,
  amount: Int,
  pack: Pack,
) -> Bool {
  every row: Int, column: Int {
    if block.has(row, column) {
      value_at(limits, row, column) % pack == 0 or value_at(limits, row, column) >= amount
    }
  }
}

// What such limits add up to, over some open cells that can hold this many whole packs.
internal spec fn room_suits_packs(
  room: Int,
  open_cells: Int,
  packs: Int,
  amount: Int,
  pack: Pack,
) -> Bool {
  (room == packs * pack and (open_cells == 0 or packs >= 1))
    or packs * pack >= amount
    or (open_cells >= 1 and room >= amount * open_cells and packs * pack + pack > amount)
}

// Whether one share is whole packs, and so the other has all of the amount's part pack.
internal spec fn breaks_no_pack(share: Int, amount: Int, pack: Pack) -> Bool {
  (share % pack == 0 and (amount - share) % pack == amount % pack)
    or ((amount - share) % pack == 0 and share % pack == amount % pack)
}

// Whether the block's open cells hold whole packs, except that one may have the amount's part pack.
internal spec fn is_in_packs(
  cells: [List<Int>],
  limits: [List<Int>],
  block: Block,
  amount: Int,
  pack: Pack,
) -> Bool {
  every row: Int, column: Int {
    if block.has(row, column) and open_value(cells, limits, row, column) % pack != 0 {
      open_value(cells, limits, row, column) % pack == amount % pack and every r: Int, c: Int {
        if block.has(r, c) and (r != row or c != column) {
          open_value(cells, limits, r, c) % pack == 0
        }
      }
    }
  }
}
