// What some cells can hold in packs.

part of pack

import ../block { sum_between, sum_in, sum_of_row, value_at }
import ./rules/whole_packs { has_spare_room, packs_in, packs_of_row, packs_of_rows }

internal spec fn Capacity.is_within(self, room: Int, pack: Pack) -> Bool {
  @spare < pack and @packs * pack + @spare <= room
}

internal spec fn Capacity.is_of(self, limits: [List<Int>], block: Block, pack: Pack) -> Bool {
  @packs == packs_in(limits, block, pack)
    and @is_within(sum_in(limits, block), pack)
    and has_spare_room(limits, block, @spare, pack)
    and every row: Int, column: Int {
      if block.has(row, column) { value_at(limits, row, column) % pack <= @spare }
    }
}

spec fn hold_between_them(first: Capacity, second: Capacity, amount: Int, pack: Pack) -> Bool {
  packs = first.packs + second.packs
  amount / pack < packs
    or (amount / pack == packs and amount % pack <= max(first.spare, second.spare))
}

// What `capacity_of` claims, of the block's cells that come before this row and column.
spec fn is_capacity_before(
  packs: Int,
  spare: Int,
  limits: [List<Int>],
  block: Block,
  row: Int,
  column: Int,
  pack: Pack,
) -> Bool {
  cells = (row - block.top) * (block.right - block.left) + column - block.left
  room = sum_between(limits, block.top, row, block.left, block.right)
    + sum_of_row(limits, row, block.left, column)
  packs
      == packs_of_rows(limits, block.top, row, block.left, block.right, pack)
        + packs_of_row(limits, row, block.left, column, pack)
    and 0 <= packs <= cells * Int.max_value()
    and 0 <= spare < pack
    and packs * pack + spare <= room
    and (spare == 0
      or any r: Int, c: Int { block.has(r, c) and value_at(limits, r, c) % pack == spare })
    and every r: Int, c: Int {
      if block.has(r, c) and (r < row or (r == row and c < column)) {
        value_at(limits, r, c) % pack <= spare
      }
    }
}
