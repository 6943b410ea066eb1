// Cells of weight 0 get only what a total's other cells can't hold.

part proofs/tiers

import ./block { Block, is_table, value_at }
import ./cascade { divide_total }
import ./grid { Grid }
import ./pack { Pack }
import ./pattern { Pattern }
import ./proofs/rules/filling { filling_is_local }
import ./proofs/rules/open_sum {
  empty_cells_hold_nothing, no_cell_is_past_the_sum, open_sum_is_local, open_value, tiers_add_up,
}
import ./proofs/rules/whole_packs { fits_in_packs, suitable_limits_fit }
import ./rhythm { Weights }
import ./terms { Terms }

// Each open cell is open in just one of these: the reserve if its weight is 0, and otherwise the
// main tier. With even weights there's no reserve.
internal type Tiers { main: Terms, reserve: Terms? }
  claim if @reserve is some(reserve) {
    reserve.limits.height() == @main.limits.height()
      and reserve.limits.width == @main.limits.width
      and every row: Int, column: Int {
        value_at(@main.limits.rows, row, column) == 0
          or value_at(reserve.limits.rows, row, column) == 0
      }
  }

internal fn Tiers.new(take limits: Grid, weights: Weights) -> Tiers {
  claim result.is_of(old limits, weights)

  if weights is :even { return Tiers { main: Terms.even(limits), reserve: none } }
  main = Terms.new(limits, weights)
  unused = List.filled_by(limits.height(), row => {
    List.filled_by(limits.width, column => limits.rows[row][column] - main.limits.rows[row][column])
  })

  Tiers { main, reserve: Terms.even(Grid.of_table(unused, limits.width)) }
}

internal fn Tiers.height(self) -> Size { @main.limits.height() }
internal fn Tiers.width(self) -> Size { @main.limits.width }

// Fills in one total's block of `cells`, which starts as zeros.
internal fn Tiers.divide(
  self,
  edit cells: List<List<Int>>,
  block: Block,
  amount: Int,
  pattern: Pattern,
  pack: Pack,
  seed: u64,
) {
  require block.is_within(@height(), @width())
  proved require is_table(cells, @height(), @width()) and 0 <= amount <= @room_in(block)
  proved require every row: Int, column: Int {
    if block.has(row, column) { value_at(cells, row, column) == 0 }
  }

  claim is_table(cells, @height(), @width())
  claim @is_divided(cells, block, amount, pack)
  claim every row: Int, column: Int {
    if block.has(row, column) {
      0 <= value_at(cells, row, column) <= @limit_at(row, column)
    } else {
      value_at(cells, row, column) == value_at(old cells, row, column)
    }
  }

  reserve = @reserve else {
    proof suitable_limits_fit(@main.limits.rows, block, amount, pack)
    divide_total(edit cells, block, amount, @main, pattern, pack, seed)
    proof tiers_add_up(cells, @main.limits.rows, [], block)
    proof empty_cells_hold_nothing(cells, [], block)
    return
  }

  // The tiers can share a seed. If the reserve gets anything, the main tier is full whatever it
  // draws.
  held = Int(min(i128(amount), block.sum(@main.limits.rows)))
  proof suitable_limits_fit(@main.limits.rows, block, amount, pack)
  proof suitable_limits_fit(reserve.limits.rows, block, amount - held, pack)
  prove if @owes_whole_packs(block, amount, pack) {
    fits_in_packs(@main.limits.rows, block, held, pack)
      and fits_in_packs(reserve.limits.rows, block, amount - held, pack)
      and (held == amount or (held % pack == 0 and (amount - held) % pack == amount % pack))
  }

  divide_total(edit cells, block, held, @main, pattern, pack, seed)
  spec halfway = cells
  rest = amount - held
  divide_total(edit cells, block, rest, reserve, pattern, pack, seed)
  proof filling_is_local(halfway, cells, @main, block, pack)
  proof open_sum_is_local(halfway, cells, @main.limits.rows, block)
  proof tiers_add_up(cells, @main.limits.rows, reserve.limits.rows, block)
  prove every row in block.top..block.bottom {
    every column in block.left..block.right {
      if held == amount {
        open_value(cells, reserve.limits.rows, row, column) == 0
      } else {
        open_value(cells, @main.limits.rows, row, column)
          == value_at(@main.limits.rows, row, column)
      }
    }
  } by {
    no_cell_is_past_the_sum(cells, @main.limits.rows, block, row, column)
    no_cell_is_past_the_sum(cells, reserve.limits.rows, block, row, column)
  }
}
