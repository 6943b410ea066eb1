// Cells of weight 0 get only what a total's other cells can't hold.

import ./block { Block, sum_in, value_at }
import ./cascade { divide }
import ./filling { fills_short_sides }
import ./grid { Grid }
import ./pattern { Pattern }
import ./rhythm { Weights }
import ./terms { Terms }

// Each open cell is open in just one of these: the reserve if its weight is 0, and otherwise the
// main tier. With even weights there's no reserve.
internal type Tiers { main: Terms, reserve: Terms? }

internal fn Tiers.new(take limits: Grid, weights: Weights) -> Tiers {
  if weights is :even { return Tiers { main: Terms.even(limits), reserve: none } }
  main = Terms.new(limits, weights)
  unused = List.filled_by(limits.height(), row => {
    List.filled_by(limits.width, column => limits.rows[row][column] - main.limits.rows[row][column])
  })

  Tiers { main, reserve: Terms.even(Grid.of_table(unused, limits.width)) }
}

internal fn Tiers.height(self) -> Size { @main.limits.height() }
internal fn Tiers.width(self) -> Size { @main.limits.width }

// Fills in one total's block of `cells`, which starts as zeros.
internal fn Tiers.divide(
  self,
  edit cells: List<List<Int>>,
  block: Block,
  amount: Int,
  pattern: Pattern,
  seed: u64,
) {
  reserve = @reserve else {
    divide(edit cells, block, amount, @main, pattern, seed)
    return
  }

  // The tiers can share a seed. If the reserve gets anything, the main tier is full whatever it
  // draws.
  held = Int(min(i128(amount), block.sum(@main.limits.rows)))
  divide(edit cells, block, held, @main, pattern, seed)
  divide(edit cells, block, amount - held, reserve, pattern, seed)
}

// The definitions below are for claims, and are never compiled.

internal spec fn Tiers.limit_at(self, row: Int, column: Int) -> Int {
  value_at(@main.limits.rows, row, column)
    + if @reserve is some(reserve) { value_at(reserve.limits.rows, row, column) } else { 0 }
}

internal spec fn Tiers.room_in(self, block: Block) -> Int {
  sum_in(@main.limits.rows, block)
    + if @reserve is some(reserve) { sum_in(reserve.limits.rows, block) } else { 0 }
}

// Whether each split, in each tier, has filled any side that can't hold its fair share.
internal spec fn Tiers.fills_short_sides(self, cells: [List<Int>], block: Block) -> Bool {
  fills_short_sides(cells, @main, block)
    and if @reserve is some(reserve) { fills_short_sides(cells, reserve, block) }
}
